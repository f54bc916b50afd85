# Notes

## Open questions
None.

## Rules that always hold
1. A permit never moves while a rule on its current stage's form is unmet, if that rule applies to my request. Work never starts or resumes unless every rule on the form is met, including those for starting work.
2. A refusal tells me every rule that's unmet, each just once, and leaves my permit exactly as it was.
3. An active permit has on record an isolation that met all of its rules.
4. A suspended permit resumes only to the stage that it was suspended from.
5. A closed permit never changes again.
6. With the standard forms, timed or not, no gas reading, isolation point or time keeps me from suspending or closing a permit.
7. A history that I've saved, with or without extensions, gives me the same permit back, however much later I restore it, unless a rule has been tightened since.
8. No form's default ever answers a required field.
9. A timed permit only allows work during a shift that's within the site's limits, and that began on readings fresh enough for their rules. That goes for an extended shift too.
10. An extension never shortens a shift, moves its start, or brings back one that's over.
11. A shift is never extended on a standard form whose readings are outside the gas limits.
12. Neither a rule that's only for extending, nor the time of an earlier suspension, ever keeps me from suspending or closing.

## Other rules
- A form is handed in with each attempt, so a permit that returns to a stage needs that stage's form again.
- A form for the wrong stage is refused as that, and its fields aren't checked.
- A closed permit's refusal says only that it's closed.
- A refusal lists a transition that isn't allowed first, then what's wrong with its time and shift, then the current form's faults in the order of its fields, and then the closure form's.
- A field's path starts with its stage, and counts a list's items from 0, as in `isolated.points[0].lock`. A tuple's parts are counted too, as in `issued.signers.1`.
- Isolation counts as recorded once the isolated stage's form has been accepted for activating. One that was only handed in to suspend doesn't count.
- A required number's default counts as an answer even if it's out of bounds, so `Int? = -1` stops the build too.
- An optional section that defaults to a blank one, as in `GasTest? = GasTest {}`, has to be filled in or set to none.
- A request to activate is checked against the rules for starting work, and those for its shift, even where activating isn't allowed. A permit with no steps yet has no time at which it runs out.
- A request that gives no time to a timed permit is refused with "the time is missing", even one to suspend or close. The rules that don't need its time are still listed.
- I can extend an active timed permit's shift, more than once, by handing in the active stage's form with a time and a later end. It goes on record as a step, and the permit stays active.
- An extension doesn't start work, so the rules for starting work don't apply, even where extending isn't allowed. The form's other rules do, including its ages and those that are only for extending.
- An untimed site's active form can have a rule for extending, though it never guards anything there. A rule that's both for starting work and for extending stops the build on any stage's form.
- An extension's refusal lists the site's limits after the other faults in its time and shift, in the same words as for activating, and only if the permit is active.
- A shift's end on a request that doesn't start work or extend a shift is ignored, and doesn't go on record. The same goes for any time or end that's given to an untimed permit, which can't be extended.
- Asking an untimed permit whether work may go on stops the build.
- A permit's life runs from its first step even if that's a suspension.
- A section's own defaults go by its own rules. So a default row that would answer its required list stops the build, even if the whole section is only used for starting work or extending.
- The build checks an optional time's default against its bounds, but can't check its age.

The owner has settled these:
- A site can declare its own forms, and the package comes with a standard set. Its gas limits are our choice, so each site has to check them against its own.
- The closed stage's form is handed in with the request to close, and is checked along with the current stage's.
- Any open permit can be closed, even a suspended one, and an issued, isolated or active one can be suspended.
- Resuming work doesn't need the isolation confirmed again. The standard suspension form asks for a new gas test, but not whether the locks are still on.
- It's for the site to keep a closed permit from being replaced by an earlier state. A copy from before the closure, or a history without its last step, gives an open permit, and the package can't tell.
- A required list or optional can't default to a blank section that asks for nothing, as in `rows: List<Remarks> = [Remarks {}]`. That stops the build.
- A suspension with a mistyped time can't be corrected. If it's dated at or past the end of the permit's life, work can never resume, so I close that permit and issue another.
- An extension stays within the site's limits. It can't end more than the longest shift after the shift's start, or after the permit runs out.
