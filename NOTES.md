# Notes

## Open questions
None.

## Rules that always hold
1. A permit never moves while a rule on its current stage's form is unmet, if that rule applies to my request. Work never starts or resumes unless every rule on the form is met, including those for starting work.
2. A refusal tells me every rule that's unmet, each just once, and leaves my permit exactly as it was.
3. An active permit has on record an isolation that met all of its rules.
4. A suspended permit resumes only to the stage that it was suspended from.
5. A closed permit never changes again.
6. Neither a rule that's only for extending, nor the time of an earlier suspension, ever keeps me from suspending or closing a permit. With the standard forms, timed or not, no gas reading, isolation point or time that I give does either.
7. A history that I've saved gives me the same permit back, however much later I restore it, as long as I restore it with the same forms and limits. Any change to a form can change an old history or have it refused, and not only a tighter rule.
8. No form's default ever answers a required field.
9. A timed permit only allows work during a shift that's within the site's limits, extensions included, and that began on readings fresh enough for their rules.
10. An extension never shortens a shift, moves its start, or brings back one that's over.
11. A shift is never extended on a standard form whose readings are outside the gas limits.

## Other rules
- A form is handed in with each attempt, so a permit that returns to a stage needs that stage's form again.
- Isolation counts as recorded once the isolated stage's form has been accepted for activating. One that was only handed in to suspend doesn't count.
- A refusal lists the current form's faults in the order of its fields, and then the closure form's.
- A field's path starts with its stage, and counts a list's items from 0, as in `isolated.points[0].lock`. A tuple's parts are counted too, as in `issued.signers.1`.
- A request to activate is checked against the rules for starting work, and those for its shift, even where activating isn't allowed. A permit with no steps yet has no time at which it runs out.
- If a request to a timed permit gives no time, the rules that don't need one are still listed.
- A shift's end on a request that doesn't start work or extend a shift is ignored, and doesn't go on record. The same goes for any time or end that's given to an untimed permit.
- A suspension with a mistyped time can't be corrected. If it's dated at or past the end of the permit's life, I close that permit and issue another.
- An untimed site's active form can have a rule for extending, though it never guards anything there. A rule that's both for starting work and for extending stops the build on any stage's form.
- If a type that does its own checking hides a rule for starting work from the build, that rule still has to be met on a closure form.
- A required number's default counts as an answer even if it's out of bounds, so `Int? = -1` stops the build too.
- An optional section that defaults to a blank one, as in `GasTest? = GasTest {}`, has to be filled in or set to none.
- A section's own defaults go by its own rules. So a default row that would answer its required list stops the build, even if the whole section is only used for starting work or extending.
