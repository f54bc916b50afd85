# Notes

## Open questions
1. **Should a bad reading be able to hold up a suspension or a closure?** SPEC.md gates every transition on the current stage's form, so it does. An isolated or suspended permit whose gas test fails stays where it is, with no work allowed, and can't even be closed until a test passes. Gas limits on an *active* form would be dangerous, since they'd keep a permit active just when work has to stop. So the standard active form has none, but nothing stops a site from declaring some.
2. **Which fields and limits does each form have?** SPEC.md gives none. So a site can declare its own forms, and the package comes with a standard set. Its limits (oxygen 19.5% to 23.5%, flammable gas at most 5.0% of the lower explosive limit) are our choice, and need a safety engineer's approval.
3. **When is the closed stage's form filled in?** Each stage has a form, but a closed permit never changes. So that form is handed in with the request to close, and is checked along with the current stage's.
4. **Which stages can be suspended or closed?** We take it that any open permit can be closed, even a suspended one, and that an issued, isolated or active one can be suspended.
5. **Should a required field be allowed to start out filled in?** A plain `Int` or choice that gets a default, of its own or from a form or tuple around it, stops the build, since it could never be missing. One that can be cleared, such as `Int? = 0`, `Bool = true`, `List<Int> = [0]` or a prefilled `GasTest?`, is allowed, since a site may mean to prefill it, and its default counts as an answer.
6. **Should text that shows as nothing count as filled in?** Only whitespace is blank, so a supervisor's name that's just a direction mark (U+200E), a soft hyphen or a NUL is accepted, and work can start on it. Refusing those would also stop a saved history that has one from being restored.
7. **Should resuming work need the isolation confirmed again?** SPEC.md only asks that it was recorded once. So the standard suspension form asks for a new gas test, but not whether the locks are still on.
8. **Is it for the site to keep a closed permit from being replaced by an earlier state?** We take it so. A copy from before the closure, or a history without its last step, gives an open permit, and the package can't tell.

## Rules that always hold
1. A permit never moves while a rule on its current stage's form is unmet.
2. A refusal tells me every rule that's unmet, each just once, and leaves my permit exactly as it was.
3. Work never starts before isolation has been recorded.
4. A suspended permit resumes only to the stage that it was suspended from.
5. A closed permit never changes again.
6. With the standard forms, no gas reading can keep me from suspending work that's under way.
7. A history that I've saved gives me the same permit back.

## Other rules
- A form is handed in with each attempt, so a permit that returns to a stage needs that stage's form again.
- A form for the wrong stage is refused as that, and its fields aren't checked.
- A closed permit's refusal says only that it's closed.
- A refusal lists a transition that isn't allowed first, then the current form's faults in the order of its fields, and then the closure form's.
- A field's path starts with its stage, and counts a list's items from 0, as in `isolated.points[0].lock`. A tuple's parts are counted too, as in `issued.signers.1`.
- Isolation counts as recorded once the isolated stage's form has been accepted.
