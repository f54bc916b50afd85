# Reviews

## 2027-01-07, at 6b4912e
**No bug found.** Everything was tried from programs that import the package, as a site would.
- 1.2 million random timed requests, at and around each limit, against a model written apart from the package's. Answers, previews, `may_work_at` and restored histories all agreed. About 1,500 were accepted extensions.
- Extending with the least and greatest times, the wrong form, and an untimed permit.
- About 60 declarations of a site's own forms: computed defaults, refined types, tables, generic and empty sections, nested optionals, unsupported types, and two rules on one field. Each was checked as declared, or stopped the build. Those that were accepted and saved came back the same.
- A saved history cut short at every byte, which never decodes.
- A form of 400,000 isolation points. Refusing it, accepting it, saving and restoring took about a second in all, and the time grows in line with the size.
- Releasing a site that has a claim, with unusual fields, and with 100 fields for starting work (about a minute). A wrong `faults`, or a fault planted in a copy of `attempt`, stopped the release.

### Gaps for the owner to decide
README.md or NOTES.md names each of these, but each could hurt someone. The worst is first. Unless it says otherwise, a case has a timed standard permit that was isolated at 1000, and activated at 1060 until 1540.

1. **A shift can be extended on a form that shows a gas leak.** Extending at 1530 until 1780 with oxygen 120 and flammable 900 is accepted, and work may go on at 1779. A site can't safely prevent it: with `oxygen as optional.between(195, 235)` on its active form, a reading of 120 refuses the suspension too, and work may still go on. Should a rule be able to apply to extending, but not to stopping?
2. **A type with a hand-written `faults` escapes the build's checks,** even if it only passes the call on to a form inside it. Such a wrapper builds with a default of `GasTest { oxygen: 209, flammable: 0 }`, and is accepted once only the tester's name is entered. NOTES.md's rule 8, that no default ever answers a required field, doesn't allow for that. An age inside one also builds on an untimed site, and a rule for starting work on an issue form, and both are then ignored.
3. **A backdated extension brings back a shift that's over.** Extending until 1780 is refused at 1600, but accepted if the same request then says 1539, or even 1060. Work may then go on at 1560 and 1600, with no new gas test. So a site should take `at` from its clock, and never from what a person types.
4. **A mistyped suspension can keep a site with its own forms from closing the permit truthfully.** Say that the closure form has `signed_at as required.no_older_than(10)`, and the permit is suspended at 110000 instead of 1100. Closing at 1105, signed at 1105, is refused with "closed.signed_at isn't later than the suspension". It only closes with a false time, such as 110001 for both. The settled answer to that mistake is to close the permit, which works as it should with the standard forms.
5. **An untimed permit resumes on the gas test from before the alarm.** The very test that activated it is accepted again, although README.md says that resuming "takes a new gas test". A timed history also restores without complaint as `Permit<Standard>`, which drops its times and gives an active permit with no shift's end.
6. **An optional time with a default may not be possible to leave out.** `entry: Int = 0` with `optional.no_older_than(30)` builds, and leaving it out at 1000 is refused as more than 30 minutes old. On an active form, that would hold up a suspension.

These named gaps behave as described, and the owner has already ruled on them: a closed permit's history without its last step restores as an active one, work resumes without the locks being confirmed, and U+3164 alone passes for a signature. Whether an extension may pass 720 minutes is still the open question in NOTES.md.
