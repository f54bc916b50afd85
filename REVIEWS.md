# Reviews

## 2027-01-07, at 6b4912e
**No bug found.** Everything was tried from programs that import the package, as a site would.
- 1.2 million random timed requests, at and around each limit, against a model written apart from the package's. Answers, previews, `may_work_at` and restored histories all agreed. About 1,500 were accepted extensions.
- Extending with the least and greatest times, the wrong form, and an untimed permit.
- About 60 declarations of a site's own forms: computed defaults, refined types, tables, generic and empty sections, nested optionals, unsupported types, and two rules on one field. Each was checked as declared, or stopped the build. Those that were accepted and saved came back the same.
- A saved history cut short at every byte, which never decodes.
- A form of 400,000 isolation points. Refusing it, accepting it, saving and restoring took about a second in all, and the time grows in line with the size.
- Releasing a site that has a claim, with unusual fields, and with 100 fields for starting work (about a minute). A wrong `faults`, or a fault planted in a copy of `attempt`, stopped the release.

### Gaps for the owner to decide
README.md or NOTES.md names each of these, but each could hurt someone. The worst is first. Unless it says otherwise, a case has a timed standard permit that was isolated at 1000, and activated at 1060 until 1540.

1. **A shift can be extended on a form that shows a gas leak.** Extending at 1530 until 1780 with oxygen 120 and flammable 900 is accepted, and work may go on at 1779. A site can't safely prevent it: with `oxygen as optional.between(195, 235)` on its active form, a reading of 120 refuses the suspension too, and work may still go on. Should a rule be able to apply to extending, but not to stopping?
2. **A type with a hand-written `faults` escapes the build's checks,** even if it only passes the call on to a form inside it. Such a wrapper builds with a default of `GasTest { oxygen: 209, flammable: 0 }`, and is accepted once only the tester's name is entered. NOTES.md's rule 8, that no default ever answers a required field, doesn't allow for that. An age inside one also builds on an untimed site, and a rule for starting work on an issue form, and both are then ignored.
3. **A backdated extension brings back a shift that's over.** Extending until 1780 is refused at 1600, but accepted if the same request then says 1539, or even 1060. Work may then go on at 1560 and 1600, with no new gas test. So a site should take `at` from its clock, and never from what a person types.
4. **A mistyped suspension can keep a site with its own forms from closing the permit truthfully.** Say that the closure form has `signed_at as required.no_older_than(10)`, and the permit is suspended at 110000 instead of 1100. Closing at 1105, signed at 1105, is refused with "closed.signed_at isn't later than the suspension". It only closes with a false time, such as 110001 for both. The settled answer to that mistake is to close the permit, which works as it should with the standard forms.
5. **An untimed permit resumes on the gas test from before the alarm.** The very test that activated it is accepted again, although README.md says that resuming "takes a new gas test". A timed history also restores without complaint as `Permit<Standard>`, which drops its times and gives an active permit with no shift's end.
6. **An optional time with a default may not be possible to leave out.** `entry: Int = 0` with `optional.no_older_than(30)` builds, and leaving it out at 1000 is refused as more than 30 minutes old. On an active form, that would hold up a suspension.

These named gaps behave as described, and the owner has already ruled on them: a closed permit's history without its last step restores as an active one, work resumes without the locks being confirmed, and U+3164 alone passes for a signature. Whether an extension may pass 720 minutes is still the open question in NOTES.md.

## 2027-01-07, at 8d87ec0
**Two bugs found.** Neither lets work start when it shouldn't. This review looked where the last one didn't, again from programs that import the package.
- Releasing sites that have no claims, with and without rules of their own. That found bug 1.
- Releasing sites that have claims: five forms of their own, 200 fields in four sections, sections nested eight deep, a choice of 200 cases, empty forms, and a bare text, list or tuple as a form. A site that says `must not panic` too. Each released within 90 seconds. The package's own `stet release` passes, as does a site's `stet prove deps`.
- Slipping a rule past the build: declaring it in another module, or on an alias, a refined type or a distinct one, giving the package's constants in a site's line, and hiding an age or a rule for starting work behind two forms of the same name. Each was checked as declared, or stopped the build.
- Changing a permit without `attempt`, by a pattern, a loop, `take`, `swap` or JSON. None builds.
- Saving optional fields that were cleared from their defaults, and dates, and saving as `Bytes`. All came back the same. A history with a repeated key doesn't decode.
- A timed permit at the least and greatest times, built as JavaScript. It printed the same as the native build.

### Bugs
1. **A site with no claims takes many minutes to release a long form, once it declares any rule.**

   Input: this src/main.stet, with 300 boxes from `a0` to `a299`, and then `stet release`.

   ```
   import plant/permit { Permit, StageForms }
   import plant/permit/forms { Form, required }
   import plant/permit/standard

   pub data Sheet {
     a0: Bool = false,
     a1: Bool = false,
     // and so on
   }

   Sheet is Form { a0 as required }

   pub data Site {}

   Site is StageForms {
     Issued = Sheet
     Isolated = standard.IsolationForm
     Active = standard.WorkForm
     Suspended = standard.SuspensionForm
     Closed = standard.ClosureForm
   }

   fn main() {
     var permit = Permit<Site>.issue()
     permit.attempt(:isolate, :issued(Sheet {})) catch refusal {
       Console.print("{refusal.unmet.size}")
     }
   }
   ```

   Right answer: it releases in seconds, as it does without the line `Sheet is Form { … }`, which only says what was true already. README.md sets its limit of about 100 fields only for a program that "has claims of its own". test/release.sh says that a site which claims nothing "needs no proof of its forms, so their length doesn't matter", but none of its sites without claims declares a rule. Any site with a bound of its own has such a line.

   What it did: it was still "proving claims" after 25 minutes, when I stopped it, and nothing was released. These times are from four cores, and the last three runs overlapped.

   | Boxes | Without the line | With it |
   |-|-|-|
   | 24 | 1 s | 23 s |
   | 100 | 1 s | 56 s |
   | 150 | not tried | 4 minutes |
   | 200 | not tried | 11 minutes |
   | 300 | 1 s | over 25 minutes |

   A bare `Sheet is Form` starts the same proof, and so does a rule on another form that the site never uses. I stopped those two after 45 seconds. `stet build` isn't affected.

2. **A default row answers a required list on a request that doesn't start work.** This one is minor.

   Input: an isolated permit, at a site with this as its isolated form. Suspend it with an untouched `Sheet {}`.

   ```
   data Member { name: Text = "" }
   Member is Form { name as required.for_starting_work() }

   data Sheet { crew: List<Member> = [Member {}] }
   Sheet is Form { crew as required }
   ```

   Right answer: the build stops, or the request is refused. `crew` is required on every request, and NOTES.md's rule 8 says that no default ever answers a required field. A blank row is allowed as a default, but not one that meets the list's rule just by being there.

   What it did: it built, and suspended the permit. `Sheet { crew: [] }` is refused with "isolated.crew is missing", so the default is what answered. Activating is rightly refused, with "isolated.crew[0].name is missing".

### Gaps for the owner to decide
1. **Editing a form silently rewrites old histories.** A site saves a step where an optional `h2s: Int? = none` was left out, and later makes its default 0. The history then restores with a reading of 0 that nobody took. If the site renames the field instead, a saved reading of 40 is dropped. README.md and NOTES.md's rule 7 only warn about tightening a rule. Should they say to keep the old types after any change?
2. **Not every `data` form can be saved,** although README.md says so of any that doesn't contain itself. With an optional `Int?? = some(3)` or `List<Int??>`, the call of `json.encode` stops the build. Few sites would write those.
