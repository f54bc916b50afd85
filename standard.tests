import json
import ./helpers { closure_form, issue_form, messages, outcome, restore }
import ./permit { Permit, Refusal, Step }

fn gas_test(oxygen: Int, flammable: Int) -> GasTest {
  GasTest { oxygen, flammable, tested_by: "Bo" }
}

fn isolation_form() -> IsolationForm {
  point = IsolationPoint { tag: "MCC-4", energy: :electrical, lock: "L17", is_proved_dead: true }
  IsolationForm { points: [point], gas_test: gas_test(209, 0), supervisor: "Ana" }
}

fn isolated_permit() -> Permit<Standard> {
  var permit = Permit<Standard>.issue()
  permit.attempt(:isolate, :issued(issue_form))
  permit
}

fn active_permit() -> Permit<Standard> {
  var permit = isolated_permit()
  permit.attempt(:activate, :isolated(isolation_form()))
  permit
}

test "a blank form lists each of its required fields" {
  expect messages(IssueForm {})
    == ["form.work is missing", "form.location is missing", "form.supervisor is missing"]
  expect messages(WorkForm {}) == ["form.supervisor is missing"]
  expect messages(ClosureForm {}) == ["form.is_area_safe is missing", "form.supervisor is missing"]
  expect messages(IsolationForm { gas_test: gas_test(209, 0) })
    == ["form.points is missing", "form.supervisor is missing"]
  expect messages(IsolationPoint {}) == [
    "form.tag is missing",
    "form.energy is missing",
    "form.lock is missing",
    "form.is_proved_dead is missing",
  ]

  expect messages(SuspensionForm {}) == [
    "form.reason is missing",
    "form.gas_test.oxygen is missing",
    "form.gas_test.flammable is missing",
    "form.gas_test.tested_by is missing",
    "form.supervisor is missing",
  ]
}

test "a gas test passes at its limits, and fails a tenth of a percent beyond them" {
  expect messages(gas_test(each(195, 235), each(0, 50))) == []
  expect messages(gas_test(each(194, 236), each(-1, 51))).size == 2
}

test "a gas leak stops the work until the air is clear again" {
  var permit = active_permit()
  permit.attempt(:suspend, :active(WorkForm { flammable: 400, supervisor: "Ana" }))
  expect permit.stage == :suspended

  var form = SuspensionForm { reason: "Gas alarm", gas_test: gas_test(209, 120), supervisor: "Ana" }
  expect permit.attempt(:resume, :suspended(form)) fails Refusal { .. }

  form.gas_test = gas_test(209, 0)
  permit.attempt(:resume, :suspended(form))
  expect permit.stage == :active
}

test "an untimed permit resumes on the gas test from before the alarm" {
  var permit = active_permit()
  permit.attempt(:suspend, :active(WorkForm { flammable: 400, supervisor: "Ana" }))
  form = SuspensionForm { ..bare_suspension, gas_test: isolation_form().gas_test }
  expect outcome(edit permit, :resume, :suspended(form)) == "active"
}

const bare_suspension: SuspensionForm = SuspensionForm { reason: "Gas alarm", supervisor: "Ana" }

test "bad air keeps work from starting, but not a permit from being suspended or closed" {
  var permit = isolated_permit()
  form = IsolationForm { ..isolation_form(), gas_test: gas_test(209, 300) }
  expect outcome(edit permit, :activate, :isolated(form))
    == "isolated.gas_test.flammable is 300, but must be at most 50"

  expect outcome(edit permit, :suspend, :isolated(form)) == "suspended"
  expect permit.history[1].form == :isolated(form)
  expect outcome(edit permit, :resume, :suspended(bare_suspension)) == "isolated"
  expect outcome(edit permit, :close(closure_form), :isolated(form)) == "closed"
  expect restore<Standard>(json.encode(permit.history)) == permit
}

test "a point that isn't proved dead only keeps work from starting" {
  var permit = isolated_permit(), form = isolation_form()
  form.points[0].is_proved_dead = false
  expect outcome(edit permit, :suspend, :isolated(form)) == "suspended"
  expect outcome(edit permit, :resume, :suspended(bare_suspension)) == "isolated"
  expect outcome(edit permit, :activate, :isolated(form))
    == "isolated.points[0].is_proved_dead is missing"

  expect outcome(edit permit, :suspend, :isolated(IsolationForm {}))
    == "isolated.supervisor is missing"
  signed = IsolationForm { supervisor: "Ana" }
  expect outcome(edit permit, :close(closure_form), :isolated(signed)) == "closed"
}

test "a suspended permit only needs a gas test to go back to work" {
  var permit = active_permit()
  permit.attempt(:suspend, :active(WorkForm { supervisor: "Ana" }))
  expect outcome(edit permit, :resume, :suspended(bare_suspension))
    == "suspended.gas_test.oxygen is missing; suspended.gas_test.flammable is missing; "
      + "suspended.gas_test.tested_by is missing"

  expect outcome(edit permit, :close(closure_form), :suspended(SuspensionForm {}))
    == "suspended.reason is missing; suspended.supervisor is missing"
  expect outcome(edit permit, :close(closure_form), :suspended(bare_suspension)) == "closed"

  permit = Permit<Standard>.issue()
  permit.attempt(:suspend, :issued(issue_form))
  expect outcome(edit permit, :resume, :suspended(bare_suspension)) == "issued"
}

test "a signature that's only invisible characters is missing" {
  var permit = Permit<Standard>.issue()
  supervisor = each("\u{200e}", "\u{ad}", "\u{0}", "\u{200e}\u{ad} \u{0}")
  expect outcome(edit permit, :isolate, :issued(IssueForm { ..issue_form, supervisor }))
    == "issued.supervisor is missing"
}

test "any other signature is kept just as it was entered" {
  var permit = Permit<Standard>.issue()
  form = IssueForm { ..issue_form, supervisor: "\u{200e}Ana" }
  expect outcome(edit permit, :isolate, :issued(form)) == "isolated"
  expect permit.history[0].form is :issued(kept) and kept.supervisor == "\u{200e}Ana"
  expect restore<Standard>(json.encode(permit.history)) == permit
}

// Sites have histories like this one on file, so a change that can't read it loses their permits.
const saved_history: Text = `[{"transition":"isolate","form":{"issued":`
  + `{"work":"Replace seal","location":"P-101","supervisor":"Ana"}}},`
  + `{"transition":"activate","form":{"isolated":{"points":[`
  + `{"tag":"MCC-4","energy":"electrical","lock":"L17","is_proved_dead":true}],`
  + `"gas_test":{"oxygen":209,"flammable":0,"tested_by":"Bo"},"supervisor":"Ana"}}},`
  + `{"transition":"suspend","form":{"active":`
  + `{"oxygen":190,"flammable":400,"remarks":"Alarm","supervisor":"Ana"}}},`
  + `{"transition":"resume","form":{"suspended":{"reason":"Gas alarm",`
  + `"gas_test":{"oxygen":208,"flammable":10,"tested_by":"Bo"},"supervisor":"Ana"}}},`
  + `{"transition":{"close":{"is_area_safe":true,"supervisor":"Cy"}},`
  + `"form":{"active":{"remarks":"","supervisor":"Ana"}}}]`

test "a saved history keeps its format, and gives the same permit back" {
  var permit = active_permit()
  alarm = WorkForm { oxygen: 190, flammable: 400, remarks: "Alarm", supervisor: "Ana" }
  retest = SuspensionForm { reason: "Gas alarm", gas_test: gas_test(208, 10), supervisor: "Ana" }
  permit.attempt(:suspend, :active(alarm))
  permit.attempt(:resume, :suspended(retest))
  permit.attempt(:close(closure_form), :active(WorkForm { supervisor: "Ana" }))

  expect json.encode(permit.history) == saved_history
  expect restore<Standard>(saved_history) == permit
}

test "an untimed permit ignores a time and a shift's end, and saves the same history" {
  var permit = Permit<Standard>.issue()
  for index, step in json.decode<List<Step<Standard>>>(saved_history) {
    permit.attempt(step.transition, step.form, at: -index, until: 0)
  }

  expect json.encode(permit.history) == saved_history
  expect json.encode(restore<Standard>(saved_history).history) == saved_history
}

test "an untimed permit can't be extended, whatever time and end it's given" {
  var permit = active_permit()
  (at, until): (Int?, Int?) = (each(none, 1530), each(none, 1570))
  (supervisor, expected) = each(
    ("Ana", "the permit isn't timed"),
    ("", "the permit isn't timed; active.supervisor is missing"),
  )

  expect outcome(edit permit, :extend, :active(WorkForm { supervisor }), at, until) == expected
}

test "a bad reading is listed for an extension that an untimed permit refuses anyway" {
  var permit = active_permit()
  expect outcome(edit permit, :extend, :active(WorkForm { oxygen: 120, supervisor: "Ana" }))
    == "the permit isn't timed; active.oxygen is 120, but must be at least 195"
}

test "a saved history that breaks a rule isn't restored" {
  (from, to) = each(
    (`"flammable":0,`, `"flammable":51,`),
    (`"flammable":0,`, ""),
    (`,"is_proved_dead":true`, ""),
    (`"supervisor":"Cy"`, `"supervisor":"\u200e"`),
    (`"transition":"isolate"`, `"transition":"activate"`),
  )

  expect restore<Standard>(saved_history.replace(from, to)) fails Refusal { .. }
}
