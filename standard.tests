import json
import ./forms { find_faults }
import ./permit { Permit, Refusal, Step }

fn messages(form: any Form) -> List<Text> { find_faults(form, "form").map(fault => "{fault}") }

fn gas_test(oxygen: Int, flammable: Int) -> GasTest {
  GasTest { oxygen, flammable, tested_by: "Bo" }
}

fn active_permit() -> Permit<Standard> {
  var permit = Permit<Standard>.issue()
  permit.attempt(:isolate, :issued(IssueForm {
    work: "Replace seal",
    location: "P-101",
    supervisor: "Ana",
  }))

  point = IsolationPoint { tag: "MCC-4", energy: :electrical, lock: "L17", is_proved_dead: true }
  permit.attempt(:activate, :isolated(IsolationForm {
    points: [point],
    gas_test: gas_test(209, 0),
    supervisor: "Ana",
  }))

  permit
}

test "a blank form lists each of its required fields" {
  expect messages(IssueForm {})
    == ["form.work is missing", "form.location is missing", "form.supervisor is missing"]
  expect messages(WorkForm {}) == ["form.supervisor is missing"]
  expect messages(ClosureForm {}) == ["form.is_area_safe is missing", "form.supervisor is missing"]
  expect messages(IsolationForm { gas_test: gas_test(209, 0) })
    == ["form.points is missing", "form.supervisor is missing"]
  expect messages(IsolationPoint {}) == [
    "form.tag is missing",
    "form.energy is missing",
    "form.lock is missing",
    "form.is_proved_dead is missing",
  ]

  expect messages(SuspensionForm {}) == [
    "form.reason is missing",
    "form.gas_test.oxygen is missing",
    "form.gas_test.flammable is missing",
    "form.gas_test.tested_by is missing",
    "form.supervisor is missing",
  ]
}

test "a gas test passes at its limits, and fails a tenth of a percent beyond them" {
  expect messages(gas_test(each(195, 235), each(0, 50))) == []
  expect messages(gas_test(each(194, 236), each(-1, 51))).size == 2
}

test "a gas leak stops the work until the air is clear again" {
  var permit = active_permit()
  permit.attempt(:suspend, :active(WorkForm { flammable: 400, supervisor: "Ana" }))
  expect permit.stage == :suspended

  var form = SuspensionForm { reason: "Gas alarm", gas_test: gas_test(209, 120), supervisor: "Ana" }
  expect permit.attempt(:resume, :suspended(form)) fails Refusal { .. }

  form.gas_test = gas_test(209, 0)
  permit.attempt(:resume, :suspended(form))
  expect permit.stage == :active
}

// Sites have histories like this one on file, so a change that can't read it loses their permits.
const saved_history: Text = `[{"transition":"isolate","form":{"issued":`
  + `{"work":"Replace seal","location":"P-101","supervisor":"Ana"}}},`
  + `{"transition":"activate","form":{"isolated":{"points":[`
  + `{"tag":"MCC-4","energy":"electrical","lock":"L17","is_proved_dead":true}],`
  + `"gas_test":{"oxygen":209,"flammable":0,"tested_by":"Bo"},"supervisor":"Ana"}}},`
  + `{"transition":"suspend","form":{"active":`
  + `{"oxygen":190,"flammable":400,"remarks":"Alarm","supervisor":"Ana"}}},`
  + `{"transition":"resume","form":{"suspended":{"reason":"Gas alarm",`
  + `"gas_test":{"oxygen":208,"flammable":10,"tested_by":"Bo"},"supervisor":"Ana"}}},`
  + `{"transition":{"close":{"is_area_safe":true,"supervisor":"Cy"}},`
  + `"form":{"active":{"remarks":"","supervisor":"Ana"}}}]`

fn restore(saved: Str) -> Permit<Standard> {
  var permit = Permit<Standard>.issue()
  for step in json.decode<List<Step<Standard>>>(saved) {
    permit.attempt(step.transition, step.form)
  }

  permit
}

test "a saved history keeps its format, and gives the same permit back" {
  var permit = active_permit()
  alarm = WorkForm { oxygen: 190, flammable: 400, remarks: "Alarm", supervisor: "Ana" }
  retest = SuspensionForm { reason: "Gas alarm", gas_test: gas_test(208, 10), supervisor: "Ana" }
  closure = ClosureForm { is_area_safe: true, supervisor: "Cy" }
  permit.attempt(:suspend, :active(alarm))
  permit.attempt(:resume, :suspended(retest))
  permit.attempt(:close(closure), :active(WorkForm { supervisor: "Ana" }))

  expect json.encode(permit.history) == saved_history
  expect restore(saved_history) == permit
}

test "a saved history that breaks a rule isn't restored" {
  (from, to) = each(
    (`"flammable":0,`, `"flammable":51,`),
    (`"flammable":0,`, ""),
    (`,"is_proved_dead":true`, ""),
    (`"transition":"isolate"`, `"transition":"activate"`),
  )

  expect restore(saved_history.replace(from, to)) fails Refusal { .. }
}
