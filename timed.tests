import json
import ./forms { Fault }
import ./helpers { closure_form, issue_form, outcome, restore }
import ./permit { Permit, Refusal, StageForm, Step, Transition }

type TimedPermit = Permit<TimedStandard>
type TimedForm = StageForm<TimedStandard>

const work_form: WorkForm = WorkForm { supervisor: "Ana" }
const bare_suspension: SuspensionForm = SuspensionForm { reason: "Gas alarm", supervisor: "Ana" }

fn gas_test(tested_at: Int?) -> GasTest {
  GasTest { oxygen: 209, flammable: 0, tested_by: "Bo", tested_at }
}

fn isolation(tested_at: Int?) -> TimedForm {
  point = IsolationPoint { tag: "MCC-4", energy: :electrical, lock: "L17", is_proved_dead: true }
  :isolated(IsolationForm { points: [point], gas_test: gas_test(tested_at), supervisor: "Ana" })
}

fn retest(tested_at: Int) -> TimedForm {
  :suspended(SuspensionForm { ..bare_suspension, gas_test: gas_test(tested_at) })
}

fn isolated_at(at: Int) -> TimedPermit {
  var permit = TimedPermit.issue()
  expect outcome(edit permit, :isolate, :issued(issue_form), at) == "isolated"
  permit
}

// A permit that was isolated at 1000, and activated at 1060 until 1780.
fn suspended_at(at: Int) -> TimedPermit {
  var permit = isolated_at(1000)
  expect outcome(edit permit, :activate, isolation(1030), 1060, 1780) == "active"
  expect outcome(edit permit, :suspend, :active(work_form), at) == "suspended"
  permit
}

test "work starts for at most 720 minutes, on a gas test that's at most 30 minutes old" {
  var permit = isolated_at(1000)
  expect outcome(edit permit, :activate, isolation(1029), 1060, 1781)
    == "the shift is longer than 720 minutes; "
      + "isolated.gas_test.tested_at is more than 30 minutes old"
  expect outcome(edit permit, :activate, isolation(1061), 1060, 1060)
    == "the shift must end after it starts; isolated.gas_test.tested_at is in the future"

  expect outcome(edit permit, :activate, isolation(1030), 1060, 1780) == "active"
  expect permit.shift_end() == 1780
  expect permit.may_work_at(each(1060, 1779)) and not permit.may_work_at(each(1059, 1780))
}

test "work can't resume on a gas test from before the alarm" {
  var permit = suspended_at(1070)
  expect not permit.may_work_at(1075)
  expect outcome(edit permit, :resume, retest(1070), 1080, 1500)
    == "suspended.gas_test.tested_at isn't later than the suspension"
  expect outcome(edit permit, :resume, retest(1030), 1080, 1500)
    == "suspended.gas_test.tested_at is more than 30 minutes old; "
      + "suspended.gas_test.tested_at isn't later than the suspension"

  expect outcome(edit permit, :resume, retest(1071), 1080, 1500) == "active"
  expect permit.may_work_at(each(1080, 1499)) and not permit.may_work_at(each(1075, 1500))
}

fn closed_permit() -> TimedPermit {
  var permit = suspended_at(1780)
  expect outcome(edit permit, :resume, retest(11000), 11000, 11080) == "active"
  expect outcome(edit permit, :suspend, :active(work_form), 20000) == "suspended"
  expect outcome(edit permit, :close(closure_form), :suspended(bare_suspension), 5) == "closed"
  permit
}

test "a permit runs out after 10080 minutes, but can be suspended and closed at any time" {
  var permit = suspended_at(1780)
  expect outcome(edit permit, :resume, retest(11000), 11000, 11081)
    == "the shift ends after the permit runs out"

  permit = closed_permit()
  expect permit.history.map(step => step.at) == [1000, 1060, 1780, 11000, 20000, 5]
  expect outcome(edit permit, :activate, isolation(0), 0) == "the permit is closed"
}

test "backdating a suspension doesn't let an earlier time or gas test in" {
  var permit = suspended_at(900)
  unsigned = SuspensionForm { reason: "Gas alarm", gas_test: gas_test(1050) }
  expect outcome(edit permit, :resume, :suspended(unsigned), 1059)
    == "the time is earlier than a step on record; the shift's end is missing; "
      + "suspended.gas_test.tested_at isn't later than the suspension; "
      + "suspended.supervisor is missing"
}

test "a suspension before work starts also makes a gas test too early" {
  var permit = isolated_at(1000)
  signed = IsolationForm { supervisor: "Ana" }
  expect outcome(edit permit, :suspend, :isolated(signed), 1010) == "suspended"
  expect outcome(edit permit, :resume, :suspended(bare_suspension), 1010) == "isolated"

  expect outcome(edit permit, :activate, isolation(1005), 1025, 1100)
    == "isolated.gas_test.tested_at isn't later than the suspension"
  expect outcome(edit permit, :activate, isolation(none), 1025, 1100)
    == "isolated.gas_test.tested_at is missing"
  expect outcome(edit permit, :resume, :issued(issue_form), 999)
    == "that transition isn't allowed while the permit is isolated; "
      + "the time is earlier than a step on record; the form isn't the one for the isolated stage"
}

test "the earliest and latest times are like any others" {
  (earliest, latest) = (Int.min_value(), Int.max_value())
  var permit = isolated_at(earliest)
  expect outcome(edit permit, :activate, isolation(earliest), latest, latest)
    == "the shift must end after it starts; the shift ends after the permit runs out; "
      + "isolated.gas_test.tested_at is more than 30 minutes old"

  permit = isolated_at(latest - 7)
  expect outcome(edit permit, :activate, isolation(latest - 7), latest - 7, latest) == "active"
  expect restore<TimedStandard>(json.encode(permit.history)) == permit
}

// Sites have histories like this one on file, so a change that can't read it loses their permits.
const saved_history: Text = `[{"transition":"isolate","form":{"issued":`
  + `{"work":"Replace seal","location":"P-101","supervisor":"Ana"}},"at":1000},`
  + `{"transition":"activate","form":{"isolated":{"points":[`
  + `{"tag":"MCC-4","energy":"electrical","lock":"L17","is_proved_dead":true}],`
  + `"gas_test":{"oxygen":209,"flammable":0,"tested_by":"Bo","tested_at":1030},`
  + `"supervisor":"Ana"}},"at":1060,"until":1780},`
  + `{"transition":"suspend","form":{"active":{"remarks":"","supervisor":"Ana"}},"at":1780},`
  + `{"transition":"resume","form":{"suspended":{"reason":"Gas alarm",`
  + `"gas_test":{"oxygen":209,"flammable":0,"tested_by":"Bo","tested_at":11000},`
  + `"supervisor":"Ana"}},"at":11000,"until":11080},`
  + `{"transition":"suspend","form":{"active":{"remarks":"","supervisor":"Ana"}},"at":20000},`
  + `{"transition":{"close":{"is_area_safe":true,"supervisor":"Cy"}},"form":{"suspended":`
  + `{"reason":"Gas alarm","gas_test":{"tested_by":""},"supervisor":"Ana"}},"at":5}]`

test "a saved timed history keeps its format, and gives the same permit back" {
  expect json.encode(closed_permit().history) == saved_history
  expect restore<TimedStandard>(saved_history) == closed_permit()
}

test "a saved timed history isn't restored if a shift ends too late, or a step has no time" {
  expect restore<TimedStandard>(saved_history.replace("11080", "11081")) fails Refusal {
    unmet: [:time(:past_life)],
  }

  at = each(1000, 1060, 1780, 11000, 20000, 5)
  expect restore<TimedStandard>(saved_history.replace(`,"at":` + "{at}", "")) fails Refusal {
    unmet: [:time(:no_time)],
  }
}

// A permit that was isolated at 1000, and activated at 1060 until 1540.
fn working_permit() -> TimedPermit {
  var permit = isolated_at(1000)
  expect outcome(edit permit, :activate, isolation(1050), 1060, 1540) == "active"
  permit
}

fn extend(edit permit: TimedPermit, at: Int?, until: Int?) -> Text {
  outcome(edit permit, :extend, :active(work_form), at, until)
}

test "an extension moves the shift's end, keeps its start and goes on record" {
  var permit = working_permit()
  expect extend(edit permit, 1530, 1570) == "active"
  expect permit.history.size == 3 and permit.shift_end() == 1570
  expect permit.history[2]
    == Step { transition: :extend, form: :active(work_form), at: 1530, until: 1570 }
  expect [1059, 1060, 1540, 1569, 1570].filter(minute => permit.may_work_at(minute))
    == [1060, 1540, 1569]

  expect extend(edit permit, 1569, 1600) == "active"
  expect [1059, 1060, 1599, 1600].filter(minute => permit.may_work_at(minute)) == [1060, 1599]
}

test "an extension can't bring back a shift that's over, or shorten one" {
  var permit = working_permit()
  expect extend(edit permit, 1540, 1600) == "the shift is already over"
  expect extend(edit permit, 1500, 1540) == "the new end isn't later than the present one"
  expect outcome(edit permit, :extend, :active(WorkForm {}), 1550, 1530)
    == "the shift is already over; the new end isn't later than the present one; "
      + "active.supervisor is missing"
  expect permit.history.size == 2 and permit.shift_end() == 1540
}

test "an extension needs an end, and a time that's in order" {
  var permit = working_permit()
  expect extend(edit permit, 1059, none)
    == "the time is earlier than a step on record; the shift's end is missing"
  expect extend(edit permit, none, 1600) == "the time is missing"
  expect extend(edit permit, 1540, none) == "the shift's end is missing; the shift is already over"
  expect extend(edit permit, 1060, 1541) == "active"
}

test "only an active permit can be extended, and asking needs no gas test" {
  var permit = working_permit()
  expect outcome(edit permit, :suspend, :active(work_form), 1100) == "suspended"
  expect outcome(edit permit, :extend, :suspended(bare_suspension), 1110, each(1600, 0, 20000))
    == "that transition isn't allowed while the permit is suspended"

  expect outcome(edit permit, :close(closure_form), :suspended(bare_suspension), 1100) == "closed"
  expect outcome(edit permit, :extend, :suspended(bare_suspension), 1110, 1600)
    == "the permit is closed"
}

test "an extended shift is still at most 720 minutes, and ends before the permit runs out" {
  var permit = working_permit()
  expect extend(edit permit, 1530, 1781) == "the shift is longer than 720 minutes"
  expect extend(edit permit, 1530, 1780) == "active"
  expect extend(edit permit, 1779, 1781) == "the shift is longer than 720 minutes"
  expect outcome(edit permit, :extend, :active(WorkForm {}), 1780, Int.max_value())
    == "the shift is already over; the shift is longer than 720 minutes; "
      + "the shift ends after the permit runs out; active.supervisor is missing"

  permit = suspended_at(1780)
  expect outcome(edit permit, :resume, retest(11000), 11000, 11050) == "active"
  expect extend(edit permit, 11040, 11081) == "the shift ends after the permit runs out"
  expect extend(edit permit, 11040, 11080) == "active"
}

test "with no time, an extension is still measured from its shift's start, but a new shift isn't" {
  var permit = working_permit()
  expect extend(edit permit, none, 1781)
    == "the time is missing; the shift is longer than 720 minutes"

  permit = isolated_at(1000)
  expect outcome(edit permit, :activate, isolation(1050), none, 1781) == "the time is missing"
}

fn readings(oxygen: Int?, flammable: Int?) -> TimedForm {
  :active(WorkForm { ..work_form, oxygen, flammable })
}

test "a gas leak stops an extension, but not suspending or closing" {
  var permit = working_permit()
  leak = readings(120, 900)
  expect outcome(edit permit, :extend, leak, 1530, 1780)
    == "active.oxygen is 120, but must be at least 195; "
      + "active.flammable is 900, but must be at most 50"
  expect permit.history.size == 2 and not permit.may_work_at(1540)

  (stop, stage): (Transition<TimedStandard>, Text) =
    each((:suspend, "suspended"), (:close(closure_form), "closed"))
  expect outcome(edit permit, stop, leak, 1531) == stage
  expect permit.history[2].form == leak
  expect restore<TimedStandard>(json.encode(permit.history)) == permit
}

test "an extension needs no readings, but each one that's given has to be within the gas limits" {
  var permit = working_permit()
  (oxygen, flammable, expected): (Int?, Int?, Text) = each(
    (195, 50, "active"),
    (235, none, "active"),
    (none, 0, "active"),
    (none, none, "active"),
    (194, none, "active.oxygen is 194, but must be at least 195"),
    (236, none, "active.oxygen is 236, but must be at most 235"),
    (none, -1, "active.flammable is -1, but must be at least 0"),
  )

  expect outcome(edit permit, :extend, readings(oxygen, flammable), 1530, 1600) == expected
}

test "a bad reading is listed in its place, even if the extension is refused anyway" {
  var permit = working_permit()
  expect outcome(edit permit, :extend, :active(WorkForm { flammable: 51 }), 1540, 1600)
    == "the shift is already over; active.flammable is 51, but must be at most 50; "
      + "active.supervisor is missing"
}

test "asking to activate an active permit isn't taken for an extension" {
  var permit = working_permit()
  not_allowed = "that transition isn't allowed while the permit is active"
  too_long = "the shift is longer than 720 minutes"
  leak = readings(120, none)
  expect outcome(edit permit, :activate, leak, 1100, 1820) == not_allowed
  expect outcome(edit permit, :activate, leak, 1100, 1821) == "{not_allowed}; {too_long}"
  expect outcome(edit permit, :extend, leak, 1100, 1820)
    == "{too_long}; active.oxygen is 120, but must be at least 195"
}

test "a refusal to close lists the time, then the wrong form, then the closure form's faults" {
  var permit = working_permit()
  expect outcome(edit permit, :close(ClosureForm {}), :issued(IssueForm {}))
    == "the time is missing; the form isn't the one for the active stage; "
      + "closed.is_area_safe is missing; closed.supervisor is missing"
}

test "a timed history restores as an untimed permit without its times, unless it was extended" {
  var permit = working_permit()
  untimed = restore<standard.Standard>(json.encode(permit.history))
  expect untimed.stage == :active and untimed.shift_end() is none
  expect untimed.history.map(step => (step.at, step.until)) == [(none, none), (none, none)]

  expect extend(edit permit, 1530, 1600) == "active"
  expect restore<standard.Standard>(json.encode(permit.history)) fails Refusal {
    unmet: [:not_timed],
  }
}

test "a saved history isn't restored if it was extended on a bad reading" {
  var permit = working_permit()
  expect outcome(edit permit, :extend, readings(195, 50), 1530, 1600) == "active"
  saved = json.encode(permit.history)
  expect restore<TimedStandard>(saved) == permit
  expect restore<TimedStandard>(saved.replace(`"flammable":50`, `"flammable":51`)) fails Refusal {
    unmet: [:field(Fault { field: "active.flammable", problem: :too_high(51, 50) })],
  }
}

fn twice_extended_permit() -> TimedPermit {
  var permit = working_permit()
  expect extend(edit permit, 1500, 1600) == "active"
  expect outcome(edit permit, :suspend, :active(work_form), 1400) == "suspended"
  expect outcome(edit permit, :resume, retest(1500), 1510, 1700)
    == "suspended.gas_test.tested_at isn't later than the suspension"
  expect outcome(edit permit, :resume, retest(1501), 1510, 1700) == "active"
  expect extend(edit permit, 1690, 1750) == "active"
  permit
}

test "a suspension can't be backdated past an extension, and the next shift has its own start" {
  permit = twice_extended_permit()
  expect permit.may_work_at(each(1510, 1749)) and not permit.may_work_at(each(1509, 1750))
}

test "a saved history with extensions gives the same permit back, unless one came too late" {
  permit = twice_extended_permit()
  saved = json.encode(permit.history)
  expect saved.contains(
    `{"transition":"extend","form":{"active":{"remarks":"","supervisor":"Ana"}},`
      + `"at":1500,"until":1600}`
  )
  expect restore<TimedStandard>(saved) == permit
  expect restore<TimedStandard>(saved.replace(`"at":1500`, `"at":1540`)) fails Refusal {
    unmet: [:time(:shift_over)],
  }
}

test "a long history doesn't slow each request down" {
  var permit = isolated_at(0)
  signed = IsolationForm { supervisor: "Ana" }
  for minute in 0..100_000 {
    permit.attempt(:suspend, :isolated(signed), minute)
    permit.attempt(:resume, :suspended(bare_suspension), minute)
  }

  expect permit.history.size == 200_001
}
