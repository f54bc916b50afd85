// Requests on forms that do their own checking. test/own_faults.sh tests what stops their build.

import ./forms { Fault, Flaw, Form, Rule, RuleKind, required }
import ./helpers { issue_form, outcome }
import ./permit { Permit, StageForm, StageForms }
import ./standard { IsolationPoint, WorkForm }
import ./timed { GasTest, IsolationForm }
import ./timing { TimeLimits }

// These two are written as README.md writes `Probe`.

data OwnIsolation { inner: IsolationForm = IsolationForm {} }

OwnIsolation is Form {
  fn faults(self, rule: Rule, field: Str) -> List<Fault> { @inner.faults(rule, field) }
  spec fn meets(self, rule: Rule) -> Bool { @inner.meets(rule) }

  spec fn has_fault(self, rule: Rule, field: [u8], fault: Fault) -> Bool {
    @inner.has_fault(rule, field, fault)
  }

  has_usable_rules = forms.check_default(OwnIsolation {}, "isolation")
  fn find_flaw(self, rule: Rule, field: Str) -> Flaw? { @inner.find_flaw(rule, field) }

  fn find_field(kind: RuleKind, field: Str, edit seen: List<Text>) -> Text? {
    IsolationForm.find_field(kind, field, edit seen)
  }
}

data OwnWork { inner: WorkForm = WorkForm {} }

OwnWork is Form {
  fn faults(self, rule: Rule, field: Str) -> List<Fault> { @inner.faults(rule, field) }
  spec fn meets(self, rule: Rule) -> Bool { @inner.meets(rule) }

  spec fn has_fault(self, rule: Rule, field: [u8], fault: Fault) -> Bool {
    @inner.has_fault(rule, field, fault)
  }

  has_usable_rules = forms.check_default(OwnWork {}, "work")
  fn find_flaw(self, rule: Rule, field: Str) -> Flaw? { @inner.find_flaw(rule, field) }

  fn find_field(kind: RuleKind, field: Str, edit seen: List<Text>) -> Text? {
    WorkForm.find_field(kind, field, edit seen)
  }
}

data Leftovers { has_fire_watch: Bool = false, h2s: Int? = none }

Leftovers is Form {
  has_fire_watch as required.for_starting_work(), h2s as required.for_extending()
}

// This one hides its rules from the build, which would refuse them on a closure form.
data OwnClosure { inner: Leftovers = Leftovers {} }

OwnClosure is Form {
  fn faults(self, rule: Rule, field: Str) -> List<Fault> { @inner.faults(rule, field) }
  spec fn meets(self, rule: Rule) -> Bool { @inner.meets(rule) }

  spec fn has_fault(self, rule: Rule, field: [u8], fault: Fault) -> Bool {
    @inner.has_fault(rule, field, fault)
  }

  has_usable_rules = true
  fn find_flaw(self, _rule: Rule, _field: Str) -> Flaw? { none }
  fn find_field(_kind: RuleKind, _field: Str, edit _seen: List<Text>) -> Text? { none }
}

data Tank {}

Tank is StageForms {
  Issued = standard.IssueForm
  Isolated = OwnIsolation
  Active = OwnWork
  Suspended = timed.SuspensionForm
  Closed = OwnClosure
  time_limits = TimeLimits { longest_shift: 720, life: 10080 }
}

fn isolation(tested_at: Int) -> StageForm<Tank> {
  point = IsolationPoint { tag: "MCC-4", energy: :electrical, lock: "L17", is_proved_dead: true }
  gas_test = GasTest { oxygen: 209, flammable: 0, tested_by: "Bo", tested_at }
  :isolated(OwnIsolation { inner: IsolationForm { points: [point], gas_test, supervisor: "Ana" } })
}

fn isolated_permit() -> Permit<Tank> {
  var permit = Permit<Tank>.issue()
  permit.attempt(:isolate, :issued(issue_form), at: 1000)
  permit
}

test "an age inside a form that does its own checking only keeps work from starting" {
  var permit = isolated_permit()
  expect outcome(edit permit, :activate, isolation(1029), 1060, 1540)
    == "isolated.gas_test.tested_at is more than 30 minutes old"
  expect outcome(edit permit, :suspend, isolation(1029), 1060) == "suspended"
}

test "a rule for extending inside one only keeps a shift from being extended" {
  var permit = isolated_permit()
  expect outcome(edit permit, :activate, isolation(1050), 1060, 1540) == "active"

  leak: StageForm<Tank> = :active(OwnWork { inner: WorkForm { oxygen: 120, supervisor: "Ana" } })
  expect outcome(edit permit, :extend, leak, 1530, 1600)
    == "active.oxygen is 120, but must be at least 195"
  expect outcome(edit permit, :suspend, leak, 1530) == "suspended"
}

test "a closure form's hidden rule for starting work applies, and one for extending doesn't" {
  var permit = isolated_permit()
  expect outcome(edit permit, :close(OwnClosure {}), isolation(1050), 1060)
    == "closed.has_fire_watch is missing"

  watched = OwnClosure { inner: Leftovers { has_fire_watch: true } }
  expect outcome(edit permit, :close(watched), isolation(1050), 1060) == "closed"
}
