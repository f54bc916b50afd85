// A set of forms to start from. A site whose fields or limits differ declares its own in the same
// way.
//
// Gas readings are in tenths of a percent, so 209 is 20.9%. Every field starts out blank.

pub module

must be proved

import ./forms { Form, Rule, optional, required }
import ./permit { StageForms }

// Selects these forms, as in `Permit<Standard>`.
pub data Standard {}

Standard is StageForms {
  Issued = IssueForm
  Isolated = IsolationForm
  Active = WorkForm
  Suspended = SuspensionForm
  Closed = ClosureForm
}

// `oxygen` is a share of the air, and `flammable` is a share of the lower explosive limit.
pub data GasTest { oxygen: Int? = none, flammable: Int? = none, tested_by: Text = "" }

// WorkForm and the gas test in timed.stet have these limits too.
internal const oxygen_rule: Rule = required.between(195, 235)
internal const flammable_rule: Rule = required.between(0, 50)

GasTest is Form {
  oxygen as oxygen_rule
  flammable as flammable_rule
  tested_by as required
}

pub type Energy = electrical | mechanical | hydraulic | pneumatic | chemical | thermal

pub data IsolationPoint {
  tag: Text = "",
  energy: Energy? = none,
  lock: Text = "",
  is_proved_dead: Bool = false,
}

IsolationPoint is Form {
  tag as required, energy as required, lock as required, is_proved_dead as required
}

pub data IssueForm { work: Text = "", location: Text = "", supervisor: Text = "" }

IssueForm is Form {
  work as required, location as required, supervisor as required
}

pub data IsolationForm {
  points: List<IsolationPoint> = [],
  gas_test: GasTest = GasTest {},
  supervisor: Text = "",
}

IsolationForm is Form {
  points as required.for_starting_work()
  gas_test as required.for_starting_work()
  supervisor as required
}

// This form has to be accepted before work can be suspended. So its readings are only checked for
// extending a shift, or a gas leak would keep the permit active.
pub data WorkForm {
  oxygen: Int? = none,
  flammable: Int? = none,
  remarks: Text = "",
  supervisor: Text = "",
}

WorkForm is Form {
  oxygen as Rule { ..oxygen_rule, is_required: false }.for_extending()
  flammable as Rule { ..flammable_rule, is_required: false }.for_extending()
  remarks as optional
  supervisor as required
}

pub data SuspensionForm { reason: Text = "", gas_test: GasTest = GasTest {}, supervisor: Text = "" }

SuspensionForm is Form {
  reason as required, gas_test as required.for_starting_work(), supervisor as required
}

pub data ClosureForm { is_area_safe: Bool = false, supervisor: Text = "" }

ClosureForm is Form { is_area_safe as required, supervisor as required }
