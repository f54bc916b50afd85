// The standard forms for a timed site. They're those of standard.stet, but each gas test also says
// when it was taken.

pub module

must be proved

import ./forms { Form, required }
import ./permit { StageForms }
import ./standard { ClosureForm, IsolationPoint, IssueForm, WorkForm }
import ./timing { TimeLimits }

// Selects these forms, as in `Permit<TimedStandard>`.
pub data TimedStandard {}

TimedStandard is StageForms {
  Issued = IssueForm
  Isolated = IsolationForm
  Active = WorkForm
  Suspended = SuspensionForm
  Closed = ClosureForm
  time_limits = TimeLimits { longest_shift: 720, life: 10080 }
}

pub data GasTest {
  oxygen: Int? = none,
  flammable: Int? = none,
  tested_by: Text = "",
  tested_at: Int? = none,
}

GasTest is Form {
  oxygen as standard.oxygen_rule
  flammable as standard.flammable_rule
  tested_by as required
  tested_at as required.no_older_than(30)
}

pub data IsolationForm {
  points: List<IsolationPoint> = [],
  gas_test: GasTest = GasTest {},
  supervisor: Text = "",
}

IsolationForm is Form {
  points as required.for_starting_work()
  gas_test as required.for_starting_work()
  supervisor as required
}

pub data SuspensionForm { reason: Text = "", gas_test: GasTest = GasTest {}, supervisor: Text = "" }

SuspensionForm is Form {
  reason as required, gas_test as required.for_starting_work(), supervisor as required
}
