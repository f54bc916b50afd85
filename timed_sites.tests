// The sites that timing.tests tries its rules on.

import ./forms { Form, optional, required }
import ./permit { StageForms }
import ./timed
import ./timing { TimeLimits }

// This site has the same form at every stage, which can be left blank.
pub data Sheet { read_at: Int? = none }
Sheet is Form { read_at as optional.no_older_than(5) }

pub data Yard {}

Yard is StageForms {
  Issued = Sheet
  Isolated = Sheet
  Active = Sheet
  Suspended = Sheet
  Closed = Sheet
  time_limits = TimeLimits { longest_shift: 60, life: 90 }
}

// This site's isolated form has a list of ages, for starting work.
pub data Samples { sampled_at: List<Int> = [] }
Samples is Form { sampled_at as required.no_older_than(5).for_starting_work() }

pub data Lab {}

Lab is StageForms {
  Issued = Sheet
  Isolated = Samples
  Active = Sheet
  Suspended = Sheet
  Closed = Sheet
  time_limits = TimeLimits { longest_shift: 60, life: 90 }
}

// This site's active form has a rule for extending.
pub data Round { supervisor: Text = "", h2s: Int? = none }
Round is Form { h2s as required.at_most(10).for_extending() }

pub data Sewer {}

Sewer is StageForms {
  Issued = Sheet
  Isolated = Sheet
  Active = Round
  Suspended = Sheet
  Closed = Sheet
  time_limits = TimeLimits { longest_shift: 720, life: 10080 }
}

// This site's closure form has an age, and so does the gas test that resumes its work.
pub data Signing { signed_at: Int? = none }
Signing is Form { signed_at as required.no_older_than(10) }

pub data Depot {}

Depot is StageForms {
  Issued = Sheet
  Isolated = Sheet
  Active = Sheet
  Suspended = timed.SuspensionForm
  Closed = Signing
  time_limits = TimeLimits { longest_shift: 720, life: 10080 }
}

// This site's shifts are long enough to be extended very many times.
pub data Vigil {}

Vigil is StageForms {
  Issued = Sheet
  Isolated = Sheet
  Active = Sheet
  Suspended = Sheet
  Closed = Sheet
  time_limits = TimeLimits { longest_shift: 1_000_000, life: 1_000_000 }
}

// This site's active form has an age that's only for extending.
pub data Recheck { checked_at: Int? = none }
Recheck is Form { checked_at as required.no_older_than(30).for_extending() }

pub data Tunnel {}

Tunnel is StageForms {
  Issued = Sheet
  Isolated = Sheet
  Active = Recheck
  Suspended = timed.SuspensionForm
  Closed = Sheet
  time_limits = TimeLimits { longest_shift: 720, life: 10080 }
}

// This site's issue form has an optional time that defaults to a number.
pub data Gate { entry: Int = 0 }
Gate is Form { entry as optional.no_older_than(30) }

pub data Quarry {}

Quarry is StageForms {
  Issued = Gate
  Isolated = Sheet
  Active = Sheet
  Suspended = Sheet
  Closed = Sheet
  time_limits = TimeLimits { longest_shift: 720, life: 10080 }
}
