// The rules about when a timed permit's steps may happen.
//
// A time is a whole number of minutes on the site's own clock, and comes from the caller.

pub module

must be proved
must only panic explicitly

import ./forms { has_no_repeats }

// What a site declares to make its permits timed. Both are in minutes.
pub data TimeLimits { longest_shift: Int, life: Int }

// What the rules need to know of the steps on record, so that no request has to search them.
pub data Timeline {
  // The greatest time of any step. That needn't be the last step's, as a suspension can have any.
  latest: Int? = none,
}

internal fn Timeline.after_step(self, at: Int) -> Timeline {
  Timeline { latest: max(@latest else at, at) }
}

// What a request is for, as far as these rules go. To stop is to suspend or close.
pub type Purpose = stop | other

pub type TimeFault = no_time | out_of_order

TimeFault is Shown {
  fn text(self) -> Text {
    match self {
      :no_time => "the time is missing"
      :out_of_order => "the time is earlier than a step on record"
    }
  }
}

// Lists what's wrong with the time of a request that follows these steps.
internal fn Timeline.faults(self, purpose: Purpose, at: Int?) -> List<TimeFault> {
  claim result.is_empty() == @allows(purpose, at)
  claim every fault: TimeFault { result.has(fault) == @has_fault(purpose, at, fault) }
  claim has_no_repeats(result)

  var found = List<TimeFault>()
  if at is none { found.push(:no_time) }
  if purpose is not :stop and at is some(now) and @latest is some(latest) and now < latest {
    found.push(:out_of_order)
  }

  found
}

// The claims are written in terms of these definitions, which are never compiled.

pub spec fn Timeline.allows(self, purpose: Purpose, at: Int?) -> Bool {
  now = at else return false
  purpose is :stop or now >= (@latest else now)
}

pub spec fn Timeline.has_fault(self, purpose: Purpose, at: Int?, fault: TimeFault) -> Bool {
  match fault {
    :no_time => at is none
    :out_of_order => purpose is not :stop and at is some(now) and now < (@latest else now)
  }
}
