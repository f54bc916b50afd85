// The rules about when a timed permit's steps may happen, and how long its shifts may be.
//
// A time is a whole number of minutes on the site's own clock, and comes from the caller.

pub module

must be proved
must only panic explicitly

import ./forms { has_no_repeats }

// What a site declares to make its permits timed. Both are in minutes.
pub data TimeLimits { longest_shift: Int, life: Int }

// Work may go on from `start` up to, but not including, `end`.
pub data Shift { start: Int, end: Int }

// What the rules need to know of the steps on record, so that no request has to search them.
pub data Timeline {
  // The first step's time, which the permit's life is counted from.
  first: Int? = none,
  // The greatest time of any step. That needn't be the last step's, as a suspension can have any.
  latest: Int? = none,
  // What `latest` was just after the latest suspension, so backdating one can't let old readings
  // in.
  suspended_at: Int? = none,
  // The latest shift, for as long as the permit stays active, even if that's past its end.
  shift: Shift? = none,
}

// Only a step that leaves the permit active has an `until`.
internal fn Timeline.after_step(self, at: Int, until: Int?, is_suspension: Bool) -> Timeline {
  latest = max(@latest else at, at)
  Timeline {
    first: @first else at,
    latest,
    suspended_at: if is_suspension { latest } else { @suspended_at },
    shift: if until is some(end) { Shift { start: at, end } } else { none },
  }
}

// What a request is for, as far as these rules go. To stop is to suspend or close.
pub type Purpose = start_work | stop | other

// `too_long` holds the site's longest shift.
pub type TimeFault = no_time | out_of_order | no_end | too_short | too_long(Int) | past_life

TimeFault is Shown {
  fn text(self) -> Text {
    match self {
      :no_time => "the time is missing"
      :out_of_order => "the time is earlier than a step on record"
      :no_end => "the shift's end is missing"
      :too_short => "the shift must end after it starts"
      :too_long(longest) => "the shift is longer than {longest} minutes"
      :past_life => "the shift ends after the permit runs out"
    }
  }
}

// Lists what's wrong with the time and shift of a request that follows these steps.
internal fn Timeline.faults(
  self,
  limits: TimeLimits,
  purpose: Purpose,
  at: Int?,
  until: Int?,
) -> List<TimeFault> {
  claim result.is_empty() == @allows(limits, purpose, at, until)
  claim every fault: TimeFault {
    result.has(fault) == @has_fault(limits, purpose, at, until, fault)
  }

  claim has_no_repeats(result)

  var found = List<TimeFault>()
  if at is none { found.push(:no_time) }
  if purpose is not :stop and at is some(now) and @latest is some(latest) and now < latest {
    found.push(:out_of_order)
  }

  if purpose is not :start_work { return found }

  end = until else {
    found.push(:no_end)
    return found
  }

  // Two times can be further apart than an Int holds.
  if at is some(start) {
    if end <= start { found.push(:too_short) }
    if i128(end) - start > limits.longest_shift { found.push(:too_long(limits.longest_shift)) }
  }

  if @first is some(first) and i128(end) - first > limits.life { found.push(:past_life) }
  found
}

// The claims are written in terms of these definitions, which are never compiled.

pub spec fn Timeline.allows(
  self,
  limits: TimeLimits,
  purpose: Purpose,
  at: Int?,
  until: Int?,
) -> Bool {
  now = at else return false
  is_in_order = now >= (@latest else now)
  match purpose {
    :stop => true
    :other => is_in_order
    :start_work => is_in_order
      and until is some(end)
      and now < end <= now + limits.longest_shift
      and if @first is some(first) { end <= first + limits.life }
  }
}

pub spec fn Timeline.has_fault(
  self,
  limits: TimeLimits,
  purpose: Purpose,
  at: Int?,
  until: Int?,
  fault: TimeFault,
) -> Bool {
  starts_work = purpose is :start_work
  match fault {
    :no_time => at is none
    :out_of_order => purpose is not :stop and at is some(now) and now < (@latest else now)
    :no_end => starts_work and until is none
    :too_short => starts_work and at is some(start) and until is some(end) and end <= start
    :too_long(longest) => starts_work
      and longest == limits.longest_shift
      and at is some(start)
      and until is some(end)
      and end > start + longest
    :past_life =>
      starts_work and @first is some(first) and until is some(end) and end > first + limits.life
  }
}
