// The rules about when a timed permit's steps may happen, and how long its shifts may be.
//
// A time is a whole number of minutes on the site's own clock, and comes from the caller.

pub module

must be proved
must only panic explicitly

import ./forms { Purpose, has_no_repeats }

// What a site declares to make its permits timed. Both are in minutes.
pub data TimeLimits { longest_shift: Int, life: Int }

// Work may go on from `start` up to, but not including, `end`.
pub data Shift { start: Int, end: Int }

// What the rules need to know of the steps on record, so that no request has to search them.
pub data Timeline {
  // The first step's time, which the permit's life is counted from.
  first: Int? = none,
  // The greatest time of any step. That needn't be the last step's, as a suspension can have any.
  latest: Int? = none,
  // What `latest` was just after the latest suspension, so backdating one can't let old readings
  // in.
  suspended_at: Int? = none,
  // The latest shift, for as long as the permit stays active, even if that's past its end.
  shift: Shift? = none,
}

// `until` is the shift's end, for a step that starts work or extends a shift.
internal fn Timeline.after_step(
  self,
  purpose: Purpose,
  at: Int,
  until: Int?,
  is_suspension: Bool,
) -> Timeline {
  latest = max(@latest else at, at)
  Timeline {
    first: @first else at,
    latest,
    suspended_at: if is_suspension { latest } else { @suspended_at },
    shift: @shift_after(purpose, at, until),
  }
}

fn Timeline.shift_after(self, purpose: Purpose, at: Int, until: Int?) -> Shift? {
  match purpose {
    :start_work => Shift { start: at, end: try until }
    :extend => Shift { start: try @shift?.start, end: try until }
    :stop | :other => none
  }
}

// `too_long` holds the site's longest shift.
pub type TimeFault =
  | no_time
  | out_of_order
  | no_end
  | too_short
  | too_long(Int)
  | past_life
  | shift_over
  | not_later

TimeFault is Shown {
  fn text(self) -> Text {
    match self {
      :no_time => "the time is missing"
      :out_of_order => "the time is earlier than a step on record"
      :no_end => "the shift's end is missing"
      :too_short => "the shift must end after it starts"
      :too_long(longest) => "the shift is longer than {longest} minutes"
      :past_life => "the shift ends after the permit runs out"
      :shift_over => "the shift is already over"
      :not_later => "the new end isn't later than the present one"
    }
  }
}

// Lists what's wrong with the time and shift of a request that follows these steps.
internal fn Timeline.faults(
  self,
  limits: TimeLimits,
  purpose: Purpose,
  at: Int?,
  until: Int?,
) -> List<TimeFault> {
  claim result.is_empty() == @allows(limits, purpose, at, until)
  claim every fault: TimeFault {
    result.has(fault) == @has_fault(limits, purpose, at, until, fault)
  }

  claim has_no_repeats(result)

  var found = List<TimeFault>()
  if at is none { found.push(:no_time) }
  if purpose is not :stop and at is some(now) and @latest is some(latest) and now < latest {
    found.push(:out_of_order)
  }

  if purpose is :start_work | :extend and until is none { found.push(:no_end) }

  // Each purpose has its own rules for the shift. With no shift to extend, it's the transition
  // that's refused.
  match purpose {
    :start_work => if until is some(end) { @add_start_faults(limits, at, end, edit found) }
    :extend => if @shift is some(shift) {
      @add_extension_faults(limits, shift, at, until, edit found)
    }
    :stop | :other => {}
  }

  found
}

fn Timeline.add_start_faults(
  self,
  limits: TimeLimits,
  at: Int?,
  end: Int,
  edit found: List<TimeFault>,
) {
  if at is some(start) and end <= start { found.push(:too_short) }
  @add_limit_faults(limits, at, end, edit found)
}

fn Timeline.add_extension_faults(
  self,
  limits: TimeLimits,
  shift: Shift,
  at: Int?,
  until: Int?,
  edit found: List<TimeFault>,
) {
  if at is some(now) and now >= shift.end { found.push(:shift_over) }
  if until is some(end) {
    if end <= shift.end { found.push(:not_later) }

    // An extended shift is held to the limits as a whole, so it's measured from its own start.
    @add_limit_faults(limits, shift.start, end, edit found)
  }
}

fn Timeline.add_limit_faults(
  self,
  limits: TimeLimits,
  start: Int?,
  end: Int,
  edit found: List<TimeFault>,
) {
  // Two times can be further apart than an Int holds.
  if start is some(minute) and i128(end) - minute > limits.longest_shift {
    found.push(:too_long(limits.longest_shift))
  }

  if @first is some(first) and i128(end) - first > limits.life { found.push(:past_life) }
}

// The claims are written in terms of these definitions, which are never compiled.

pub spec fn Timeline.allows(
  self,
  limits: TimeLimits,
  purpose: Purpose,
  at: Int?,
  until: Int?,
) -> Bool {
  now = at else return false
  is_in_order = now >= (@latest else now)
  match purpose {
    :stop => true
    :other => is_in_order
    :start_work =>
      is_in_order and until is some(end) and now < end and @is_within_limits(limits, now, end)
    // With no shift to extend, it's the transition that's refused.
    :extend => is_in_order
      and until is some(end)
      and if @shift is some(shift) {
        now < shift.end < end and @is_within_limits(limits, shift.start, end)
      }
  }
}

pub spec fn Timeline.is_within_limits(self, limits: TimeLimits, start: Int, end: Int) -> Bool {
  end <= start + limits.longest_shift and if @first is some(first) { end <= first + limits.life }
}

pub spec fn Timeline.has_fault(
  self,
  limits: TimeLimits,
  purpose: Purpose,
  at: Int?,
  until: Int?,
  fault: TimeFault,
) -> Bool {
  starts_work = purpose is :start_work
  extended: Shift? = if purpose is :extend { @shift } else { none }
  shift_start = if starts_work { at } else { extended?.start }
  match fault {
    :no_time => at is none
    :out_of_order => purpose is not :stop and at is some(now) and now < (@latest else now)
    :no_end => purpose is :start_work | :extend and until is none
    :too_short => starts_work and at is some(start) and until is some(end) and end <= start
    :too_long(longest) => longest == limits.longest_shift
      and shift_start is some(start)
      and until is some(end)
      and end > start + longest
    :past_life => (starts_work or extended is not none)
      and @first is some(first)
      and until is some(end)
      and end > first + limits.life
    :shift_over => extended is some(shift) and at is some(now) and now >= shift.end
    :not_later => extended is some(shift) and until is some(end) and end <= shift.end
  }
}
