// The proofs about timed permits. They go by the steps on record and not by the permit's timeline,
// and their limits are written out, so they'd catch a mistake that the code shared with its claims.

part of proved

// Nobody works outside a proper shift, or on a gas test that was stale when the shift began.
// However often it was extended, the whole shift is one that could have been asked for at its
// start.
pub proof fn timed_work_is_safe(permit: Permit<TimedStandard>, minute: Int) {
  spec began = last_move(permit.history, permit.history.size)
  claim if permit.may_work_at(minute) {
    permit.stage is :active
      and permit.history.get(began) is some(step)
      and step.at is some(start)
      and permit.history.last()?.until is some(end)
      and start <= minute < end
      and is_safe_start(permit.history, began, step.form, start, end)
  }

  timeline_sums_up(permit.history, began)
  timeline_sums_up(permit.history, permit.history.size - 1)
}

// Work starts or resumes just when it's safe to, and may then go on for the whole shift.
pub fn timed_work_starts_if_safe(
  edit permit: Permit<TimedStandard>,
  transition: Transition<TimedStandard>,
  form: StageForm<TimedStandard>,
  start: Int,
  end: Int,
) {
  spec is_start = match (transition, form) {
    (:activate, :isolated(_)) => old permit.stage is :isolated
    (:resume, :suspended(_)) => old permit.suspended_from is some(:active)
    else => false
  }

  claim if is_start {
    succeeds == is_safe_start(old permit.history, old permit.history.size, form, start, end)
  }

  claim if is_start and succeeds {
    permit.shift_end() == end
      and every minute: Int { permit.may_work_at(minute) == (start <= minute < end) }
  }

  proof timeline_sums_up(permit.history, permit.history.size)
  permit.attempt(transition, form, start, end)
}

// An extension never shortens a shift, moves its start, or brings back one that's over.
pub fn extending_only_adds_to_the_end(
  edit permit: Permit<TimedStandard>,
  form: StageForm<TimedStandard>,
  at: Int?,
  until: Int?,
) {
  claim if succeeds { at is some(now) and (old permit).may_work_at(now) }
  claim if succeeds {
    (old permit).shift_end() is some(old_end)
      and until is some(end)
      and end > old_end
      and permit.shift_end() == end
      and every minute: Int {
        permit.may_work_at(minute) == ((old permit).may_work_at(minute) or old_end <= minute < end)
      }
  }

  // The shift began at a step on record, so a request that's in order isn't before its start.
  prove if permit.timeline.shift is some(shift) {
    permit.timeline.latest is some(latest) and shift.start <= latest
  } by {
    timeline_sums_up(permit.history, permit.history.size)
    prove permit.timeline.latest is some(latest)
      and is_not_before(permit.history, permit.history.size, latest)
  }

  permit.attempt(:extend, form, at, until)
}

// No permit has a step on record that let work go on in air that its active form showed to be bad.
pub proof fn work_never_goes_on_in_bad_air(permit: Permit<TimedStandard>) {
  claim every index, step in permit.history {
    if step.form is :active(work) and stage_after(permit.history, index + 1) is :active {
      shows_no_bad_air(work)
    }
  }
}

// A shift that's still going can be extended up to the site's limits. That takes a supervisor's
// name and no bad reading, but doesn't take a gas test.
pub fn shift_extends_within_limits(
  edit permit: Permit<TimedStandard>,
  form: standard.WorkForm,
  at: Int,
  end: Int,
) {
  spec steps = old permit.history
  claim succeeds
    == (old permit.stage is :active
      and not is_blank_text(form.supervisor)
      and shows_no_bad_air(form)
      and is_not_before(steps, steps.size, at)
      and steps.last()?.until is some(old_end)
      and at < old_end < end
      and steps.get(last_move(steps, steps.size))?.at is some(start)
      and end <= start + 720
      and steps.get(0)?.at is some(first)
      and end <= first + 10080)

  proof timeline_sums_up(permit.history, permit.history.size)
  permit.attempt(:extend, :active(form), at, end)
}

// Whether a shift may follow the first `count` steps of a history, on this form.
spec fn is_safe_start(
  history: [Step<TimedStandard>],
  count: Int,
  form: StageForm<TimedStandard>,
  start: Int,
  end: Int,
) -> Bool {
  gas_test = match form {
    :isolated(isolation) => isolation.gas_test
    :suspended(suspension) => suspension.gas_test
    :issued(_) | :active(_) => return false
  }

  is_filled_in_and_safe(without_time(form))
    and start < end <= start + 720
    and history.get(0)?.at is some(first)
    and end <= first + 10080
    and gas_test.tested_at is some(tested_at)
    and start - 30 <= tested_at <= start
    and is_not_before(history, count, start)
    and is_after_suspensions(history, count, tested_at)
}

spec fn is_not_before<Site: StageForms>(history: [Step<Site>], count: Int, minute: Int) -> Bool {
  every index, step in history {
    if index < count and step.at is some(at) { at <= minute }
  }
}

// Whether it's later than every suspension among the first `count` steps, and all that came before.
spec fn is_after_suspensions<Site: StageForms>(
  history: [Step<Site>],
  count: Int,
  minute: Int,
) -> Bool {
  every index, step in history {
    if index < count and step.transition is :suspend {
      is_not_before(history, index + 1, minute - 1)
    }
  }
}

// Holding a time against the timeline is the same as holding it against each step.
proof fn timeline_sums_up<Site: StageForms>(history: [Step<Site>], count: Int) {
  require count <= history.size, every step in history { step.at is not none }

  spec timeline = timeline_after(history, count)
  claim timeline.first == if count > 0 { history[0].at } else { none }
  claim every minute: Int {
    is_not_before(history, count, minute) == (minute >= (timeline.latest else minute))
  }

  claim every minute: Int {
    is_after_suspensions(history, count, minute)
      == (if timeline.suspended_at is some(at) { minute > at })
  }

  if count > 0 { timeline_sums_up(history, count - 1) }
}

// The standard form that has the same answers.
spec fn without_time(form: StageForm<TimedStandard>) -> StageForm<Standard> {
  match form {
    :issued(issue) => :issued(issue)
    :isolated(timed.IsolationForm { points, gas_test, supervisor }) =>
      :isolated(standard.IsolationForm { points, gas_test: readings_of(gas_test), supervisor })
    :active(work) => :active(work)
    :suspended(timed.SuspensionForm { reason, gas_test, supervisor }) =>
      :suspended(standard.SuspensionForm { reason, gas_test: readings_of(gas_test), supervisor })
  }
}

spec fn readings_of(test: timed.GasTest) -> standard.GasTest {
  standard.GasTest { oxygen: test.oxygen, flammable: test.flammable, tested_by: test.tested_by }
}

// A timed permit doesn't work on live plant either.
pub proof fn timed_work_is_isolated(permit: Permit<TimedStandard>) {
  claim if permit.stage is :active {
    any step in permit.history {
      step.form is :isolated(_) and is_filled_in_and_safe(without_time(step.form))
    }
  }
}

// Neither the time nor a reading keeps a timed permit from being suspended or closed.
pub fn timed_permit_can_always_stop(
  edit permit: Permit<TimedStandard>,
  transition: Transition<TimedStandard>,
  form: StageForm<TimedStandard>,
  at: Int,
  until: Int?,
) {
  spec is_stop = match transition {
    :suspend => old permit.stage is not :suspended
    :close(closure) => closure.is_area_safe and not is_blank_text(closure.supervisor)
    :isolate | :activate | :resume | :extend => false
  }

  claim if is_stop and form.stage() == old permit.stage {
    succeeds == is_signed_off(without_time(form))
  }

  claim if succeeds {
    permit.history.last() is some(step) and step.form == form and step.at == at
  }

  permit.attempt(transition, form, at, until)
}

pub proof fn timed_history_reads_back(permit: Permit<TimedStandard>) {
  claim json.try_decode<List<Step<TimedStandard>>>(json.encode(permit.history)) == permit.history
}

// It reads no clock, so it can't matter how much later this is done.
pub fn replay_timed(permit: Permit<TimedStandard>) -> Permit<TimedStandard> uses nothing {
  claim succeeds and result == permit

  var restored = Permit<TimedStandard>.issue()
  for index, step in permit.history {
    invariant restored.history == permit.history[..index]

    proof later_steps_change_nothing(permit.history, index, index)
    prove restored.timeline == timeline_after(permit.history, index)
    prove restored.stage == stage_after(permit.history, index)
    restored.attempt(step.transition, step.form, step.at, step.until)
  }

  restored
}

proof fn later_steps_change_nothing<Site: StageForms>(
  history: [Step<Site>],
  kept: Int,
  count: Int,
) {
  require count <= kept, 0 <= kept <= history.size
  claim timeline_after(history[..kept], count) == timeline_after(history, count)
  claim stage_after(history[..kept], count) == stage_after(history, count)

  if count > 0 {
    later_steps_change_nothing(history, kept, count - 1)
    later_steps_change_nothing(history, kept, count - 2)
  }
}

// A site with other limits, and with ages that are required, optional and for starting work.
pub data Readings { read_at: Int, reread_at: Int?, sampled_at: List<Int> }

Readings is Form {
  read_at as required.no_older_than(10).at_least(0)
  reread_at as optional.no_older_than(0)
  sampled_at as required.no_older_than(5).for_starting_work()
}

pub data Stamp { signed_at: Int? }
Stamp is Form { signed_at as required.no_older_than(1) }

spec fn is_fresh(reading: Int, max_age: Int, request: Request) -> Bool {
  (if request.now is some(now) { 0 <= now - reading <= max_age })
    and not (request.suspended_at is some(suspended_at) and reading <= suspended_at)
}

spec fn is_read(form: Readings, request: Request) -> Bool {
  form.read_at >= 0
    and is_fresh(form.read_at, 10, request)
    and if form.reread_at is some(reread_at) { is_fresh(reread_at, 0, request) }
}

spec fn is_sampled(form: Readings, request: Request) -> Bool {
  form.sampled_at.size >= 1 and every at in form.sampled_at { is_fresh(at, 5, request) }
}

pub proof fn ages_are_checked(form: Readings, request: Request, starts_work: Bool) {
  claim find_faults_for(form, "form", request).is_empty()
    == (is_read(form, request) and if request.purpose is :start_work { is_sampled(form, request) })

  // On its own, a form has no times to hold its ages against.
  spec no_times = Request { purpose: :other }
  claim find_faults(form, "form", starts_work).is_empty()
    == (is_read(form, no_times) and if starts_work { is_sampled(form, no_times) })
}

pub data Round { stamp: Stamp, probe: Probe?, sampled_at: List<Int> }

Round is Form {
  probe as required.for_extending(), sampled_at as optional.no_older_than(5).for_extending()
}

pub data Sampling {}

Sampling is StageForms {
  Issued = Probe
  Isolated = Readings
  Active = Round
  Suspended = Readings
  Closed = Stamp
  time_limits = TimeLimits { longest_shift: 60, life: 90 }
}

// Calling `attempt` has all of the lifecycle's claims proved for that site too.
pub fn sampling_gates_a_permit(
  edit permit: Permit<Sampling>,
  transition: Transition<Sampling>,
  form: StageForm<Sampling>,
  at: Int?,
  until: Int?,
) {
  claim succeeds == (old permit).may_take(transition, form, at, until)

  permit.attempt(transition, form, at, until)
}

// Whether a permit can be suspended or closed depends on nothing that's on record, such as the time
// of an earlier suspension, and on no field that's for starting work or extending.
pub fn sampled_permit_can_always_stop(
  edit permit: Permit<Sampling>,
  transition: Transition<Sampling>,
  form: StageForm<Sampling>,
  at: Int,
) {
  spec request = Request { purpose: :stop, now: at }
  spec is_stop = match transition {
    :suspend => old permit.stage is not :suspended
    :close(closure) => is_signed(closure, request)
    :isolate | :activate | :resume | :extend => false
  }

  claim if is_stop and form.stage() == old permit.stage {
    succeeds == match form {
      :issued(probe) => is_good(probe)
      :isolated(readings) | :suspended(readings) => is_read(readings, request)
      :active(round) => is_signed(round.stamp, request)
    }
  }

  permit.attempt(transition, form, at)
}

// The fields that are for extending do guard that, and their times have to follow any suspension.
pub fn sampled_shift_extends_on_fresh_readings(
  edit permit: Permit<Sampling>,
  round: Round,
  at: Int,
  until: Int,
) {
  spec request = Request {
    purpose: :extend,
    now: at,
    suspended_at: old permit.timeline.suspended_at,
  }

  claim if succeeds {
    is_signed(round.stamp, request)
      and round.probe is some(probe)
      and is_good(probe)
      and every sampled_at in round.sampled_at { is_fresh(sampled_at, 5, request) }
  }

  permit.attempt(:extend, :active(round), at, until)
}

spec fn is_signed(stamp: Stamp, request: Request) -> Bool {
  stamp.signed_at is some(signed_at) and is_fresh(signed_at, 1, request)
}

pub proof fn sampled_work_is_safe(permit: Permit<Sampling>, minute: Int) {
  spec began = last_move(permit.history, permit.history.size)
  claim if permit.may_work_at(minute) {
    permit.history.get(began) is some(step)
      and step.at is some(start)
      and permit.history.last()?.until is some(end)
      and start <= minute < end <= start + 60
      and permit.history[0].at is some(first)
      and end <= first + 90
      and step.form is :isolated(readings) | :suspended(readings)
      and every at in readings.sampled_at {
        start - 5 <= at <= start and is_after_suspensions(permit.history, began, at)
      }
  }

  timeline_sums_up(permit.history, began)
  timeline_sums_up(permit.history, permit.history.size - 1)
}
