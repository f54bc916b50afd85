import json
import ./helpers { Action, form_for, outcome, restore, transition_for }
import ./permit { Permit, Stage, StageForm, Step, Transition }
import ./timed
import ./timed_sites {
  Depot, Gate, Lab, Quarry, Recheck, Round, Samples, Sewer, Sheet, Signing, Tunnel, Vigil, Yard,
}

// The outcome of a request that hands in a blank form for the permit's stage.
fn ask(
  edit permit: Permit<Yard>,
  transition: Transition<Yard>,
  at: Int?,
  until: Int? = none,
) -> Text {
  form: StageForm<Yard> = form_for(permit.stage, Sheet {})
  outcome(edit permit, transition, form, at, until)
}

test "every request to a timed permit has to give its time" {
  var permit = Permit<Yard>.issue()
  transition: Transition<Yard> = each(:isolate, :suspend, :close(Sheet {}))
  expect ask(edit permit, transition, none) == "the time is missing"
}

test "only suspending and closing can be earlier than a step on record" {
  var permit = Permit<Yard>.issue()
  expect ask(edit permit, :isolate, 10) == "isolated"
  expect ask(edit permit, :suspend, -5) == "suspended"
  expect ask(edit permit, :resume, 9) == "the time is earlier than a step on record"
  expect ask(edit permit, :resume, 10) == "isolated"
  expect ask(edit permit, :close(Sheet {}), 0) == "closed"
  expect permit.history.map(step => step.at) == [10, -5, 10, 0]
  expect ask(edit permit, :isolate, none) == "the permit is closed"
}

fn isolated_at(at: Int) -> Permit<Yard> {
  var permit = Permit<Yard>.issue()
  permit.attempt(:isolate, :issued(Sheet {}), at)
  permit
}

const too_long = "the shift is longer than 60 minutes"
const past_life = "the shift ends after the permit runs out"

test "a shift has to be within the site's limits, whether work is starting or resuming" {
  (at, until, expected): (Int?, Int?, Text) = each(
    (10, 11, "active"),
    (10, 70, "active"),
    (40, 100, "active"),
    (10, none, "the shift's end is missing"),
    (10, 10, "the shift must end after it starts"),
    (10, 71, too_long),
    (41, 101, past_life),
    (9, 101, "the time is earlier than a step on record; {too_long}; {past_life}"),
    (102, 101, "the shift must end after it starts; {past_life}"),
    (none, none, "the time is missing; the shift's end is missing"),
    (none, 101, "the time is missing; {past_life}"),
  )

  var permit = isolated_at(10)
  expect ask(edit permit, :activate, at, until) == expected

  permit = isolated_at(10)
  expect ask(edit permit, :activate, 10, 11) == "active"
  expect ask(edit permit, :suspend, 10) == "suspended"
  expect ask(edit permit, :resume, at, until) == expected
}

test "a shift's end only counts, and only goes on record, if work is starting" {
  var permit = Permit<Yard>.issue()
  expect ask(edit permit, :suspend, 10, 0) == "suspended"
  expect ask(edit permit, :resume, 20, 500) == "issued"
  expect ask(edit permit, :isolate, 50, 60) == "isolated"

  // The permit's life began with the suspension.
  expect ask(edit permit, :activate, 50, 101) == past_life
  expect ask(edit permit, :activate, 50, 100) == "active"
  expect ask(edit permit, :close(Sheet {}), 500, 0) == "closed"
  expect permit.history.map(step => step.until) == [none, none, none, 100, none]
}

test "a request to activate has its shift checked even where it isn't allowed" {
  var permit = Permit<Yard>.issue()
  expect ask(edit permit, :activate, 0, 100)
    == "that transition isn't allowed while the permit is issued; {too_long}"
}

test "a shift can be too long for an Int to hold" {
  var permit = isolated_at(Int.min_value())
  expect ask(edit permit, :activate, Int.min_value(), Int.max_value()) == "{too_long}; {past_life}"

  expect ask(edit permit, :activate, Int.min_value(), Int.min_value() + 1) == "active"
  expect ask(edit permit, :extend, Int.min_value(), Int.max_value()) == "{too_long}; {past_life}"
}

fn working_minutes(permit: Permit<Yard>) -> List<Int> {
  List.filled_by(100, minute => minute).filter(minute => permit.may_work_at(minute))
}

test "work may only go on while the permit is active, and in its latest shift" {
  var permit = isolated_at(10)
  expect working_minutes(permit) == [] and permit.shift_end() is none
  expect ask(edit permit, :activate, 20, 23) == "active"
  expect working_minutes(permit) == [20, 21, 22] and permit.shift_end() == 23

  // A shift that has ended leaves the permit active, so the next one takes a suspension.
  expect ask(edit permit, :resume, 30, 32)
    == "that transition isn't allowed while the permit is active"
  expect ask(edit permit, :suspend, 30, 40) == "suspended"
  expect working_minutes(permit) == [] and permit.shift_end() is none
  expect ask(edit permit, :resume, 30, 32) == "active"
  expect working_minutes(permit) == [30, 31] and permit.shift_end() == 32

  expect ask(edit permit, :close(Sheet {}), 31, 40) == "closed"
  expect working_minutes(permit) == [] and permit.shift_end() is none
}

test "a form's ages apply to an extension, and go by its own time" {
  var permit = isolated_at(10)
  expect ask(edit permit, :activate, 10, 30) == "active"
  unmet = permit.unmet_rules(:extend, :active(Sheet { read_at: 14 }), 20, 40)
  expect unmet.map(rule => "{rule}") == ["active.read_at is more than 5 minutes old"]
  expect permit.unmet_rules(:extend, :active(Sheet { read_at: 15 }), 20, 40) == []
}

test "a shift can be extended minute by minute, but only up to the site's longest" {
  var permit = isolated_at(10)
  expect ask(edit permit, :activate, 10, 11) == "active"
  for minute in 10..69 {
    expect ask(edit permit, :extend, minute, minute + 2) == "active"
  }

  expect ask(edit permit, :extend, 69, 71) == too_long
  expect working_minutes(permit) == List.filled_by(60, minute => 10 + minute)
}

test "a site's own limits and ages are the ones that are listed" {
  var permit = Permit<Lab>.issue()
  permit.attempt(:isolate, :issued(Sheet {}), at: 0)
  stale: StageForm<Lab> = :isolated(Samples { sampled_at: [35, 34] })
  expect outcome(edit permit, :activate, stale, at: 40, until: 101)
    == "{too_long}; {past_life}; isolated.sampled_at[1] is more than 5 minutes old"

  fresh: StageForm<Lab> = :isolated(Samples { sampled_at: [35, 40] })
  expect outcome(edit permit, :activate, fresh, at: 40, until: 90) == "active"
}

test "a site's own rule for extending is listed for that request, and for no other" {
  var permit = Permit<Sewer>.issue()
  permit.attempt(:isolate, :issued(Sheet {}), at: 1000)
  permit.attempt(:activate, :isolated(Sheet {}), at: 1060, until: 1540)

  (h2s, if_extending): (Int?, Text) = each(
    (none, "active.h2s is missing"),
    (11, "active.h2s is 11, but must be at most 10"),
    (10, "active"),
  )
  transition: Transition<Sewer> =
    each(:extend, :suspend, :close(Sheet {}), :isolate, :activate, :resume)
  expected = match transition {
    :extend => if_extending
    :suspend => "suspended"
    :close(_) => "closed"
    :isolate | :activate | :resume => "that transition isn't allowed while the permit is active"
  }

  form: StageForm<Sewer> = :active(Round { supervisor: "Ana", h2s })
  expect outcome(edit permit, transition, form, at: 1530, until: 1600) == expected
  expect permit.history.size == if expected is "active" | "suspended" | "closed" { 3 } else { 2 }
}

// A permit that was isolated at 1000, and activated at 1060 until 1540.
fn suspended_at(at: Int) -> Permit<Depot> {
  var permit = Permit<Depot>.issue()
  permit.attempt(:isolate, :issued(Sheet {}), at: 1000)
  permit.attempt(:activate, :isolated(Sheet {}), at: 1060, until: 1540)
  permit.attempt(:suspend, :active(Sheet {}), at)
  permit
}

fn retest(tested_at: Int) -> timed.SuspensionForm {
  gas_test = timed.GasTest { oxygen: 209, flammable: 0, tested_by: "Bo", tested_at }
  timed.SuspensionForm { reason: "Gas alarm", gas_test, supervisor: "Ana" }
}

test "a permit whose suspension was dated far too late can be closed at the true time" {
  (signed_at, expected): (Int, Text) = each(
    (1094, "closed.signed_at is more than 10 minutes old"),
    (1106, "closed.signed_at is in the future"),
    (1105, "closed"),
  )

  var permit = suspended_at(110000)
  expect outcome(edit permit, :close(Signing { signed_at }), :suspended(retest(1100)), 1105, 1500)
    == expected
}

test "a reading from the minute of the suspension can close a permit, but can't resume work" {
  var permit = suspended_at(1100)
  expect outcome(edit permit, :resume, :suspended(retest(1100)), 1110, 1500)
    == "suspended.gas_test.tested_at isn't later than the suspension"
  expect outcome(
    edit permit,
    :close(Signing { signed_at: 1100 }),
    :suspended(retest(1100)),
    1100,
    1500,
  ) == "closed"
}

test "an age that's for extending has to follow the latest suspension, and doesn't hold one up" {
  var permit = Permit<Tunnel>.issue()
  permit.attempt(:isolate, :issued(Sheet {}), at: 1000)
  permit.attempt(:activate, :isolated(Sheet {}), at: 1060, until: 1540)
  expect outcome(edit permit, :suspend, :active(Recheck {}), 1100) == "suspended"
  expect outcome(edit permit, :resume, :suspended(retest(1105)), 1110, 1500) == "active"

  expect outcome(edit permit, :extend, :active(Recheck { checked_at: 1100 }), 1120, 1600)
    == "active.checked_at isn't later than the suspension"
  expect outcome(edit permit, :extend, :active(Recheck { checked_at: 1101 }), 1120, 1600)
    == "active"
}

test "an optional time that defaults to a number is held to its age, even if it's left out" {
  var permit = Permit<Quarry>.issue()
  expect outcome(edit permit, :suspend, :issued(Gate {}), 1000)
    == "issued.entry is more than 30 minutes old"
  expect outcome(edit permit, :suspend, :issued(Gate { entry: 970 }), 1000) == "suspended"
}

test "many extensions don't slow down a request, or asking whether work may go on" {
  var permit = Permit<Vigil>.issue()
  permit.attempt(:isolate, :issued(Sheet {}), at: 0)
  permit.attempt(:activate, :isolated(Sheet {}), at: 0, until: 1)
  for minute in 0..200_000 {
    permit.attempt(:extend, :active(Sheet {}), at: minute, until: minute + 2)
    expect permit.may_work_at(0)
  }

  expect permit.shift_end() == 200_001
}

// Each time is drawn as an offset, so that many requests land on or beside a limit.
type Pick = Int where 0 <= it <= 15

type Request {
  action: Action,
  is_helped: Bool,
  at: Pick,
  until: Pick,
  read_at: Pick,
  closed_at: Pick,
}

fn offset(from: Int, offsets: [Int], pick: Pick) -> Int? { from + try offsets.get(pick) }

// The model goes by README.md's rules for a timed permit. It shares nothing with the timeline, and
// searches the whole history for each request.
fn model_time_faults(
  history: [Step<Yard>],
  action: Action,
  starts_work: Bool,
  at: Int?,
  until: Int?,
) -> List<Text> {
  var faults = List<Text>()
  if at is none { faults.push("the time is missing") }
  is_early = at is some(now) and history.any(step => time_of(step) > now)
  if is_early and action is not :suspend | :close {
    faults.push("the time is earlier than a step on record")
  }

  if action is :extend { return faults + model_extension_faults(history, at, until) }
  if not starts_work { return faults }

  end = until else return faults + ["the shift's end is missing"]
  if at is some(start) and start >= end { faults.push("the shift must end after it starts") }
  if at is some(start) and end > start + 60 { faults.push(too_long) }
  if history.first() is some(step) and end > time_of(step) + 90 { faults.push(past_life) }
  faults
}

fn model_extension_faults(history: [Step<Yard>], at: Int?, until: Int?) -> List<Text> {
  var faults = List<Text>()
  if until is none { faults.push("the shift's end is missing") }
  (start, end) = model_shift(history) else return faults
  if at is some(now) and end <= now { faults.push("the shift is already over") }

  new_end = until else return faults
  if end >= new_end { faults.push("the new end isn't later than the present one") }
  if new_end > start + 60 { faults.push(too_long) }
  if new_end > time_of(history[0]) + 90 { faults.push(past_life) }
  faults
}

// Returns the start and end of an active permit's shift.
fn model_shift(history: [Step<Yard>]) -> (Int, Int)? {
  end = try history.last()?.until
  began = try history.last_where(step => step.transition is :activate | :resume)
  (time_of(began), end)
}

fn model_age_faults(
  history: [Step<Yard>],
  action: Action,
  stage: Stage,
  sheet: Sheet,
  at: Int?,
) -> List<Text> {
  reading = sheet.read_at else return []
  var faults = List<Text>()
  if at is some(now) and reading > now { faults.push("is in the future") }
  if at is some(now) and reading < now - 5 { faults.push("is more than 5 minutes old") }
  is_stop = action is :suspend | :close
  if not is_stop and history.find_last_where(step => step.transition is :suspend) is some(last) {
    if history[..last + 1].any(step => reading <= time_of(step)) {
      faults.push("isn't later than the suspension")
    }
  }

  faults.map(fault => "{stage}.read_at {fault}")
}

fn time_of(step: Step<Yard>) -> Int { step.at else panic("a timed step has a time") }

test "any series of timed requests agrees with a plain model" (requests: List<Request>) {
  var permit = Permit<Yard>.issue(), clock = 0, shift = (0, 0)
  for request in requests {
    // Many requests have to be for the next stage, or few permits would get far.
    action: Action = match permit.stage {
      :issued if request.is_helped => :isolate
      :isolated if request.is_helped => :activate
      :active if request.is_helped => if request.action is :suspend | :close {
        :suspend
      } else {
        :extend
      }
      :suspended if request.is_helped => :resume
      else => request.action
    }

    at = offset(clock, [0, 0, 0, 1, 1, 1, 2, 2, 5, 6, 7, 29, 30, -1, -7], request.at)
    now = at else clock
    until = offset(now, [1, 1, 1, 2, 2, 3, 5, 9, 30, 59, 60, 60, 61, 0, -1], request.until)
    sheet = Sheet { read_at: offset(now, [0, 0, -1, -2, -5, -6, 1], request.read_at) }
    closure = Sheet { read_at: offset(now, [0, 0, -1, -2, -5, -6, 1], request.closed_at) }
    transition = transition_for<Yard>(action, closure)

    // permit.tests has the model of which transitions are allowed.
    next = permit.next_stage(transition)
    var expected = List<Text>()
    if next is none {
      expected.push("that transition isn't allowed while the permit is {permit.stage}")
    }

    starts_work = action is :activate or (action is :resume and next is some(:active))
    expected.append(model_time_faults(permit.history, action, starts_work, at, until))
    expected.append(model_age_faults(permit.history, action, permit.stage, sheet, at))
    if action is :close {
      expected.append(model_age_faults(permit.history, action, :closed, closure, at))
    }

    form: StageForm<Yard> = form_for(permit.stage, sheet)
    expect permit.unmet_rules(transition, form, at, until).map(rule => "{rule}") == expected

    // Closing is only previewed, for the same reason.
    if not expected.is_empty() or action is :close { continue }

    permit.attempt(transition, form, at, until)
    clock = now
    shift = match until {
      some(end) if starts_work => (now, end)
      some(end) if action is :extend => (shift.0, end)
      else => (0, 0)
    }

    for minute in now - 70..now + 70 {
      expect permit.may_work_at(minute) == (shift.0 <= minute < shift.1)
    }
  }

  expect restore<Yard>(json.encode(permit.history)) == permit
}
