import ./forms { Form, optional }
import ./permit { Permit, Refusal, Stage, StageForm, StageForms, Transition }

// A timed site whose forms ask for nothing.
data Sheet { remarks: Text = "" }
Sheet is Form { remarks as optional }

data Yard {}

Yard is StageForms {
  Issued = Sheet
  Isolated = Sheet
  Active = Sheet
  Suspended = Sheet
  Closed = Sheet
  time_limits = TimeLimits { longest_shift: 60, life: 90 }
}

fn form_for(stage: Stage, sheet: Sheet) -> StageForm<Yard> {
  match stage {
    :issued => :issued(sheet)
    :isolated => :isolated(sheet)
    :active | :closed => :active(sheet)
    :suspended => :suspended(sheet)
  }
}

// Returns why the permit refused, or else the stage that it moved to.
fn outcome(
  edit permit: Permit<Yard>,
  transition: Transition<Yard>,
  at: Int?,
  until: Int? = none,
) -> Text {
  form = form_for(permit.stage, Sheet {})
  permit.attempt(transition, form, at, until) catch refusal { return "{refusal}" }
  "{permit.stage}"
}

test "every request to a timed permit has to give its time" {
  var permit = Permit<Yard>.issue()
  transition: Transition<Yard> = each(:isolate, :suspend, :close(Sheet {}))
  expect outcome(edit permit, transition, none) == "the time is missing"
}

test "only suspending and closing can be earlier than a step on record" {
  var permit = Permit<Yard>.issue()
  expect outcome(edit permit, :isolate, 10) == "isolated"
  expect outcome(edit permit, :suspend, -5) == "suspended"
  expect outcome(edit permit, :resume, 9) == "the time is earlier than a step on record"
  expect outcome(edit permit, :resume, 10) == "isolated"
  expect outcome(edit permit, :close(Sheet {}), 0) == "closed"
  expect permit.history.map(step => step.at) == [10, -5, 10, 0]
  expect outcome(edit permit, :isolate, none) == "the permit is closed"
}

fn isolated_at(at: Int) -> Permit<Yard> {
  var permit = Permit<Yard>.issue()
  permit.attempt(:isolate, :issued(Sheet {}), at)
  permit
}

const too_long = "the shift is longer than 60 minutes"
const past_life = "the shift ends after the permit runs out"

test "a shift has to be within the site's limits, whether work is starting or resuming" {
  (at, until, expected): (Int?, Int?, Text) = each(
    (10, 11, "active"),
    (10, 70, "active"),
    (40, 100, "active"),
    (10, none, "the shift's end is missing"),
    (10, 10, "the shift must end after it starts"),
    (10, 71, too_long),
    (41, 101, past_life),
    (9, 101, "the time is earlier than a step on record; {too_long}; {past_life}"),
    (102, 101, "the shift must end after it starts; {past_life}"),
    (none, none, "the time is missing; the shift's end is missing"),
    (none, 101, "the time is missing; {past_life}"),
  )

  var permit = isolated_at(10)
  expect outcome(edit permit, :activate, at, until) == expected

  permit = isolated_at(10)
  expect outcome(edit permit, :activate, 10, 11) == "active"
  expect outcome(edit permit, :suspend, 10) == "suspended"
  expect outcome(edit permit, :resume, at, until) == expected
}

test "a shift's end only counts, and only goes on record, if work is starting" {
  var permit = Permit<Yard>.issue()
  expect outcome(edit permit, :suspend, 10, 0) == "suspended"
  expect outcome(edit permit, :resume, 20, 500) == "issued"
  expect outcome(edit permit, :isolate, 50, 60) == "isolated"

  // The permit's life began with the suspension.
  expect outcome(edit permit, :activate, 50, 101) == past_life
  expect outcome(edit permit, :activate, 50, 100) == "active"
  expect outcome(edit permit, :close(Sheet {}), 500, 0) == "closed"
  expect permit.history.map(step => step.until) == [none, none, none, 100, none]
}

test "a request to activate has its shift checked even where it isn't allowed" {
  var permit = Permit<Yard>.issue()
  expect outcome(edit permit, :activate, 0, 100)
    == "that transition isn't allowed while the permit is issued; {too_long}"
}

test "a shift can be too long for an Int to hold" {
  var permit = isolated_at(Int.min_value())
  expect outcome(edit permit, :activate, Int.min_value(), Int.max_value())
    == "{too_long}; {past_life}"
}

fn working_minutes(permit: Permit<Yard>) -> List<Int> {
  List.filled_by(100, minute => minute).filter(minute => permit.may_work_at(minute))
}

test "work may only go on while the permit is active, and in its latest shift" {
  var permit = isolated_at(10)
  expect working_minutes(permit) == [] and permit.shift_end() is none
  expect outcome(edit permit, :activate, 20, 23) == "active"
  expect working_minutes(permit) == [20, 21, 22] and permit.shift_end() == 23

  // A shift that has ended leaves the permit active, so the next one takes a suspension.
  expect outcome(edit permit, :resume, 30, 32)
    == "that transition isn't allowed while the permit is active"
  expect outcome(edit permit, :suspend, 30, 40) == "suspended"
  expect working_minutes(permit) == [] and permit.shift_end() is none
  expect outcome(edit permit, :resume, 30, 32) == "active"
  expect working_minutes(permit) == [30, 31] and permit.shift_end() == 32

  expect outcome(edit permit, :close(Sheet {}), 31, 40) == "closed"
  expect working_minutes(permit) == [] and permit.shift_end() is none
}
