// This file is only here for its proofs, so the package's users can't import it. Generic code is
// proved for the types that it's given, and here those are the standard forms, and a site whose
// forms have the other kinds of field.

must be proved

import json
import ./forms { Form, Request, find_faults, find_faults_for, is_blank_text, optional, required }
import ./permit {
  Permit, StageForm, StageForms, Step, Transition, last_move, stage_after, timeline_after,
}
import ./standard { Standard }
import ./timed { TimedStandard }
import ./timing { TimeLimits }

part proved_timed

// Nobody works on live plant or in bad air. The limits are written out here, and aren't read from
// the forms' rules.
pub fn work_is_safe(
  edit permit: Permit<Standard>,
  transition: Transition<Standard>,
  form: StageForm<Standard>,
) {
  claim if permit.stage is :active {
    any step in permit.history {
      step.form is :isolated(isolation)
        and isolation.points.size >= 1
        and not is_blank_text(isolation.supervisor)
        and every point in isolation.points {
          point.is_proved_dead and not is_blank_text(point.lock)
        }
    }
  }

  claim if permit.stage is :active and old permit.stage is not :active {
    match form {
      :isolated(isolation) => is_safe(isolation.gas_test)
      :suspended(suspension) => is_safe(suspension.gas_test)
      :issued(_) | :active(_) => false
    }
  }

  // Refusing everything would be safe too, so this says that work can start and resume.
  claim if is_filled_in_and_safe(form) {
    match (transition, form) {
      (:activate, :isolated(_)) if old permit.stage is :isolated => permit.stage is :active
      (:resume, :suspended(_)) if old permit.suspended_from is some(:active) =>
        permit.stage is :active
      else => true
    }
  }

  permit.attempt(transition, form)
}

// Each standard form asks for just what's written here, no less and no more.
pub proof fn standard_forms_are_checked(form: StageForm<Standard>, closure: standard.ClosureForm) {
  claim form.faults().is_empty() == is_filled_in_and_safe(form)
  claim form.faults(Request { purpose: :other }).is_empty() == is_signed_off(form)
  claim find_faults(closure, "closed").is_empty()
    == (closure.is_area_safe and not is_blank_text(closure.supervisor))
}

// Whether a form has its required fields, and each gas reading on it is within the limits.
spec fn is_filled_in_and_safe(form: StageForm<Standard>) -> Bool {
  match form {
    :issued(issue) => not is_blank_text(issue.work)
      and not is_blank_text(issue.location)
      and not is_blank_text(issue.supervisor)
    :isolated(isolation) => isolation.points.size >= 1
      and (every point in isolation.points { is_locked_out(point) })
      and is_safe(isolation.gas_test)
      and not is_blank_text(isolation.gas_test.tested_by)
      and not is_blank_text(isolation.supervisor)
    :active(work) => shows_no_bad_air(work) and not is_blank_text(work.supervisor)
    :suspended(suspension) => not is_blank_text(suspension.reason)
      and is_safe(suspension.gas_test)
      and not is_blank_text(suspension.gas_test.tested_by)
      and not is_blank_text(suspension.supervisor)
  }
}

spec fn is_locked_out(point: standard.IsolationPoint) -> Bool {
  not is_blank_text(point.tag)
    and point.energy is not none
    and not is_blank_text(point.lock)
    and point.is_proved_dead
}

spec fn is_safe(gas_test: standard.GasTest) -> Bool {
  gas_test.oxygen is some(oxygen)
    and 195 <= oxygen <= 235
    and gas_test.flammable is some(flammable)
    and 0 <= flammable <= 50
}

spec fn shows_no_bad_air(form: standard.WorkForm) -> Bool {
  (if form.oxygen is some(oxygen) { 195 <= oxygen <= 235 })
    and if form.flammable is some(flammable) { 0 <= flammable <= 50 }
}

// Nobody has to make up a reading or an isolation point to suspend or close a permit, and what they
// did find goes on record.
pub fn permit_can_always_stop(
  edit permit: Permit<Standard>,
  transition: Transition<Standard>,
  form: StageForm<Standard>,
) {
  spec is_stop = match transition {
    :suspend => old permit.stage is not :suspended
    :close(closure) => closure.is_area_safe and not is_blank_text(closure.supervisor)
    :isolate | :activate | :resume | :extend => false
  }

  claim if is_stop and form.stage() == old permit.stage { succeeds == is_signed_off(form) }
  claim if succeeds { permit.history.last() is some(step) and step.form == form }

  permit.attempt(transition, form)
}

// Whether a form has all that it needs apart from its readings and isolation points.
spec fn is_signed_off(form: StageForm<Standard>) -> Bool {
  match form {
    :issued(_) => is_filled_in_and_safe(form)
    :isolated(isolation) => not is_blank_text(isolation.supervisor)
    :active(work) => not is_blank_text(work.supervisor)
    :suspended(suspension) =>
      not is_blank_text(suspension.reason) and not is_blank_text(suspension.supervisor)
  }
}

// With the next claim, this shows that a permit that's stored as README.md says comes back the
// same.
pub proof fn history_reads_back(permit: Permit<Standard>) {
  claim json.try_decode<List<Step<Standard>>>(json.encode(permit.history)) == permit.history
}

pub fn replay(permit: Permit<Standard>) -> Permit<Standard> {
  claim succeeds and result == permit

  var restored = Permit<Standard>.issue()
  for index, step in permit.history {
    invariant restored.history == permit.history[..index]

    restored.attempt(step.transition, step.form)
  }

  restored
}

// Each claim on these forms says by hand what their rules mean, so it would catch a mistake that
// was made both in the checking code and in `meets`.

pub data Probe { reading: Int? = none }
Probe is Form { reading as required.at_most(50) }

spec fn is_good(probe: Probe) -> Bool { probe.reading is some(reading) and reading <= 50 }

pub data Sections { main: Probe?, spare: Probe?, fixed: Probe, extras: List<Probe> }
Sections is Form { spare as optional, extras as optional }

pub proof fn sections_are_checked(form: Sections) {
  claim find_faults(form, "form").is_empty()
    == (form.main is some(main)
      and is_good(main)
      and (if form.spare is some(spare) { is_good(spare) })
      and is_good(form.fixed)
      and every extra in form.extras { is_good(extra) })
}

pub data Lists { levels: List<Int>, retests: List<Int?>, crew: List<Text>, checks: List<Bool> }

Lists is Form {
  levels as optional.at_least(1), retests as required.between(0, 50)
}

pub proof fn lists_are_checked(form: Lists) {
  claim find_faults(form, "form").is_empty()
    == ((every level in form.levels { level >= 1 })
      and form.retests.size >= 1
      and (every retest in form.retests { retest is some(reading) and 0 <= reading <= 50 })
      and form.crew.size >= 1
      and (every name in form.crew { not is_blank_text(name) })
      and form.checks.size >= 1
      and every is_ticked in form.checks { is_ticked })
}

pub data NestedLists { grid: List<List<Int>>, witnesses: List<Text>? }
NestedLists is Form { grid as required.at_most(10) }

pub proof fn nested_lists_are_checked(form: NestedLists) {
  claim find_faults(form, "form").is_empty()
    == (form.grid.size >= 1
      and (every row in form.grid {
        row.size >= 1 and every cell in row { cell <= 10 }
      })
      and form.witnesses is some(witnesses)
      and witnesses.size >= 1
      and every name in witnesses { not is_blank_text(name) })
}

pub type Shift = day | night

pub data Entries {
  depth: Int,
  hours: Int?,
  shift: Shift,
  relief: Shift?,
  has_radio: Bool,
  is_briefed: Bool?,
  leader: Text?,
  signers: (Text, Text),
}

Entries is Form {
  depth as required.at_least(1)
  hours as optional.between(1, 12)
  relief as optional
  has_radio as optional
}

pub proof fn entries_are_checked(form: Entries) {
  claim find_faults(form, "form").is_empty()
    == (form.depth >= 1
      and (if form.hours is some(hours) { 1 <= hours <= 12 })
      and form.is_briefed == true
      and form.leader is some(leader)
      and not is_blank_text(leader)
      and not is_blank_text(form.signers.0)
      and not is_blank_text(form.signers.1))
}

pub data Entrance { probe: Probe?, levels: List<Int>, has_radio: Bool }

Entrance is Form {
  probe as required.for_starting_work(), levels as optional.at_least(1).for_starting_work()
}

pub data Starts { entries: Entries, entrances: List<Entrance>, spare: Entrance? }

Starts is Form {
  entries as required.for_starting_work(), spare as optional.for_starting_work()
}

spec fn is_ready(entrance: Entrance) -> Bool {
  entrance.probe is some(probe)
    and is_good(probe)
    and entrance.has_radio
    and every level in entrance.levels { level >= 1 }
}

pub proof fn starts_are_checked(form: Starts) {
  claim find_faults(form, "form").is_empty()
    == (find_faults(form.entries, "form").is_empty()
      and form.entrances.size >= 1
      and (every entrance in form.entrances { is_ready(entrance) })
      and if form.spare is some(spare) { is_ready(spare) })
  claim find_faults(form, "form", starts_work: false).is_empty()
    == (form.entrances.size >= 1 and every entrance in form.entrances { entrance.has_radio })
}

pub data Assorted {}

Assorted is StageForms {
  Issued = Sections
  Isolated = Lists
  Active = NestedLists
  Suspended = Starts
  Closed = Probe
}

// Calling `attempt` has all of the lifecycle's claims proved for those forms too.
pub fn assorted_forms_gate_a_permit(
  edit permit: Permit<Assorted>,
  transition: Transition<Assorted>,
  form: StageForm<Assorted>,
) {
  claim succeeds == (old permit).may_take(transition, form, none, none)

  permit.attempt(transition, form)
}
