// This file is only here for its proofs, so the package's users can't import it. Generic code is
// proved for the types that it's given, and here those are the standard forms.

must be proved

import ./permit { Permit, StageForm, Transition }
import ./standard { Standard }

// Nobody works on live plant or in bad air. The limits are written out here, and aren't read from
// the forms' rules.
pub fn work_is_safe(
  edit permit: Permit<Standard>,
  transition: Transition<Standard>,
  form: StageForm<Standard>,
) {
  claim if permit.stage is :active {
    any step in permit.history {
      step.form is :isolated(isolation)
        and isolation.points.size >= 1
        and not isolation.supervisor.is_blank()
        and every point in isolation.points { point.is_proved_dead and not point.lock.is_blank() }
    }
  }

  claim if permit.stage is :active and old permit.stage is not :active {
    match form {
      :isolated(isolation) => is_safe(isolation.gas_test)
      :suspended(suspension) => is_safe(suspension.gas_test)
      :issued(_) | :active(_) => false
    }
  }

  permit.attempt(transition, form)
}

spec fn is_safe(gas_test: standard.GasTest) -> Bool {
  gas_test.oxygen is some(oxygen)
    and 195 <= oxygen <= 235
    and gas_test.flammable is some(flammable)
    and 0 <= flammable <= 50
}

// A supervisor's name is all that it takes to stop work, whatever the readings are.
pub fn work_can_always_stop(edit permit: Permit<Standard>, form: standard.WorkForm) {
  claim if old permit.stage is :active and not form.supervisor.is_blank() {
    succeeds and permit.stage is :suspended
  }

  permit.attempt(:suspend, :active(form))
}
