import ./forms { Form, optional }
import ./permit { Permit, Refusal, Stage, StageForm, StageForms, Transition }

// A timed site whose forms ask for nothing.
data Sheet { remarks: Text = "" }
Sheet is Form { remarks as optional }

data Yard {}

Yard is StageForms {
  Issued = Sheet
  Isolated = Sheet
  Active = Sheet
  Suspended = Sheet
  Closed = Sheet
  time_limits = TimeLimits { longest_shift: 60, life: 90 }
}

fn form_for(stage: Stage, sheet: Sheet) -> StageForm<Yard> {
  match stage {
    :issued => :issued(sheet)
    :isolated => :isolated(sheet)
    :active | :closed => :active(sheet)
    :suspended => :suspended(sheet)
  }
}

// Returns why the permit refused, or else the stage that it moved to.
fn outcome(edit permit: Permit<Yard>, transition: Transition<Yard>, at: Int?) -> Text {
  form = form_for(permit.stage, Sheet {})
  permit.attempt(transition, form, at) catch refusal { return "{refusal}" }
  "{permit.stage}"
}

test "every request to a timed permit has to give its time" {
  var permit = Permit<Yard>.issue()
  transition: Transition<Yard> = each(:isolate, :suspend, :close(Sheet {}))
  expect outcome(edit permit, transition, none) == "the time is missing"
}

test "only suspending and closing can be earlier than a step on record" {
  var permit = Permit<Yard>.issue()
  expect outcome(edit permit, :isolate, 10) == "isolated"
  expect outcome(edit permit, :suspend, -5) == "suspended"
  expect outcome(edit permit, :resume, 9) == "the time is earlier than a step on record"
  expect outcome(edit permit, :resume, 10) == "isolated"
  expect outcome(edit permit, :close(Sheet {}), 0) == "closed"
  expect permit.history.map(step => step.at) == [10, -5, 10, 0]
  expect outcome(edit permit, :isolate, none) == "the permit is closed"
}
