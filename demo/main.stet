// Takes a welding job from issue to closure, at a site that has an issue form of its own.
import ../forms { Form, required }
import ../permit { Permit, StageForm, StageForms, Transition }
import ../standard { ClosureForm, GasTest, IsolationForm, IsolationPoint, SuspensionForm, WorkForm }

data HotWorkForm {
  work: Text = "",
  hours: Int? = none,
  has_fire_watch: Bool = false,
  supervisor: Text = "",
}

HotWorkForm is Form {
  work as required
  hours as required.between(1, 12)
  has_fire_watch as required
  supervisor as required
}

data HotWork {}

HotWork is StageForms {
  Issued = HotWorkForm
  Isolated = IsolationForm
  Active = WorkForm
  Suspended = SuspensionForm
  Closed = ClosureForm
}

fn submit(edit permit: Permit<HotWork>, transition: Transition<HotWork>, form: StageForm<HotWork>) {
  permit.attempt(transition, form) catch refusal {
    Console.print("refused, and still {permit.stage}:")
    for rule in refusal.unmet { Console.print("  {rule}") }
    return
  }

  Console.print("now {permit.stage}")
}

fn main() {
  supervisor = "Ana"
  var permit = Permit<HotWork>.issue()

  draft = HotWorkForm { work: "Weld a bracket on T-7", hours: 16, supervisor }
  submit(edit permit, :isolate, :issued(draft))
  submit(edit permit, :isolate, :issued(HotWorkForm { ..draft, hours: 8, has_fire_watch: true }))

  valve = IsolationPoint { tag: "V-12", energy: :chemical, lock: "L17", is_proved_dead: true }
  gas_test = GasTest { oxygen: 209, flammable: 0, tested_by: "Bo" }
  submit(edit permit, :activate, :isolated(IsolationForm { points: [valve], gas_test, supervisor }))

  submit(edit permit, :suspend, :active(WorkForm { flammable: 300, supervisor }))
  retest = SuspensionForm {
    reason: "Gas alarm",
    gas_test: GasTest { ..gas_test, flammable: 80 },
    supervisor,
  }

  submit(edit permit, :resume, :suspended(retest))
  submit(edit permit, :resume, :suspended(SuspensionForm { ..retest, gas_test }))

  closure = ClosureForm { is_area_safe: true, supervisor }
  submit(edit permit, :close(closure), :active(WorkForm { supervisor }))
  submit(edit permit, :suspend, :active(WorkForm { supervisor }))
}
