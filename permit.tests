import ./forms { required }

// A site that has the same small form at every stage.
data Sheet { signer: Text? = none, level: Int? = none }
Sheet is Form { level as required.between(1, 9) }

data Yard {}

Yard is StageForms {
  Issued = Sheet
  Isolated = Sheet
  Active = Sheet
  Suspended = Sheet
  Closed = Sheet
}

fn signed() -> Sheet { Sheet { signer: "Ana", level: 5 } }

fn form_for(stage: Stage, sheet: Sheet) -> StageForm<Yard> {
  match stage {
    :issued => :issued(sheet)
    :isolated => :isolated(sheet)
    :active | :closed => :active(sheet)
    :suspended => :suspended(sheet)
  }
}

fn permit_after(transitions: [Transition<Yard>]) -> Permit<Yard> {
  var permit = Permit<Yard>.issue()
  for transition in transitions { permit.attempt(transition, form_for(permit.stage, signed())) }
  permit
}

test "a permit goes from issue to closure, and records each form" {
  permit = permit_after([:isolate, :activate, :close(signed())])
  expect permit.stage == :closed
  expect permit.history == [
    Step { transition: :isolate, form: :issued(signed()) },
    Step { transition: :activate, form: :isolated(signed()) },
    Step { transition: :close(signed()), form: :active(signed()) },
  ]
}

test "a suspended permit resumes to the stage that it was suspended from" {
  expect permit_after([:suspend, :resume]).stage == :issued
  expect permit_after([:isolate, :suspend, :resume]).stage == :isolated
  expect permit_after([:suspend, :resume, :isolate, :activate, :suspend, :resume]).stage == :active
}

test "isolation can't be skipped, even by way of a suspension" {
  expect permit_after([:activate]) fails Refusal { unmet: [:not_allowed(:issued)] }
  expect permit_after([:isolate, :suspend, :activate]) fails Refusal {
    unmet: [:not_allowed(:suspended)],
  }
}

test "another stage's form doesn't count, however complete it is" {
  var permit = permit_after([:isolate])
  expect permit.attempt(:activate, :issued(signed())) fails Refusal {
    unmet: [:wrong_form(:isolated)],
  }
}

test "a refusal lists every unmet rule, and changes nothing" {
  before = permit_after([:isolate])
  var permit = copy before
  message = {
    permit.attempt(:resume, :isolated(Sheet { level: 10 }))
    "moved"
  } catch refusal {
    "{refusal}"
  }

  expect message
    == "that transition isn't allowed while the permit is isolated; "
      + "isolated.signer is missing; isolated.level is 10, but must be at most 9"
  expect permit == before
}

test "closing checks the closed stage's form as well as the current one" {
  unmet = permit_after([]).unmet_rules(:close(Sheet { level: 1 }), :issued(Sheet { signer: "Ana" }))
  expect unmet.map(rule => "{rule}") == ["issued.level is missing", "closed.signer is missing"]
}

test "a closed permit refuses everything" {
  var permit = permit_after([:suspend, :close(signed())])
  transition: Transition<Yard> = each(:isolate, :activate, :suspend, :resume, :close(signed()))
  expect permit.attempt(transition, form_for(each(Stage.all), signed())) fails Refusal {
    unmet: [:already_closed],
  }
}
