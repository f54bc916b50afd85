import json
import ./forms { optional, required }
import ./helpers { Action, form_for, outcome, restore, transition_for }

// A site that has the same small form at every stage.
data Sheet { signer: Text? = none, level: Int? = none }
Sheet is Form { level as required.between(1, 9) }

data Yard {}

Yard is StageForms {
  Issued = Sheet
  Isolated = Sheet
  Active = Sheet
  Suspended = Sheet
  Closed = Sheet
}

fn signed() -> Sheet { Sheet { signer: "Ana", level: 5 } }

fn permit_after(transitions: [Transition<Yard>]) -> Permit<Yard> {
  var permit = Permit<Yard>.issue()
  for transition in transitions { permit.attempt(transition, form_for(permit.stage, signed())) }
  permit
}

test "a permit goes from issue to closure, and records each form" {
  permit = permit_after([:isolate, :activate, :close(signed())])
  expect permit.stage == :closed
  expect permit.history == [
    Step { transition: :isolate, form: :issued(signed()) },
    Step { transition: :activate, form: :isolated(signed()) },
    Step { transition: :close(signed()), form: :active(signed()) },
  ]
}

test "a suspended permit resumes to the stage that it was suspended from" {
  expect permit_after([:suspend, :resume]).stage == :issued
  expect permit_after([:isolate, :suspend, :resume]).stage == :isolated
  expect permit_after([:suspend, :resume, :isolate, :activate, :suspend, :resume]).stage == :active
}

test "isolation can't be skipped, even by way of a suspension" {
  expect permit_after([:activate]) fails Refusal { unmet: [:not_allowed(:issued)] }
  expect permit_after([:isolate, :suspend, :activate]) fails Refusal {
    unmet: [:not_allowed(:suspended)],
  }
}

test "another stage's form doesn't count, however complete it is" {
  var permit = permit_after([:isolate])
  expect permit.attempt(:activate, :issued(signed())) fails Refusal {
    unmet: [:wrong_form(:isolated)],
  }
}

test "a refusal lists every unmet rule, and changes nothing" {
  var permit = permit_after([:isolate])
  expect outcome(edit permit, :resume, :isolated(Sheet { level: 10 }))
    == "that transition isn't allowed while the permit is isolated; "
      + "isolated.signer is missing; isolated.level is 10, but must be at most 9"
}

test "closing checks the closed stage's form as well as the current one" {
  unmet = permit_after([]).unmet_rules(:close(Sheet { level: 1 }), :issued(Sheet { signer: "Ana" }))
  expect unmet.map(rule => "{rule}") == ["issued.level is missing", "closed.signer is missing"]
}

test "a closed permit refuses everything" {
  var permit = permit_after([:suspend, :close(signed())])
  transition: Transition<Yard> =
    each(:isolate, :activate, :suspend, :resume, :close(signed()), :extend)
  expect permit.attempt(transition, form_for(each(Stage.all), signed())) fails Refusal {
    unmet: [:already_closed],
  }
}

// Most generated sheets have to be good ones, or few permits would get far.
type Sample = Int where 0 <= it <= 15

type Attempt {
  action: Action,
  sample: Sample,
  closure: Sample,
  other_stage: Stage,
  is_other: Sample,
}

// Returns a sheet, and what's wrong with it.
fn sample_sheet(sample: Sample) -> (Sheet, List<Text>) {
  match sample {
    12 => (Sheet {}, ["signer is missing", "level is missing"])
    13 => (Sheet { signer: " ", level: 1 }, ["signer is missing"])
    14 => (Sheet { signer: "Ana", level: 0 }, ["level is 0, but must be at least 1"])
    15 => (Sheet { signer: "Ana", level: 10 }, ["level is 10, but must be at most 9"])
    else => (Sheet { signer: "Ana", level: 1 + sample % 9 }, [])
  }
}

// The model is just the list of stages that the permit has been at.
fn model_next(visited: [Stage], action: Action) -> Stage? {
  match (visited[visited.size - 1], action) {
    (:closed, _) | (:suspended, :suspend) => none
    (_, :close) => :closed
    (_, :suspend) => :suspended
    (:issued, :isolate) => :isolated
    (:isolated, :activate) | (:active, :extend) => :active
    (:suspended, :resume) => visited[visited.size - 2]
    else => none
  }
}

test "any series of attempts agrees with a plain model" (attempts: List<Attempt>) {
  var permit = Permit<Yard>.issue(), visited: List<Stage> = [:issued]
  for attempt in attempts {
    stage = visited[visited.size - 1]
    (sheet, sheet_faults) = sample_sheet(attempt.sample)
    (closure, closure_faults) = sample_sheet(attempt.closure)
    form_stage = if attempt.is_other == 15 and attempt.other_stage is not :closed {
      attempt.other_stage
    } else {
      stage
    }

    transition = transition_for<Yard>(attempt.action, closure)
    next = model_next(visited, attempt.action)
    var expected = List<Text>()
    if next is none {
      expected.push("that transition isn't allowed while the permit is {stage}")
    }

    if attempt.action is :extend { expected.push("the permit isn't timed") }
    if form_stage == stage {
      expected.append(sheet_faults.map(fault => "{stage}.{fault}"))
    } else {
      expected.push("the form isn't the one for the {stage} stage")
    }

    if attempt.action is :close {
      expected.append(closure_faults.map(fault => "closed.{fault}"))
    }

    if stage is :closed { expected = ["the permit is closed"] }

    before = copy permit
    permit.attempt(transition, form_for(form_stage, sheet)) catch refusal {
      expect not expected.is_empty() and refusal.unmet.map(rule => "{rule}") == expected
      expect permit == before
      continue
    }

    expect expected == [] and permit.stage == next
    visited.push(permit.stage)
  }

  expect restore<Yard>(json.encode(permit.history)) == permit
}

// A site whose forms have a rule for starting work, at the stages that work can start from.
data Watch { has_fire_watch: Bool = false, hours: Int? = none }

Watch is Form {
  has_fire_watch as required.for_starting_work(), hours as required.between(1, 12)
}

data Dock {}

Dock is StageForms {
  Issued = Sheet
  Isolated = Watch
  Active = Sheet
  Suspended = Watch
  Closed = Sheet
}

test "a rule for starting work is listed in its place among the others, and only to start work" {
  var permit = Permit<Dock>.issue()
  permit.attempt(:isolate, :issued(signed()))
  too_long = "isolated.hours is 16, but must be at most 12"
  transition: Transition<Dock> = each(:activate, :suspend)
  form: StageForm<Dock> = :isolated(Watch { hours: 16 })

  expect outcome(edit permit, transition, form)
    == if transition is :activate {
      "isolated.has_fire_watch is missing; {too_long}"
    } else {
      too_long
    }
}

test "any series of requests only needs a fire watch to start work" (
  requests: List<(Action, Bool)>,
) {
  var permit = Permit<Dock>.issue(), visited: List<Stage> = [:issued]
  for (action, has_fire_watch) in requests {
    stage = visited[visited.size - 1]
    watch = Watch { has_fire_watch, hours: 8 }
    form: StageForm<Dock> = match stage {
      :issued => :issued(signed())
      :isolated => :isolated(watch)
      :active => :active(signed())
      :suspended => :suspended(watch)
      :closed => break
    }

    next = model_next(visited, action)
    var expected = List<Unmet>()
    if next is none { expected.push(:not_allowed(stage)) }
    if action is :extend { expected.push(:not_timed) }
    lacks_watch = not has_fire_watch and stage is :isolated | :suspended
    if lacks_watch and (action is :activate or next is some(:active)) {
      expected.push(:field(Fault { field: "{stage}.has_fire_watch", problem: :missing }))
    }

    // Closing is only previewed, or few permits would get far.
    transition = transition_for<Dock>(action, signed())
    expect permit.unmet_rules(transition, form) == expected
    if expected.is_empty() and action is not :close {
      permit.attempt(transition, form)
      expect permit.stage == next
      visited.push(permit.stage)
    }
  }
}

data Member { name: Text = "" }
Member is Form { name as required.for_starting_work() }

data Crew { crew: List<Member> = [] }

data Rig {}

Rig is StageForms {
  Issued = Sheet
  Isolated = Crew
  Active = Sheet
  Suspended = Sheet
  Closed = Sheet
}

test "a list that's always required needs a row to suspend, even if the row needs nothing yet" {
  var permit = Permit<Rig>.issue()
  permit.attempt(:isolate, :issued(signed()))
  expect permit.unmet_rules(:suspend, :isolated(Crew {})).map(rule => "{rule}")
    == ["isolated.crew is missing"]
  expect permit.unmet_rules(:suspend, :isolated(Crew { crew: [Member {}] })) == []
}

// A form, and the same form after one default and one name have been changed.
data Readings { h2s: Int? = none, co: Int? = none }
Readings is Form { h2s as optional, co as optional }

data NewReadings { h2s: Int? = 0, monoxide: Int? = none }
NewReadings is Form { h2s as optional, monoxide as optional }

data Plant<F> {}

Plant<F: Form + Owned + Copy> is StageForms {
  Issued = F
  Isolated = F
  Active = F
  Suspended = F
  Closed = F
}

test "changing a default or a field's name silently changes an old history" {
  var permit = Permit<Plant<Readings>>.issue()
  permit.attempt(:isolate, :issued(Readings { co: 40 }))
  restored = restore<Plant<NewReadings>>(json.encode(permit.history))
  expect restored.history[0].form == :issued(NewReadings { h2s: 0, monoxide: none })
}
