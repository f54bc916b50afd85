// What the other .tests files share.

import json { Json }
import ./forms { Form, find_faults }
import ./permit { Permit, Stage, StageForm, StageForms, Step, Transition }
import ./standard { ClosureForm, IssueForm }

pub const issue_form: IssueForm = IssueForm {
  work: "Replace seal",
  location: "P-101",
  supervisor: "Ana",
}

pub const closure_form: ClosureForm = ClosureForm { is_area_safe: true, supervisor: "Cy" }

// What's wrong with a form that's checked on its own.
pub fn messages(form: any Form, starts_work: Bool = true) -> List<Text> {
  find_faults(form, "form", starts_work).map(fault => "{fault}")
}

// Returns why the permit refused, or else the stage that it moved to. The preview has to agree, and
// a refusal has to leave the permit as it was.
pub fn outcome<Site: StageForms of Equal>(
  edit permit: Permit<Site>,
  transition: Transition<Site>,
  form: StageForm<Site>,
  at: Int? = none,
  until: Int? = none,
) -> Text {
  before = copy permit
  preview = permit.unmet_rules(transition, form, at, until)
  permit.attempt(transition, form, at, until) catch refusal {
    expect refusal.unmet == preview and permit == before
    return "{refusal}"
  }

  expect preview == []
  "{permit.stage}"
}

// Restores a saved history in the way that README.md gives.
pub fn restore<Site: StageForms of Json>(saved: Str) -> Permit<Site> {
  var permit = Permit<Site>.issue()
  for step in json.decode<List<Step<Site>>>(saved) {
    permit.attempt(step.transition, step.form, step.at, step.until)
  }

  permit
}

// For a site that has the same form at every stage. A closed permit takes none, so any will do.
pub fn form_for<Site: StageForms of Sheet, Sheet: Form + Owned + Copy>(
  stage: Stage,
  sheet: Sheet,
) -> StageForm<Site> {
  match stage {
    :issued => :issued(sheet)
    :isolated => :isolated(sheet)
    :active | :closed => :active(sheet)
    :suspended => :suspended(sheet)
  }
}

// A transition without its closure form, for a test to generate.
pub type Action = isolate | activate | suspend | resume | close | extend

pub fn transition_for<Site: StageForms>(action: Action, closure: Site.Closed) -> Transition<Site> {
  match action {
    :isolate => :isolate
    :activate => :activate
    :suspend => :suspend
    :resume => :resume
    :close => :close(closure)
    :extend => :extend
  }
}
