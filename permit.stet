// Drives work permits through issue, isolation, suspension and closure.
//
// A permit leaves a stage only by handing in that stage's form, and only if the form meets every
// rule that its type declares for that request. standard.stet has a set of forms, and timed.stet
// has one for a timed site. Or a site can declare its own.

pub module

must be proved
must only panic explicitly

import json { Json }
import type_parts { Refused }
import ./forms {
  Fault, Form, Purpose, Request, RuleKind, find_faults_for, form_rule, has_no_repeats,
}
import ./timing { TimeFault, TimeLimits, Timeline }

part build_checks/permit

pub type Stage = issued | isolated | active | suspended | closed

// The type of form that a site uses at each stage.
pub trait StageForms {
  type Issued: Form + Owned + Copy
  type Isolated: Form + Owned + Copy
  type Active: Form + Owned + Copy
  type Suspended: Form + Owned + Copy
  type Closed: Form + Owned + Copy

  // A site that declares these is timed, so each request to one of its permits has to give a time.
  const time_limits: TimeLimits? = none

  // The build works this out for each site, and stops if it fails.
  internal const has_usable_forms: Bool = check_site<Self>()
}

// The form of the stage that a permit is leaving.
pub type StageForm<Site: StageForms> =
  | issued(Site.Issued)
  | isolated(Site.Isolated)
  | active(Site.Active)
  | suspended(Site.Suspended)

// `close` carries the closed stage's form, which couldn't be added once the permit was closed.
// `extend` moves the end of a timed permit's shift, and leaves the permit active.
pub type Transition<Site: StageForms> =
  | isolate
  | activate
  | suspend
  | resume
  | close(Site.Closed)
  | extend

// A transition that happened, and the form that was accepted for it. Only a timed permit's steps
// have a time, and `until` is the end of the shift, if the step began or extended one.
pub data Step<Site: StageForms> {
  transition: Transition<Site>,
  form: StageForm<Site>,
  at: Int? = none,
  until: Int? = none,
}

// A permit is stored as its history. `Permit` has no line, so one that's read back has to go
// through `attempt` again. The compiler refuses this line if its parameter is named `Site`.
Step<S: StageForms of Json> is Json

// `not_allowed` and `wrong_form` hold the stage that the permit is at.
pub type Unmet =
  | already_closed
  | not_allowed(Stage)
  | wrong_form(Stage)
  | field(Fault)
  | time(TimeFault)
  | not_timed

pub data Refusal { unmet: List<Unmet> }

pub type Permit<Site: StageForms> {
  pub readonly stage: Stage,
  pub readonly suspended_from: Stage?,
  pub readonly history: List<Step<Site>>,
  // A private field here would keep sites from comparing permits.
  pub readonly timeline: Timeline,
}
  // Every form on record met its rules, and those for starting work or extending if it did that.
  claim every index, step in @history { step.form.meets_rules(request_of_step(@history, index)) }

  // The history accounts for the stage: each step was one that the permit could take from where the
  // earlier ones had left it.
  claim @stage == stage_after(@history, @history.size)
  claim every index, step in @history {
    step.is_valid_at(stage_after(@history, index), request_of_step(@history, index))
  }

  // The same goes for its times.
  claim @timeline == timeline_after(@history, @history.size)
  claim every index, step in @history {
    step.is_on_time(timeline_after(@history, index), stage_after(@history, index + 1))
  }

  // A timed permit has a shift just while it's active. That starts at the step that began it,
  // whatever extensions followed.
  claim (@timeline.shift is not none) == (@stage is :active and Site.time_limits is not none)
  claim if @timeline.shift is some(shift) {
    began = last_move(@history, @history.size)
    @history.get(began)?.at == shift.start and stage_after(@history, began + 1) is :active
  }

  // Work never starts, or stands ready to resume, without an isolation that met all of its rules.
  claim if @stage is :active or @suspended_from is some(:active) {
    any index, step in @history {
      step.transition is :activate
        and step.form is :isolated(isolation)
        and isolation.meets(form_rule(request_of_step(@history, index)))
    }
  }

  claim (@suspended_from is not none) == (@stage is :suspended)
  claim if @suspended_from is some(from) {
    (from is :issued | :isolated | :active)
      and @history.last() is some(step)
      and is_form_for(step.form, from)
  }

  // A closed permit never changes again.
  claim every method {
    if old @stage is :closed { identical(self, old self) }
  }

pub fn Permit.issue() -> Permit<Site> {
  claim result.stage is :issued and result.history.is_empty()

  have_build_check_site<Site>()
  Permit { stage: :issued, suspended_from: none, history: [], timeline: Timeline {} }
}

// Hands in the current stage's form and moves the permit, or else refuses and changes nothing.
// A timed permit needs the request's time as `at`, and to start work or extend a shift, the minute
// that the shift ends as `until`. An untimed one ignores both.
pub fn Permit.attempt(
  edit self,
  take transition: Transition<Site>,
  take form: StageForm<Site>,
  at: Int? = none,
  until: Int? = none,
) fails Refusal {
  claim succeeds == (old self).may_take(old transition, old form, at, until)
  claim if fails { identical(self, old self) }
  claim if fails Refusal { unmet } {
    unmet == (old self).unmet_rules(old transition, old form, at, until)
  }

  claim if succeeds {
    identical(@history, old @history + [(old self).step_for(old transition, old form, at, until)])
  }

  claim if succeeds {
    match old transition {
      :isolate => @stage is :isolated
      :activate | :extend => @stage is :active
      :suspend => @stage is :suspended and @suspended_from == old @stage
      :resume => @stage == old @suspended_from
      :close(_) => @stage is :closed
    }
  }

  // However it's asked for, work never starts or resumes on a form that breaks any rule.
  claim if @stage is :active and old @stage is not :active {
    (old form).meets_rules(request_after<Site>(old @timeline, :start_work, at))
  }

  // No transition gets a suspended permit to any other open stage.
  claim if old @stage is :suspended {
    @stage == old @suspended_from or @stage is :suspended | :closed
  }

  // This doesn't say `else never`, or every site's release would have to prove that for its forms.
  unmet = @unmet_rules(transition, form, at, until)
  next = @next_stage(transition) else fail Refusal { unmet }
  if not unmet.is_empty() { fail Refusal { unmet } }

  var step = Step { transition, form }
  if Site.time_limits is not none and at is some(now) {
    step.at = now
    if next is :active { step.until = until }
    purpose = @purpose(step.transition)
    @timeline = @timeline.after_step(purpose, now, step.until, is_suspension: next is :suspended)
  }

  @suspended_from = if next is :suspended { @stage } else { none }
  @stage = next
  @history.push(step)

  // The new step leaves the earlier ones alone, and leads to `next`. Saying so makes a timed site's
  // release quicker, but would slow an untimed one's.
  prove if Site.time_limits is not none {
    every index in 0..(old @history).size {
      request_of_step(@history, index) == request_of_step(old @history, index)
    }
  }

  prove if Site.time_limits is not none { stage_after(@history, @history.size) == next }
}

// Lists what `attempt` would refuse, without moving the permit.
pub fn Permit.unmet_rules(
  self,
  transition: Transition<Site>,
  form: StageForm<Site>,
  at: Int? = none,
  until: Int? = none,
) -> List<Unmet> {
  claim result.is_empty() == @may_take(transition, form, at, until)
  claim every rule: Unmet {
    result.has(rule) == @is_unmet(transition, form, at, until, rule)
  }

  claim has_no_repeats(result)

  if @stage is :closed { return [:already_closed] }

  request = @request(transition, at)
  var unmet = List<Unmet>()
  if @next_stage(transition) is none { unmet.push(:not_allowed(@stage)) }
  if Site.time_limits is some(limits) {
    time_faults = @timeline.faults(limits, request.purpose, at, until)
    unmet.append(time_faults.map(fault => Unmet.time(fault)))
  } else if request.purpose is :extend {
    unmet.push(:not_timed)
  }

  if form.stage() == @stage {
    unmet.append(as_unmet(form.faults(request)))
  } else {
    unmet.push(:wrong_form(@stage))
  }

  // The closure form's paths start differently, so its faults can't repeat any of these.
  prove has_no_repeats(unmet)
  prove every rule in unmet {
    if rule is :field(fault) { not fault.field.starts_with("closed") }
  }

  if transition is :close(closure) {
    unmet.append(as_unmet(find_faults_for(closure, "closed", closure_request(request))))
  }

  unmet
}

// Whether a timed permit is active, and `minute` is in its latest shift. The end isn't part of it.
pub fn Permit.may_work_at(self, minute: Int) -> Bool {
  claim result == (@stage is :active and is_in_last_shift(@history, minute))

  have_build_check_is_timed<Site>()
  @timeline.shift is some(shift) and shift.start <= minute < shift.end
}

// Returns the minute that the latest shift ends, or none unless the permit is timed and active.
pub fn Permit.shift_end(self) -> Int? {
  claim (result is not none) == (@stage is :active and Site.time_limits is not none)

  @timeline.shift?.end
}

// Returns where a transition leads, or none if it isn't allowed at this stage.
pub fn Permit.next_stage(self, transition: Transition<Site>) -> Stage? {
  claim (result is not none) == is_allowed(transition, @stage)

  match transition {
    :isolate if @stage is :issued => :isolated
    :activate if @stage is :isolated => :active
    :suspend if @stage is :issued | :isolated | :active => :suspended
    :resume => @suspended_from
    :close(_) if @stage is not :closed => :closed
    :extend if @stage is :active => :active
    else => none
  }
}

// What a request is for, even if it isn't allowed anyway.
fn Permit.purpose(self, transition: Transition<Site>) -> Purpose {
  if transition is :activate or (transition is :resume and @suspended_from is some(:active)) {
    return :start_work
  }

  if transition is :extend { return :extend }
  if transition is :suspend | :close(_) { :stop } else { :other }
}

fn Permit.request(self, transition: Transition<Site>, at: Int?) -> Request {
  purpose = @purpose(transition)
  if Site.time_limits is none { return Request { purpose } }

  // A suspension can be dated at any time, so it mustn't be able to hold up stopping.
  suspended_at = if purpose is :stop { none } else { @timeline.suspended_at }
  Request { purpose, now: at, suspended_at }
}

// What a closure form is checked for. The build refuses a rule for starting work on one, but a
// site's own `faults` can hide such a rule, and it's then enforced instead of being ignored.
fn closure_request(request: Request) -> Request { Request { ..request, purpose: :start_work } }

pub fn StageForm.stage(self) -> Stage {
  match self {
    :issued(_) => :issued
    :isolated(_) => :isolated
    :active(_) => :active
    :suspended(_) => :suspended
  }
}

// With no request, it's checked against all of its rules apart from ages.
pub fn StageForm.faults(self, request: Request? = none) -> List<Fault> {
  match self {
    :issued(form) => find_faults_for(form, "issued", request)
    :isolated(form) => find_faults_for(form, "isolated", request)
    :active(form) => find_faults_for(form, "active", request)
    :suspended(form) => find_faults_for(form, "suspended", request)
  }
}

fn as_unmet(faults: [Fault]) -> List<Unmet> {
  // Without this, `unmet_rules` takes three times as long to prove, here and in a site's release.
  claim every rule: Unmet {
    result.has(rule) == (rule is :field(fault) and faults.has(fault))
  }

  faults.map(fault => Unmet.field(fault))
}

Unmet is Shown {
  fn text(self) -> Text {
    match self {
      :already_closed => "the permit is closed"
      :not_allowed(stage) => "that transition isn't allowed while the permit is {stage}"
      :wrong_form(stage) => "the form isn't the one for the {stage} stage"
      :field(fault) => "{fault}"
      :time(fault) => "{fault}"
      :not_timed => "the permit isn't timed"
    }
  }
}

Refusal is Shown {
  fn text(self) -> Text { @unmet.map(rule => "{rule}").join("; ") }
}

// The claims above are written in terms of these definitions, which are never compiled.

pub spec fn Permit.may_take(
  self,
  transition: Transition<Site>,
  form: StageForm<Site>,
  at: Int?,
  until: Int?,
) -> Bool {
  purpose = purpose_of(transition, @suspended_from)
  request = request_after<Site>(@timeline, purpose, at)
  is_allowed(transition, @stage)
    and (if Site.time_limits is some(limits) {
      @timeline.allows(limits, purpose, at, until)
    } else {
      transition is not :extend
    })
    and is_form_for(form, @stage)
    and form.meets_rules(request)
    and if transition is :close(closure) { closure.meets(closure_rule(request)) }
}

pub spec fn Permit.is_unmet(
  self,
  transition: Transition<Site>,
  form: StageForm<Site>,
  at: Int?,
  until: Int?,
  rule: Unmet,
) -> Bool {
  if @stage is :closed { return rule is :already_closed }

  purpose = purpose_of(transition, @suspended_from)
  request = request_after<Site>(@timeline, purpose, at)
  match rule {
    :already_closed => false
    :not_allowed(stage) => stage == @stage and not is_allowed(transition, stage)
    :wrong_form(stage) => stage == @stage and not is_form_for(form, stage)
    :field(fault) => (is_form_for(form, @stage) and form.has_fault(fault, request))
      or (transition is :close(closure)
        and closure.has_fault(closure_rule(request), "closed", fault))
    :time(fault) =>
      Site.time_limits is some(limits) and @timeline.has_fault(limits, purpose, at, until, fault)
    :not_timed => transition is :extend and Site.time_limits is none
  }
}

// What a transition is for, if resuming would lead to `resumes_to`.
pub spec fn purpose_of<Site: StageForms>(
  transition: Transition<Site>,
  resumes_to: Stage?,
) -> Purpose {
  match transition {
    :isolate => :other
    :activate => :start_work
    :resume => if resumes_to is some(:active) { :start_work } else { :other }
    :extend => :extend
    :suspend | :close(_) => :stop
  }
}

// What a form is checked for, on a request that follows the steps in `timeline`.
pub spec fn request_after<Site: StageForms>(
  timeline: Timeline,
  purpose: Purpose,
  at: Int?,
) -> Request {
  if Site.time_limits is none { return Request { purpose } }

  Request {
    purpose,
    now: at,
    suspended_at: if purpose is :stop { none } else { timeline.suspended_at },
  }
}

// A closure form has to meet every rule that isn't for extending.
pub spec fn closure_rule(request: Request) -> forms.Rule {
  form_rule(Request { ..request, purpose: :start_work })
}

// What goes on record for a request that's accepted.
pub spec fn Permit.step_for(
  self,
  transition: Transition<Site>,
  form: StageForm<Site>,
  at: Int?,
  until: Int?,
) -> Step<Site> {
  if Site.time_limits is none { return Step { transition, form } }

  has_end = purpose_of(transition, @suspended_from) is :start_work | :extend
  Step { transition, form, at, until: if has_end { until } else { none } }
}

// Whether it has the times that it should, as a step that followed `before` and led to `stage`.
pub spec fn Step.is_on_time(self, before: Timeline, stage: Stage) -> Bool {
  limits =
    Site.time_limits else return @at is none and @until is none and @transition is not :extend
  before.allows(limits, purpose_of(@transition, stage), @at, @until)
    and (stage is :active or @until is none)
}

pub spec fn Step.is_valid_at(self, stage: Stage, request: Request) -> Bool {
  is_allowed(@transition, stage)
    and is_form_for(@form, stage)
    and if @transition is :close(closure) { closure.meets(closure_rule(request)) }
}

// Where the first `count` steps of a history leave a permit.
pub spec fn stage_after<Site: StageForms>(history: [Step<Site>], count: Int) -> Stage {
  step = history.get(count - 1) else return :issued
  match step.transition {
    :isolate => :isolated
    :activate | :extend => :active
    :suspend => :suspended
    :resume => stage_after(history, count - 2)
    :close(_) => :closed
  }
}

// The timeline of a history's first `count` steps.
pub spec fn timeline_after<Site: StageForms>(history: [Step<Site>], count: Int) -> Timeline {
  step = history.get(count - 1) else return Timeline {}
  before = timeline_after(history, count - 1)
  at = step.at else return before
  purpose = purpose_of(step.transition, stage_after(history, count))
  before.after_step(purpose, at, step.until, step.transition is :suspend)
}

// The index of the last of a history's first `count` steps that isn't an extension. If those steps
// leave the permit active, that's the one that began its shift.
pub spec fn last_move<Site: StageForms>(history: [Step<Site>], count: Int) -> Int {
  claim result < count
  claim every index, step in history {
    if result <= index < count { (step.transition is :extend) == (index > result) }
  }

  is_extension = history.get(count - 1) is some(step) and step.transition is :extend
  if is_extension { last_move(history, count - 1) } else { count - 1 }
}

pub spec fn is_in_last_shift<Site: StageForms>(history: [Step<Site>], minute: Int) -> Bool {
  history.get(last_move(history, history.size))?.at is some(start)
    and history.last()?.until is some(end)
    and start <= minute < end
}

// What the form of the step at `index` was checked for.
pub spec fn request_of_step<Site: StageForms>(history: [Step<Site>], index: Int) -> Request {
  step = history.get(index) else return Request { purpose: :other }
  purpose = purpose_of(step.transition, stage_after(history, index + 1))
  request_after<Site>(timeline_after(history, index), purpose, step.at)
}

pub spec fn is_allowed<Site: StageForms>(transition: Transition<Site>, stage: Stage) -> Bool {
  match stage {
    :issued => transition is :isolate | :suspend | :close(_)
    :isolated => transition is :activate | :suspend | :close(_)
    :active => transition is :extend | :suspend | :close(_)
    :suspended => transition is :resume | :close(_)
    :closed => false
  }
}

pub spec fn is_form_for<Site: StageForms>(form: StageForm<Site>, stage: Stage) -> Bool {
  match stage {
    :issued => form is :issued(_)
    :isolated => form is :isolated(_)
    :active => form is :active(_)
    :suspended => form is :suspended(_)
    :closed => false
  }
}

pub spec fn StageForm.meets_rules(self, request: Request) -> Bool {
  match self {
    :issued(form) => form.meets(form_rule(request))
    :isolated(form) => form.meets(form_rule(request))
    :active(form) => form.meets(form_rule(request))
    :suspended(form) => form.meets(form_rule(request))
  }
}

pub spec fn StageForm.has_fault(self, fault: Fault, request: Request) -> Bool {
  match self {
    :issued(form) => form.has_fault(form_rule(request), "issued", fault)
    :isolated(form) => form.has_fault(form_rule(request), "isolated", fault)
    :active(form) => form.has_fault(form_rule(request), "active", fault)
    :suspended(form) => form.has_fault(form_rule(request), "suspended", fault)
  }
}
