// Stops the build of a site whose limits or forms can't work as they're declared. The checks on
// each form by itself are in forms.stet, beside this file.

part of permit

// The build only works out a generic constant if code names it, so these two do that. They do
// nothing on a request.
fn have_build_check_site<Site: StageForms>() { _ = Site.has_usable_forms }
fn have_build_check_is_timed<Site: StageForms>() { _ = is_timed<Site> }

// Refuses a limit that's too short, and any rule that would be ignored where it is.
fn check_site<Site: StageForms>() -> Bool {
  forbid<Site>(:starting_work, [:issued, :active, :closed])

  // An untimed site's active form may have one, so that it can be the form that timed sites use.
  forbid<Site>(:extending, [:issued, :isolated, :suspended, :closed])

  if Site.time_limits is some(limits) {
    check_time_limits(limits)
  } else {
    forbid<Site>(:age, Stage.all)
  }

  true
}

// Refuses a rule of this kind anywhere on the forms of these stages.
fn forbid<Site: StageForms>(kind: RuleKind, stages: [Stage]) {
  for stage in stages {
    if find_field_at<Site>(stage, kind) is some(field) {
      fail Refused { message: "`{field}` {explain_misplaced(kind, stage)}" }
    }
  }
}

fn find_field_at<Site: StageForms>(stage: Stage, kind: RuleKind) -> Text? {
  var seen = List<Text>()
  match stage {
    :issued => Site.Issued.find_field(kind, stage.name, edit seen)
    :isolated => Site.Isolated.find_field(kind, stage.name, edit seen)
    :active => Site.Active.find_field(kind, stage.name, edit seen)
    :suspended => Site.Suspended.find_field(kind, stage.name, edit seen)
    :closed => Site.Closed.find_field(kind, stage.name, edit seen)
  }
}

fn explain_misplaced(kind: RuleKind, stage: Stage) -> Text {
  match kind {
    :starting_work => "has a rule for starting work, but the {stage} stage's form never starts "
      + "work. Remove `for_starting_work()`, or move the field to the isolated or suspended form."
    :extending => "has a rule for extending, but the {stage} stage's form never extends a shift. "
      + "Remove `for_extending()`, or move the field to the active form."
    :age => "has an age, but the site isn't timed. Declare the site's `time_limits`, or remove "
      + "`no_older_than`."
  }
}

fn check_time_limits(limits: TimeLimits) {
  for (name, minutes) in [("longest_shift", limits.longest_shift), ("life", limits.life)] {
    if minutes < 1 {
      fail Refused { message: "`{name}` is {minutes}, but must be at least 1." }
    }
  }
}

// Refuses to ask an untimed site whether work may go on, as neither yes nor no would be safe.
const is_timed<Site: StageForms>: Bool = check_is_timed(Site.time_limits)

fn check_is_timed(limits: TimeLimits?) -> Bool {
  if limits is not none { return true }

  fail Refused {
    message: "Only a timed permit has shifts. Declare the site's `time_limits`, or read `stage`.",
  }
}
