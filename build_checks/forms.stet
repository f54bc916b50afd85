// Stops the build of a form whose rules or defaults can't work as they're declared. None of this
// runs on a request.
//
// The build works out each form's `has_usable_rules`, and stops if that fails. Three things go into
// judging a default, and each uses the one before:
// - `is_answer` asks whether a value would meet a required field's need for an answer, whatever
//   the bounds are. It's just a fact about the value, and a yes is harmless for an optional field.
// - `find_flaw` asks whether a value is wrong as a default, for one rule on one request. It is if
//   it, or anything inside it, answers a required field or is outside an optional one's bounds.
// - `check_default` asks `find_flaw` about every kind of request, and stops the build at a flaw.
//   It's for a type with its own `faults`. `check_rules` does that for each field of any other
//   form.
//
// `find_field` is how the checks on a site, beside this file, find a rule that a stage can't use.

part of forms

// Why a value can't be a default. `blank` is what to write for the required field that it answers.
pub type Flaw = answers(field: Text, blank: Text) | out_of_bounds(Fault)

// The kinds of rule that not every stage or site can use.
pub type RuleKind = starting_work | extending | age

fn Rule.is_of_kind(self, kind: RuleKind) -> Bool {
  match kind {
    :starting_work => @is_for_starting_work
    :extending => @is_for_extending
    :age => @max_age is not none
  }
}

// The build only works out a generic type's constant if code names it, which is all that this does.
// It's called for a whole form and for each field. A record or a choice also calls it for itself,
// since a site's own `faults` goes straight to theirs.
fn have_build_check<F: Form>() { _ = F.has_usable_rules }

// Refuses a rule that would be ignored, bounds or an age that no number could meet, and a default
// that would pass for an answer or is out of bounds.
fn check_rules<R: record of Form>() -> Bool {
  for part<F> in R {
    rule = part.note else required
    if (rule.low is not none or rule.high is not none) and not F.takes_bounds {
      fail Refused { message: "`{part.name}` has bounds, but isn't a number.", at: part.place }
    }

    if rule.low is some(low) and rule.high is some(high) and low > high {
      fail Refused { message: "`{part.name}` can't be between {low} and {high}.", at: part.place }
    }

    if rule.max_age is not none and not F.takes_bounds {
      fail Refused { message: "`{part.name}` has an age, but isn't a number.", at: part.place }
    }

    if rule.max_age is some(max_age) and max_age < 0 {
      fail Refused { message: "`{part.name}` can't have a negative age.", at: part.place }
    }

    if not rule.is_required and F.is_section {
      fail Refused {
        message: "`{part.name}` is declared optional, but can't be left out. Add `?` to its type.",
        at: part.place,
      }
    }

    if part.default() is some(value)
        and find_flaw_on_any_request(value, rule, part.name) is some(flaw) {
      fail Refused { message: "`{part.name}` {explain(flaw, rule)}", at: part.place }
    }
  }

  true
}

// The `has_usable_rules` of a type with its own `faults`. It stops the build if `untouched`, which
// is the type as it starts out, would pass for an answer. Each path starts with `name`.
pub fn check_default(untouched: any Form, name: Str) -> Bool fails Refused {
  flaw = find_flaw_on_any_request(untouched, required, name) else return true
  fail Refused { message: "`{name}` {explain(flaw, required)}" }
}

// A default that's blank by all of its rules can still be an answer when only some of them apply,
// so this tries each set of rules that a form can be checked by. The first is that of a form on its
// own, which has them all. A request to stop has the same rules as the last.
fn find_flaw_on_any_request(value: any Form, declared: Rule, field: Str) -> Flaw? {
  requests: [Request?; 4] = [
    none,
    Request { purpose: :start_work },
    Request { purpose: :extend },
    Request { purpose: :other },
  ]

  for request in requests {
    rule = form_rule(request).for_part(declared)
    if rule.applies() and value.find_flaw(rule, field) is some(flaw) { return flaw }
  }

  none
}

// Says what's wrong with the default of a field that has this rule, and what to write instead.
fn explain(flaw: Flaw, rule: Rule) -> Text {
  match flaw {
    :answers(field, blank) if rule.is_required =>
      "is required, but its default would pass for an answer. Default `{field}` to {blank}."
    :answers(field, blank) =>
      "is optional, but its default would pass for a required answer inside it. "
        + "Default `{field}` to {blank}."
    :out_of_bounds(fault) => "can't be left out, since its default is out of bounds: {fault}. "
      + "Give it a default that's within them, or add `?` to its type and default it to none."
  }
}

// The `find_flaw` of a type that has no field inside it. A required number that's out of its bounds
// still counts as an answer.
pub fn find_plain_flaw<F: Form>(value: F, rule: Rule, field: Str) -> Flaw? {
  if not value.is_answer(rule) { return none }
  if rule.is_required { return :answers(field, F.blank) }

  :out_of_bounds(try value.faults(rule, field).first())
}

fn find_optional_flaw<T: Form>(default: T?, rule: Rule, field: Str) -> Flaw? {
  value = try default
  if rule.is_required and value.is_answer(rule) { return :answers(field, "none") }

  value.find_flaw(rule, field)
}

fn find_list_flaw<T: Form>(items: [T], rule: Rule, field: Str) -> Flaw? {
  for index, item in items {
    if rule.is_required and item.is_answer(rule) { return :answers(field, "[]") }
    if item.find_flaw(rule, "{field}[{index}]") is some(flaw) { return flaw }
  }

  none
}

fn find_record_flaw<R: record of Form>(form: R, rule: Rule, field: Str) -> Flaw? {
  for part in R {
    part_rule = rule.for_part(part.note)
    path = path_of(field, part.name, part.index)
    if part_rule.applies() and form[part].find_flaw(part_rule, path) is some(flaw) { return flaw }
  }

  none
}

// A record's `is_answer`. It can't ask `faults`, which relies on the constant that's being worked
// out.
fn has_every_answer<R: record of Form>(form: R, rule: Rule) -> Bool {
  for part in R {
    part_rule = rule.for_part(part.note)
    is_needed = part_rule.is_required and part_rule.applies()
    if is_needed and not form[part].is_answer(part_rule) { return false }
  }

  true
}

fn find_record_field<R: record of Form>(
  kind: RuleKind,
  field: Str,
  edit seen: List<Text>,
) -> Text? {
  if seen.has(R.facts.full_name) { return none }

  seen.push(R.facts.full_name)
  for part<F> in R {
    path = path_of(field, part.name, part.index)
    if (part.note else required).is_of_kind(kind) { return path }
    if F.find_field(kind, path, edit seen) is some(inner) { return inner }
  }

  none
}
