// Checks a form against the rules that its type declares.
//
//     pub data GasTest { oxygen: Int? = none, methane: Int? = none }
//     GasTest is Form { oxygen as required.between(195, 235), methane as optional.at_most(5) }
//
// The rules are notes and not `where` conditions, because a form that breaks them has to be able to
// exist, so that everything that's wrong with it can be reported.

pub module

must be proved
must only panic explicitly

import type_parts { Nothing, Optional, Refused }
import unicode

part build_checks/forms, proofs/forms

// What a request to a permit is for. To stop is to suspend or close.
pub type Purpose = start_work | extend | stop | other

// What a form's rules need to know of the request that it's handed in for.
pub data Request {
  purpose: Purpose,
  // A reading's age is held against whichever of these two times there are.
  now: Int? = none,
  // If the permit has been suspended, the greatest time on record as of its latest suspension.
  // A request to stop has none.
  suspended_at: Int? = none,
}

// What a form asks of one field. Both bounds are inclusive, and so is `max_age`.
pub data Rule {
  is_required: Bool,
  low: Int? = none,
  high: Int? = none,
  max_age: Int? = none,
  is_for_starting_work: Bool = false,
  is_for_extending: Bool = false,
  // A form doesn't declare this. It's handed down with each field's rule, so that it also passes
  // through a `faults` that a site wrote. It's none for a form that's checked on its own.
  request: Request? = none,
}

pub const required: Rule = Rule { is_required: true }
pub const optional: Rule = Rule { is_required: false }

claim required.is_required and required.low is none and required.high is none
claim not optional.is_required and optional.low is none and optional.high is none
claim not required.is_for_starting_work and not optional.is_for_starting_work
claim not required.is_for_extending and not optional.is_for_extending
claim required.max_age is none and optional.max_age is none

// Each of these sets just what it names, and leaves the rest of the rule alone.

pub fn Rule.at_least(self, low: Int) -> Rule {
  claim result.is_required == @is_required and result.low == low and result.high == @high
  claim result.is_for_starting_work == @is_for_starting_work and result.max_age == @max_age
  claim result.is_for_extending == @is_for_extending

  Rule { ..self, low }
}

pub fn Rule.at_most(self, high: Int) -> Rule {
  claim result.is_required == @is_required and result.low == @low and result.high == high
  claim result.is_for_starting_work == @is_for_starting_work and result.max_age == @max_age
  claim result.is_for_extending == @is_for_extending

  Rule { ..self, high }
}

pub fn Rule.between(self, low: Int, high: Int) -> Rule {
  claim result.is_required == @is_required and result.low == low and result.high == high
  claim result.is_for_starting_work == @is_for_starting_work and result.max_age == @max_age
  claim result.is_for_extending == @is_for_extending

  Rule { ..self, low, high }
}

// The number is the time of a reading, which can be at most this many minutes before the request.
// It also can't be in the future. Except to suspend or close, it can't be from before the permit's
// latest suspension.
pub fn Rule.no_older_than(self, minutes: Int) -> Rule {
  claim result.is_required == @is_required and result.low == @low and result.high == @high
  claim result.is_for_starting_work == @is_for_starting_work and result.max_age == minutes
  claim result.is_for_extending == @is_for_extending

  Rule { ..self, max_age: minutes }
}

// The field, and everything inside it, is only checked for a request that would start work.
pub fn Rule.for_starting_work(self) -> Rule {
  claim result.is_required == @is_required and result.low == @low and result.high == @high
  claim result.is_for_starting_work and result.max_age == @max_age
  claim result.is_for_extending == @is_for_extending

  Rule { ..self, is_for_starting_work: true }
}

// The field, and everything inside it, is only checked for a request to extend a shift.
pub fn Rule.for_extending(self) -> Rule {
  claim result.is_required == @is_required and result.low == @low and result.high == @high
  claim result.is_for_starting_work == @is_for_starting_work and result.max_age == @max_age
  claim result.is_for_extending

  Rule { ..self, is_for_extending: true }
}

// The rule that a whole form is checked by.
pub fn form_rule(request: Request?) -> Rule { Rule { ..required, request } }

// The rule for a field of a form that's being checked by this one. A field that declares no rule is
// required, so that forgetting one can't let a blank through.
fn Rule.for_part(self, declared: Rule?) -> Rule {
  Rule { ..(declared else required), request: @request }
}

fn Rule.applies(self) -> Bool {
  // A long form's proof is slower if the request is looked at for every field.
  (not @is_for_starting_work or @is_checked_for(:start_work))
    and (not @is_for_extending or @is_checked_for(:extend))
}

// A form that's checked on its own is checked for every purpose.
fn Rule.is_checked_for(self, purpose: Purpose) -> Bool {
  if @request is some(request) { request.purpose == purpose } else { true }
}

pub type Problem =
  | missing
  | too_low(found: Int, low: Int)
  | too_high(found: Int, high: Int)
  | in_future
  | too_old(max_age: Int)
  | not_after_suspension

// A rule that a field doesn't meet. `field` is a path, such as "isolated.gas_test.oxygen".
pub data Fault { field: Text, problem: Problem }

Fault is Shown {
  fn text(self) -> Text {
    match @problem {
      :missing => "{@field} is missing"
      :too_low(found, low) => "{@field} is {found}, but must be at least {low}"
      :too_high(found, high) => "{@field} is {found}, but must be at most {high}"
      :in_future => "{@field} is in the future"
      :too_old(max_age) => "{@field} is more than {max_age} minutes old"
      :not_after_suspension => "{@field} isn't later than the suspension"
    }
  }
}

// A form, or anything that can be a field of one. It only `builds` to see each field's default.
pub trait Form reads, builds {
  note Rule

  else "A form's field can be an Int, a Text, a Bool, a choice, a form, or a List or optional of those. A type with its own `faults` has to pass the build's checks on to what's inside it. For a Probe whose `inner` is a GasTest, write `has_usable_rules = forms.check_default(Probe \{}, \"probe\")`, `fn find_flaw(self, rule: Rule, field: Str) -> Flaw? \{ @inner.find_flaw(rule, field) }` and `fn find_field(kind: RuleKind, field: Str, edit seen: List<Text>) -> Text? \{ GasTest.find_field(kind, field, edit seen) }`."

  faults(self, rule: Rule, field: Str) -> List<Fault> uses nothing
    claim result.is_empty() == @meets(rule)
    claim every fault: Fault { result.has(fault) == @has_fault(rule, field, fault) }
    claim has_no_repeats(result)
    // This is why two fields never report the same fault.
    claim every fault in result { is_within(fault.field, field) }

  // Whether it meets all of its rules that apply.
  spec meets(self, rule: Rule) -> Bool

  // Whether `fault` describes a rule that it breaks.
  spec has_fault(self, rule: Rule, field: [u8], fault: Fault) -> Bool

  // The rest are only for the build, here and in each block below. build_checks/forms.stet explains
  // them. The three checks have no defaults, which couldn't see inside a type whose `faults` a site
  // wrote, and would pass it whatever it held.

  const has_usable_rules: Bool

  // Finds a reason why this value can't be a default.
  find_flaw(self, rule: Rule, field: Str) -> Flaw? uses nothing

  // Returns the path of a field inside it that has this kind of rule. `seen` names the forms
  // that have been searched, since a form may contain itself.
  find_field(kind: RuleKind, field: Str, edit seen: List<Text>) -> Text? uses nothing

  // Whether it has all that a required field needs, on the request that `rule` is for. A plain
  // number always does, and so does a form that asks for nothing on that request.
  is_answer(self, rule: Rule) -> Bool uses nothing {
    not @faults(rule, "").any(fault => fault.problem is :missing)
  }

  const takes_bounds: Bool = false

  // What to write so that it starts out blank.
  const blank: Str = "none, and add `?` to its type"

  // Whether it's a form, which goes by its own rules whatever the enclosing form declares.
  const is_section: Bool = false
}

// Lists every rule that a form on its own doesn't meet, in the order of its fields. Each path
// starts with `name`. Ages are left unchecked, and if `starts_work` is false, so are the rules for
// starting work and for extending.
pub fn find_faults<F: Form>(form: F, name: Str, starts_work: Bool = true) -> List<Fault> {
  spec rule = form_rule(if starts_work { none } else { Request { purpose: :other } })
  claim result.is_empty() == form.meets(rule)
  claim every fault: Fault { result.has(fault) == form.has_fault(rule, name, fault) }
  claim has_no_repeats(result)
  claim every fault in result { is_within(fault.field, name) }

  find_faults_for(form, name, if starts_work { none } else { Request { purpose: :other } })
}

// The same, but for the rules that apply to a request.
internal fn find_faults_for<F: Form>(form: F, name: Str, request: Request?) -> List<Fault> {
  claim result.is_empty() == form.meets(form_rule(request))
  claim every fault: Fault {
    result.has(fault) == form.has_fault(form_rule(request), name, fault)
  }

  claim has_no_repeats(result)
  claim every fault in result { is_within(fault.field, name) }

  have_build_check<F>()
  form.faults(form_rule(request), name)
}

every record of Form is Form {
  fn faults(self, rule: Rule, field: Str) -> List<Fault> {
    have_build_check<Self>()

    var found = List<Fault>()
    spec var names: List<[u8]> = []
    for part in Self {
      // Short forms are proved without these steps, but long ones aren't (slow/release.sh).
      invariant lists_parts(found, self, rule, field, names)

      path = path_of(field, part.name, part.index)
      faults = faults_that_apply(self[part], rule.for_part(part.note), path)

      // These are just the faults of this part.
      prove every fault: Fault {
        faults.has(fault) == part_has_fault(self, rule, part.index, field, fault)
      } by {
        // The prover needn't try the others.
        unfold part_has_fault(self, rule, part.index, field, fault)
      }

      // So the invariant holds for one more.
      spec name = part_name(part.name, part.index)
      proof lists_one_more_part(found, self, rule, field, names, faults, name)
      spec names = names + [name]

      found.append(faults)
    }

    // This turns the invariant into the claims.
    proof lists_every_part(found, self, rule, field, names)
    found
  }

  spec fn meets(self, rule: Rule) -> Bool {
    for part in Self {
      part_rule = rule.for_part(part.note)
      if part_rule.applies() and not self[part].meets(part_rule) { return false }
    }

    true
  }

  spec fn has_fault(self, rule: Rule, field: [u8], fault: Fault) -> Bool {
    any index in 0..Self.facts.size { part_has_fault(self, rule, index, field, fault) }
  }

  // For the build.
  is_section = true
  has_usable_rules = check_rules<Self>()
  fn is_answer(self, rule: Rule) -> Bool { has_every_answer(self, rule) }
  fn find_flaw(self, rule: Rule, field: Str) -> Flaw? { find_record_flaw(self, rule, field) }

  fn find_field(kind: RuleKind, field: Str, edit seen: List<Text>) -> Text? {
    find_record_field<Self>(kind, field, edit seen)
  }
}

// This is apart from the loop over a form's parts, since a branch for each slows a long form's
// proof.
fn faults_that_apply<F: Form>(value: F, rule: Rule, field: Str) -> List<Fault> {
  claim result.is_empty() == (not rule.applies() or value.meets(rule))
  claim every fault: Fault {
    result.has(fault) == (rule.applies() and value.has_fault(rule, field, fault))
  }

  claim has_no_repeats(result)
  claim every fault in result { is_within(fault.field, field) }

  have_build_check<F>()
  if rule.applies() { value.faults(rule, field) } else { [] }
}

// Whether `fault` describes a rule that's broken by the form's part at `index`.
spec fn part_has_fault<R: record of Form>(
  form: R,
  rule: Rule,
  index: Int,
  field: [u8],
  fault: Fault,
) -> Bool {
  opaque
  for part in R {
    if part.index == index {
      path = part_path(field, part_name(part.name, part.index))
      part_rule = rule.for_part(part.note)
      return part_rule.applies() and form[part].has_fault(part_rule, path, fault)
    }
  }

  false
}

Optional<T: Form> is Form {
  fn faults(self, rule: Rule, field: Str) -> List<Fault> {
    if self is some(value) { value.faults(rule, field) } else { faults_of_blank(rule, field) }
  }

  spec fn meets(self, rule: Rule) -> Bool {
    if self is some(value) { value.meets(rule) } else { not rule.is_required }
  }

  spec fn has_fault(self, rule: Rule, field: [u8], fault: Fault) -> Bool {
    if self is some(value) {
      value.has_fault(rule, field, fault)
    } else {
      is_blank_fault(rule, field, fault)
    }
  }

  // For the build.
  takes_bounds = T.takes_bounds
  has_usable_rules = T.has_usable_rules
  fn is_answer(self, rule: Rule) -> Bool { self is some(value) and value.is_answer(rule) }
  fn find_flaw(self, rule: Rule, field: Str) -> Flaw? { find_optional_flaw(self, rule, field) }

  fn find_field(kind: RuleKind, field: Str, edit seen: List<Text>) -> Text? {
    T.find_field(kind, field, edit seen)
  }
}

// A required list needs at least one item. The list's rule also applies to each item.
List<T: Form> is Form {
  fn faults(self, rule: Rule, field: Str) -> List<Fault> {
    if @is_empty() { return faults_of_blank(rule, field) }

    var found = List<Fault>()
    for index, item in self {
      invariant found.is_empty() == every done in 0..index { self[done].meets(rule) }
      invariant every fault: Fault {
        found.has(fault)
          == any done in 0..index { self[done].has_fault(rule, item_path(field, done), fault) }
      }

      // Each item has a path of its own, so no two report the same fault.
      invariant has_no_repeats(found)
      invariant every fault in found {
        any done in 0..index { is_within(fault.field, item_path(field, done)) }
      }

      found.append(item.faults(rule, "{field}[{index}]"))
    }

    found
  }

  spec fn meets(self, rule: Rule) -> Bool {
    (@size > 0 or not rule.is_required) and every item in self { item.meets(rule) }
  }

  spec fn has_fault(self, rule: Rule, field: [u8], fault: Fault) -> Bool {
    (@size == 0 and is_blank_fault(rule, field, fault))
      or any index, item in self { item.has_fault(rule, item_path(field, index), fault) }
  }

  // For the build.
  takes_bounds = T.takes_bounds
  has_usable_rules = T.has_usable_rules
  fn is_answer(self, rule: Rule) -> Bool { not @is_empty() and @all(item => item.is_answer(rule)) }
  fn find_flaw(self, rule: Rule, field: Str) -> Flaw? { find_list_flaw(self, rule, field) }

  fn find_field(kind: RuleKind, field: Str, edit seen: List<Text>) -> Text? {
    T.find_field(kind, "{field}[0]", edit seen)
  }
}

Int is Form {
  fn faults(self, rule: Rule, field: Str) -> List<Fault> {
    var found = List<Fault>()
    if rule.low is some(low) and self < low {
      found.push(Fault { field, problem: :too_low(self, low) })
    }

    if rule.high is some(high) and self > high {
      found.push(Fault { field, problem: :too_high(self, high) })
    }

    max_age = rule.max_age else return found
    if rule.request?.now is some(now) {
      if self > now { found.push(Fault { field, problem: :in_future }) }
      if i128(now) - self > max_age { found.push(Fault { field, problem: :too_old(max_age) }) }
    }

    if rule.request?.suspended_at is some(suspended_at) and self <= suspended_at {
      found.push(Fault { field, problem: :not_after_suspension })
    }

    found
  }

  spec fn meets(self, rule: Rule) -> Bool {
    (rule.low else self) <= self <= (rule.high else self)
      and if rule.max_age is some(max_age) {
        (if rule.request?.now is some(now) { now - max_age <= self <= now })
          and if rule.request?.suspended_at is some(suspended_at) { self > suspended_at }
      }
  }

  spec fn has_fault(self, rule: Rule, field: [u8], fault: Fault) -> Bool {
    fault.field == field and match fault.problem {
      :missing => false
      :too_low(found, low) => found == self and rule.low == low and self < low
      :too_high(found, high) => found == self and rule.high == high and self > high
      :in_future => rule.max_age is not none and rule.request?.now is some(now) and self > now
      :too_old(max_age) =>
        rule.max_age == max_age and rule.request?.now is some(now) and self < now - max_age
      :not_after_suspension => rule.max_age is not none
        and rule.request?.suspended_at is some(suspended_at)
        and self <= suspended_at
    }
  }

  // For the build.
  takes_bounds = true
  has_usable_rules = true
  fn find_flaw(self, rule: Rule, field: Str) -> Flaw? { find_plain_flaw(self, rule, field) }
  fn find_field(_kind: RuleKind, _field: Str, edit _seen: List<Text>) -> Text? { none }
}

// Whether it has nothing but whitespace, and control and format characters. The zero-width spaces
// that Stet's `is_blank` allows are all format characters.
pub fn is_blank_text(text: Str) -> Bool {
  // So a site can still prove that required text isn't `is_blank`.
  claim if text.is_blank() { result }

  text.is_blank()
    or text.chars.all(char => char.is_space() or unicode.category(char) is :control | :format)
}

Text is Form {
  fn faults(self, rule: Rule, field: Str) -> List<Fault> {
    if is_blank_text(self) { faults_of_blank(rule, field) } else { [] }
  }

  spec fn meets(self, rule: Rule) -> Bool { not (rule.is_required and is_blank_text(self)) }

  spec fn has_fault(self, rule: Rule, field: [u8], fault: Fault) -> Bool {
    is_blank_text(self) and is_blank_fault(rule, field, fault)
  }

  // For the build.
  blank = `""`
  has_usable_rules = true
  fn find_flaw(self, rule: Rule, field: Str) -> Flaw? { find_plain_flaw(self, rule, field) }
  fn find_field(_kind: RuleKind, _field: Str, edit _seen: List<Text>) -> Text? { none }
}

// A Bool is a box to tick, so a required one has to be true.
Bool is Form {
  fn faults(self, rule: Rule, field: Str) -> List<Fault> {
    if self { [] } else { faults_of_blank(rule, field) }
  }

  spec fn meets(self, rule: Rule) -> Bool { self or not rule.is_required }

  spec fn has_fault(self, rule: Rule, field: [u8], fault: Fault) -> Bool {
    not self and is_blank_fault(rule, field, fault)
  }

  // For the build.
  blank = "false"
  has_usable_rules = true
  fn find_flaw(self, rule: Rule, field: Str) -> Flaw? { find_plain_flaw(self, rule, field) }
  fn find_field(_kind: RuleKind, _field: Str, edit _seen: List<Text>) -> Text? { none }
}

// A choice from a list, where every case is a valid answer.
every variant of Nothing is Form {
  fn faults(self, _rule: Rule, _field: Str) -> List<Fault> {
    have_build_check<Self>()
    []
  }

  spec fn meets(self, _rule: Rule) -> Bool { true }
  spec fn has_fault(self, _rule: Rule, _field: [u8], _fault: Fault) -> Bool { false }

  // For the build.
  has_usable_rules = check_cases()
  fn find_flaw(self, rule: Rule, field: Str) -> Flaw? { find_plain_flaw(self, rule, field) }
  fn find_field(_kind: RuleKind, _field: Str, edit _seen: List<Text>) -> Text? { none }

  // Only this block can see a case's rule, so this check can't be with the others.
  fn check_cases() -> Bool {
    for case in Self {
      if case.note is not none {
        fail Refused {
          message: "`{case.name}` is a choice's case, where a rule would be ignored. "
            + "Declare the rule on a form's field.",
          at: case.place,
        }
      }
    }

    true
  }
}

// A tuple's parts have no names, so they go by their positions.
fn path_of(field: Str, name: Str, index: Int) -> Text {
  if name.is_empty() { "{field}.{index}" } else { "{field}.{name}" }
}

fn faults_of_blank(rule: Rule, field: Str) -> List<Fault> {
  if rule.is_required { [Fault { field, problem: :missing }] } else { [] }
}

spec fn is_blank_fault(rule: Rule, field: [u8], fault: Fault) -> Bool {
  rule.is_required and fault.field == field and fault.problem is :missing
}

spec fn part_name(name: [u8], index: Int) -> [u8] {
  if name.is_empty() { signed_decimal(index) } else { name }
}

spec fn part_path(field: [u8], name: [u8]) -> [u8] { field + "." + name }

spec fn item_path(field: [u8], index: Int) -> [u8] { field + "[" + signed_decimal(index) + "]" }

pub spec fn has_no_repeats<T: Exact + Equal>(items: [T]) -> Bool {
  every later in 0..items.size {
    every earlier in 0..later { items[earlier] != items[later] }
  }
}

// Whether `path` names `field` or something inside it.
pub spec fn is_within(path: [u8], field: [u8]) -> Bool {
  path.starts_with(field) and (path.size == field.size or path[field.size] is '.' | '[')
}
