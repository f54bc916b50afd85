#!/bin/sh
# Builds small programs against the package, as a site would, and checks that each misuse stops the
# build for the right reason.
. test/site.sh

accepts Sheet "$(sheet 'Int? = none' 'required.between(5, 5)')"
refuses "\`entry\` can't be between 6 and 5." Sheet "$(sheet 'Int? = none' 'required.between(6, 5)')"
refuses "\`entry\` can't be between 6 and 5." \
  Sheet "$(sheet 'Int? = none' 'optional.at_most(5).at_least(6)')"
refuses "\`entry\` has bounds, but isn't a number." Sheet "$(sheet 'Text = ""' 'required.at_least(1)')"
refuses "\`entry\` has bounds, but isn't a number." Sheet "$(sheet 'Text = ""' 'required.at_most(1)')"

# A default mustn't pass for a required reading or choice.
unanswered='`entry` is required, but its default would pass for an answer.'
shift_type='type Shift = day | night'

refuses "$unanswered" Sheet "$(sheet 'Int = 0' 'required.between(0, 50)')"
refuses "$unanswered" Sheet "$(sheet 'Shift = :day' required)
$shift_type"
refuses "$unanswered" Sheet "$(sheet 'Tenths = 0' required)
type Tenths = Int where 0 <= it <= 1000"
refuses "$unanswered" Sheet 'data Sheet { entry: Int = 0 }'
accepts Sheet "$(sheet 'Int = 0' 'optional.between(0, 50)')"
accepts Sheet "$(sheet 'Shift? = none' required)
$shift_type"

# Nor may the default of a section that holds one.
refuses "$unanswered" Sheet "$(sheet 'Gas = Gas { flammable: 0 }' required)
data Gas { flammable: Int, tested_by: Text = \"\" }
Gas is Form { flammable as required.between(0, 50) }"

# Nor may a default that could be cleared, since nothing shows whether anyone looked at it.
refuses "$unanswered" Sheet "$(sheet 'Int? = 0' 'required.between(0, 50)')"
for field in 'Int? = 0' 'Bool = true' 'Text = "Ana"' 'standard.Energy? = :chemical' \
  'List<Int> = [0]' '(Text, Text) = ("Ana", "")' \
  'standard.GasTest = standard.GasTest { oxygen: 209 }' \
  'standard.GasTest? = standard.GasTest { oxygen: 209 }'; do
  refuses "$unanswered" Sheet "$(sheet "$field" required)"
done

# The error says which field it is, and what to write.
refuses 'Default `entry` to none, and add `?` to its type.' Sheet "$(sheet 'Int = 0' required)"
refuses 'Default `entry` to none.' Sheet "$(sheet 'Int? = 0' required)"
refuses 'Default `entry` to false.' Sheet "$(sheet 'Bool = true' required)"
refuses 'Default `entry` to [].' Sheet "$(sheet 'List<Int> = [0]' required)"
refuses 'Default `entry[1].0` to "".' \
  Sheet "$(sheet 'List<(Text, Text)> = [("", ""), ("Ana", "")]' required)"

inner_unanswered='`entry` is optional, but its default would pass for a required answer inside it.'
refuses "$inner_unanswered" \
  Sheet "$(sheet 'standard.GasTest? = standard.GasTest { oxygen: 209 }' optional)"
accepts Sheet "$(sheet 'standard.GasTest = standard.GasTest {}' required)"
accepts Sheet "$(sheet 'List<standard.IsolationPoint> = [standard.IsolationPoint {}]' required)"
accepts Sheet "$(sheet 'Text = "None"' optional)"

# Puts $type and its $value inside one more tuple, section or list.
wrap() {
  case $1 in
    first) type="($type, Text)" value="($value, \"\")" ;;
    last) type="(Text, $type)" value="(\"\", $value)" ;;
    section) type="Section<$type>" value="Section { inner: $value }" ;;
    maybe) type="Section<$type>?" value="Section { inner: $value }" ;;
    row) type="List<$type>" value="[$value]" ;;
  esac
}

rule=required

# A form whose one field has $rule, and holds a $1 with the default $2 in the wrappers that follow.
wrapped() {
  type=$1 value=$2
  shift 2
  for wrapper in "$@"; do wrap "$wrapper"; done
  sheet "$type = $value" "$rule"
  echo "$shift_type"
  echo 'data Section<T: Owned> { signer: Text = "", inner: T }'
}

# However they're nested, a default is refused just if it answers something that's required.
for outer in first last section; do
  for inner in '' first last section; do
    refuses "$unanswered" Sheet "$(wrapped Int 0 $inner $outer)"
    refuses "$unanswered" Sheet "$(wrapped Shift :day $inner $outer)"
    accepts Sheet "$(wrapped 'Int?' none $inner $outer)"
  done

  accepts Sheet "$(wrapped 'List<Section<Int>>' '[]' $outer)"
  accepts Sheet "$(wrapped 'Section<Int>?' none $outer)"
  accepts Sheet "$(wrapped Stops 'Stops {}' $outer)
data Stops { count: Int = 0 }
Stops is Form { count as optional }"
done

# That goes for every kind of field, whose default is $2 when it's blank and $3 when it's filled in.
# Each is tried bare and in each wrapper, and under each kind of rule.
only_starts_blank() {
  for wrappers in '' first last section maybe row 'row row' 'maybe row' 'row last'; do
    accepts Sheet "$(wrapped "$1" "$2" $wrappers)"
    refuses "$unanswered" Sheet "$(wrapped "$1" "$3" $wrappers)"
  done

  stage=Isolated rule='required.for_starting_work()'
  accepts Sheet "$(wrapped "$1" "$2")"
  refuses "$unanswered" Sheet "$(wrapped "$1" "$3")"
  refuses "$unanswered" Sheet "$(wrapped "List<$1>" "[$2, $3]" section)"

  stage=Issued rule=optional
  accepts Sheet "$(wrapped "$1" "$3")"
  accepts Sheet "$(wrapped "$1" "$3" row)"
  refuses "$inner_unanswered" Sheet "$(wrapped "$1" "$3" maybe)"
  refuses "$inner_unanswered" Sheet "$(wrapped "$1" "$3" section row)"
  rule=required
}

only_starts_blank 'Int?' none 0
only_starts_blank 'Shift?' none :day
only_starts_blank Bool false true
only_starts_blank 'Bool?' false true
only_starts_blank Text '" "' '"Ana"'
only_starts_blank 'Text?' '""' '"Ana"'

# A section that requires nothing is complete as it stands, so it would answer for a required list
# or optional by just being there.
remarks='data Remarks { words: Text = "" }
Remarks is Form { words as optional }'

for field in 'Remarks? = Remarks {}' 'List<Remarks> = [Remarks {}]'; do
  refuses "$unanswered" Sheet "$(sheet "$field" required)
$remarks"
  accepts Sheet "$(sheet "$field" optional)
$remarks"
done

# So would one that only asks for something to start work, on any other request.
crew() {
  printf 'data Sheet { crew: %s }\nSheet is Form { crew as %s }\n' "$1" "$2"
  echo 'data Member { name: Text = "" }'
  echo "Member is Form { name as ${3:-required.for_starting_work()} }"
}

stage=Isolated
crew_unanswered='`crew` is required, but its default would pass for an answer.'
refuses "$crew_unanswered Default \`crew\` to []." Sheet "$(crew 'List<Member> = [Member {}]' required)"
refuses "$crew_unanswered Default \`crew\` to none." Sheet "$(crew 'Member? = Member {}' required)"
accepts Sheet "$(crew 'List<Member> = []' required)"
accepts Sheet "$(crew 'List<Member> = [Member {}]' 'required.for_starting_work()')"
accepts Sheet "$(crew 'List<standard.IsolationPoint> = [standard.IsolationPoint {}]' required)"

# Whatever holds it, a blank member can be a default just if its name is required on every request
# that requires the field.
holders='data Team { lead: Member = Member {} }
data Gang { members: List<Member> = [] }'

for request in Isolated:for_starting_work Active:for_extending; do
  stage=${request%:*} sometimes="required.${request#*:}()"
  for field in 'List<Member> = [Member {}]' 'Member? = Member {}' 'List<Member?>? = [Member {}]' \
    '(Member, Member)? = (Member {}, Member {})' 'List<Team> = [Team {}]' \
    'Gang = Gang { members: [Member {}] }'; do
    for rules in "required required" "$sometimes required" "$sometimes $sometimes"; do
      accepts Sheet "$(crew "$field" $rules)
$holders"
    done

    for rules in "required $sometimes" "$sometimes optional"; do
      refuses "$crew_unanswered" Sheet "$(crew "$field" $rules)
$holders"
    done
  done

  # These can't be left out, or needn't be there, so they answer nothing.
  accepts Sheet "$(crew 'Member = Member {}' required "$sometimes")"
  accepts Sheet "$(crew 'List<Member> = [Member {}]' optional "$sometimes")"
done

stage=Issued

# A default is also checked in a form that contains itself.
accepts Sheet 'data Sheet { signer: Text = "", entry: List<Sheet> = [Sheet { entry: [] }] }'
refuses "$unanswered" \
  Sheet 'data Sheet { signer: Text = "", entry: List<Sheet> = [Sheet { signer: "Ana", entry: [] }] }'

# An optional field has to be one that can be left out, so its default has to be within its bounds.
out_of_bounds="\`entry\` can't be left out, since its default is out of bounds:"
refuses "$out_of_bounds entry is 0, but must be at least 1." \
  Sheet "$(sheet 'Int = 0' 'optional.between(1, 12)')"
accepts Sheet "$(sheet 'Int = 0' 'optional.between(0, 12)')"
./main > log 2>&1 || fail "This should have accepted the form with its field left out:"

# Wherever such a default is written, the form either doesn't build or is accepted as it stands.
hours='data Hours { count: Int = 1 }
Hours is Form { count as optional.between(1, 12) }'

for count in 0 1 12 13; do
  for field in "Int = $count" "Int? = $count" "List<Int?> = [none, 5, $count]" \
    "Hours = Hours { count: $count }" "Hours? = Hours { count: $count }" \
    "List<(Hours, Hours)> = [(Hours {}, Hours { count: $count })]"; do
    case $field in
      'Hours ='*) form=$(sheet "$field" required) ;;
      *Hours*) form=$(sheet "$field" optional) ;;
      *) form=$(sheet "$field" 'optional.between(1, 12)') ;;
    esac

    case $count in
      0 | 13) refuses "$out_of_bounds" Sheet "$form
$hours" ;;
      *) accepts Sheet "$form
$hours"
        ./main > log 2>&1 || fail "This should have accepted the form as it stands:" ;;
    esac
  done
done

stage=Isolated
refuses "$out_of_bounds" Sheet "$(sheet 'Int = 0' 'optional.at_least(1).for_starting_work()')"
stage=Issued

# Only a section that can be left out can be optional.
refuses "\`entry\` is declared optional, but can't be left out." \
  Sheet "$(sheet 'standard.GasTest = standard.GasTest {}' optional)"
accepts Sheet "$(sheet 'standard.GasTest? = none' optional)"
accepts Sheet "$(sheet 'List<standard.GasTest> = []' optional)"

# A rule goes on a field, and would be ignored on a choice's case.
on_case="is a choice's case, where a rule would be ignored."
refuses "\`night\` $on_case" Sheet "$(sheet 'Shift? = none' required)
$shift_type
Shift is Form { night as required.at_most(4) }"

# That's so for any rule on any case, however the choice is declared and wherever it's used.
for choice in "$shift_type" 'table Shift | hours: Int { day | 12; night | 8 }'; do
  for field in 'Shift? = none' 'List<(Text, Shift)> = []'; do
    form="$(sheet "$field" optional)
$choice"
    accepts Sheet "$form
Shift is Form"
    for line in 'day as required' 'night as optional' 'day as required.for_starting_work()'; do
      refuses "\`${line%% *}\` $on_case" Sheet "$form
Shift is Form { $line }"
    done
  done
done

refuses "\`night\` $on_case" Sheet "$(sheet 'Shift<Int>? = none' required)
type Shift<T> = day | night
Shift<T> is Form { night as optional }"

# A generic form's rules are only checked once it's used, at any depth.
generic='data Sheet<T: Owned> { entry: T? = none }
Sheet<T: Form> is Form { entry as required.at_most(5) }'

accepts 'Sheet<Int>' "$generic"
refuses "\`entry\` has bounds, but isn't a number." 'Sheet<Text>' "$generic"
refuses "\`entry\` has bounds, but isn't a number." Book "$generic
data Book { sheets: List<Sheet<Text>?> = [] }"

# A rule for starting work can only be on a form that can start work, however deep it is.
watch='data Watch { has_fire_watch: Bool = false, hours: Int? = none }
Watch is Form { has_fire_watch as required.for_starting_work(), hours as required.between(1, 12) }'

for stage in Isolated Suspended; do accepts Watch "$watch"; done
for stage in Issued Active Closed; do
  name=$(echo "$stage" | tr A-Z a-z)
  refuses "\`$name.has_fire_watch\` has a rule for starting work, but the $name stage's form never" \
    Watch "$watch"
done

stage=Issued
refuses '`issued.entry[0].1.has_fire_watch` has a rule for starting work' \
  Sheet "$(sheet 'List<(Text, Watch?)>? = none' optional)
$watch"
refuses '`issued.points` has a rule for starting work' standard.IsolationForm ''

# The search for one ends in a form that contains itself, and takes no form or tuple for another.
accepts Sheet "$(sheet 'List<Sheet?> = []' optional)"
refuses '`issued.last.entry.1.has_fire_watch` has a rule for starting work' Book "$watch
data Page<T: Owned> { entry: T? = none }
data Book {
  annexes: List<Book> = [],
  first: Page<(Text, Text)>? = none,
  last: Page<(Text, Watch)>? = none,
}"

# A rule for extending can only be on the active form, however deep it is.
round='data Round { supervisor: Text = "", h2s: Int? = none }
Round is Form { h2s as required.at_most(10).for_extending() }'

for stage in Issued Isolated Suspended Closed; do
  name=$(echo "$stage" | tr A-Z a-z)
  refuses "\`$name.h2s\` has a rule for extending, but the $name stage's form never" Round "$round"
done

stage=Issued
refuses '`issued.entry[0].1.h2s` has a rule for extending' \
  Sheet "$(sheet 'List<(Text, Round?)>? = none' optional)
$round"
refuses '`issued.oxygen` has a rule for extending' standard.WorkForm ''

stage=Active
accepts Round "$round"
refuses "$unanswered" Sheet "$(sheet 'Int? = 0' 'required.for_extending()')"
refuses "$out_of_bounds" Sheet "$(sheet 'Int = 0' 'optional.at_least(1).for_extending()')"

# No request both starts work and extends a shift, so no form can have a rule that's for both.
both=$(sheet 'Int? = none' 'required.for_starting_work().for_extending()')
refuses '`active.entry` has a rule for starting work' Sheet "$both"
stage=Isolated
refuses '`isolated.entry` has a rule for extending' Sheet "$both"
stage=Issued

# A site's own form needs no line for JSON, and if it never saves a history, JSON needn't be able to
# write the form at all.
accepts Sheet "import json
$(sheet 'Int? = none' required)" 'Console.print(json.encode(permit.history))'
accepts Sheet 'type Sheet { entry: Int? = none }
Sheet is Form { may read, build }'

# A private field's default can't pass for an answer either.
refuses "$unanswered" Sheet 'type Sheet { entry: Int? = 0 }
Sheet is Form { may read, build }'

# Makes the site a timed one, with shifts of $1 and a life of $2.
timed() { limits="time_limits = timing.TimeLimits { longest_shift: $1, life: $2 }"; }

may_work='Console.print("{permit.may_work_at(0)}")'
refuses 'Only a timed permit has shifts.' standard.IssueForm '' "$may_work"
timed 1 1
accepts standard.IssueForm '' "$may_work"
for minutes in 0 -1; do
  timed $minutes 90
  refuses "\`longest_shift\` is $minutes, but must be at least 1." standard.IssueForm ''
  timed 60 $minutes
  refuses "\`life\` is $minutes, but must be at least 1." standard.IssueForm ''
done

# An age goes wherever a bound could, and can't be negative.
timed 60 90
for field in 'Int? = none' 'List<List<Int?>>? = none'; do
  accepts Sheet "$(sheet "$field" 'required.no_older_than(0)')"
  refuses "\`entry\` can't have a negative age." Sheet "$(sheet "$field" 'optional.no_older_than(-1)')"
done

for field in 'Text = ""' 'List<Bool> = []' 'standard.Energy? = none' 'standard.GasTest? = none' \
  '(Int, Int)? = none'; do
  refuses "\`entry\` has an age, but isn't a number." Sheet "$(sheet "$field" 'required.no_older_than(5)')"
done

# Only a timed site can have one, on any stage's form and however deep it is.
untimed="has an age, but the site isn't timed."
samples='data Samples { sampled_at: List<Int> = [] }
Samples is Form { sampled_at as required.no_older_than(5).for_starting_work() }'

stage=Isolated
accepts Samples "$samples"
limits=
refuses "\`isolated.sampled_at\` $untimed" Samples "$samples"

nested="$(sheet 'List<(Text, Reading?)>? = none' optional)
data Reading { annexes: List<Reading> = [], at: Int? = none }
Reading is Form { at as optional.no_older_than(0) }"

for stage in Issued Isolated Active Suspended Closed; do
  timed 60 90
  accepts Sheet "$nested"
  limits=
  refuses "\`$(echo "$stage" | tr A-Z a-z).entry[0].1.at\` $untimed" Sheet "$nested"
done

stage=Issued

# Only `attempt` can change a permit.
refuses 'readonly' standard.IssueForm '' 'permit.stage = :active'
refuses 'readonly' standard.IssueForm '' 'permit.suspended_from = :active'
refuses 'readonly' standard.IssueForm '' 'permit.history.clear()'
refuses 'readonly' standard.IssueForm '' 'permit.timeline.latest = none'
refuses 'private-field' standard.IssueForm '' 'permit = Permit<Site> { ..permit, stage: :active }'
