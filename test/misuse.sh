#!/bin/sh
# Builds small programs against the package, as a site would, and checks that each misuse stops the
# build for the right reason.
. test/build.sh

accepts Issued Sheet "$(sheet 'Int? = none' 'required.between(5, 5)')"
refuses "\`entry\` can't be between 6 and 5." \
  Issued Sheet "$(sheet 'Int? = none' 'required.between(6, 5)')"
refuses "\`entry\` can't be between 6 and 5." \
  Issued Sheet "$(sheet 'Int? = none' 'optional.at_most(5).at_least(6)')"
refuses "\`entry\` has bounds, but isn't a number." \
  Issued Sheet "$(sheet 'Text = ""' 'required.at_least(1)')"
refuses "\`entry\` has bounds, but isn't a number." \
  Issued Sheet "$(sheet 'Text = ""' 'required.at_most(1)')"

# A default mustn't pass for a required reading or choice.
shift_type='type Shift = day | night'

refuses "$unanswered" Issued Sheet "$(sheet 'Int = 0' 'required.between(0, 50)')"
refuses "$unanswered" Issued Sheet "$(sheet 'Shift = :day' required)
$shift_type"
refuses "$unanswered" Issued Sheet "$(sheet 'Tenths = 0' required)
type Tenths = Int where 0 <= it <= 1000"
refuses "$unanswered" Issued Sheet 'data Sheet { entry: Int = 0 }'
accepts Issued Sheet "$(sheet 'Int = 0' 'optional.between(0, 50)')"
accepts Issued Sheet "$(sheet 'Shift? = none' required)
$shift_type"

# Nor may the default of a section that holds one.
refuses "$unanswered" Issued Sheet "$(sheet 'Gas = Gas { flammable: 0 }' required)
data Gas { flammable: Int, tested_by: Text = \"\" }
Gas is Form { flammable as required.between(0, 50) }"

# Nor may a default that could be cleared, since nothing shows whether anyone looked at it.
refuses "$unanswered" Issued Sheet "$(sheet 'Int? = 0' 'required.between(0, 50)')"
for field in 'Int? = 0' 'Bool = true' 'Text = "Ana"' 'standard.Energy? = :chemical' \
  'List<Int> = [0]' '(Text, Text) = ("Ana", "")' \
  'standard.GasTest = standard.GasTest { oxygen: 209 }' \
  'standard.GasTest? = standard.GasTest { oxygen: 209 }'; do
  refuses "$unanswered" Issued Sheet "$(sheet "$field" required)"
done

# The error says which field it is, and what to write.
refuses 'Default `entry` to none, and add `?` to its type.' \
  Issued Sheet "$(sheet 'Int = 0' required)"
refuses 'Default `entry` to none.' Issued Sheet "$(sheet 'Int? = 0' required)"
refuses 'Default `entry` to false.' Issued Sheet "$(sheet 'Bool = true' required)"
refuses 'Default `entry` to [].' Issued Sheet "$(sheet 'List<Int> = [0]' required)"
refuses 'Default `entry[1].0` to "".' \
  Issued Sheet "$(sheet 'List<(Text, Text)> = [("", ""), ("Ana", "")]' required)"

inner_unanswered='`entry` is optional, but its default would pass for a required answer inside it.'
refuses "$inner_unanswered" \
  Issued Sheet "$(sheet 'standard.GasTest? = standard.GasTest { oxygen: 209 }' optional)"
accepts Issued Sheet "$(sheet 'standard.GasTest = standard.GasTest {}' required)"
accepts Issued Sheet \
  "$(sheet 'List<standard.IsolationPoint> = [standard.IsolationPoint {}]' required)"
accepts Issued Sheet "$(sheet 'Text = "None"' optional)"

# wrapped RULE TYPE DEFAULT [WRAPPER...]
#
# A form whose one field has RULE, and holds a TYPE with its DEFAULT. Each wrapper puts that inside
# one more tuple, section or list.
wrapped() (
  rule=$1 type=$2 value=$3
  shift 3
  for wrapper in "$@"; do
    case $wrapper in
      first) type="($type, Text)" value="($value, \"\")" ;;
      last) type="(Text, $type)" value="(\"\", $value)" ;;
      section) type="Section<$type>" value="Section { inner: $value }" ;;
      maybe) type="Section<$type>?" value="Section { inner: $value }" ;;
      row) type="List<$type>" value="[$value]" ;;
    esac
  done

  sheet "$type = $value" "$rule"
  echo "$shift_type"
  echo 'data Section<T: Owned> { signer: Text = "", inner: T }'
)

# However they're nested, a default is refused just if it answers something that's required.
for outer in first last section; do
  for inner in '' first last section; do
    refuses "$unanswered" Issued Sheet "$(wrapped required Int 0 $inner $outer)"
    refuses "$unanswered" Issued Sheet "$(wrapped required Shift :day $inner $outer)"
    accepts Issued Sheet "$(wrapped required 'Int?' none $inner $outer)"
  done

  accepts Issued Sheet "$(wrapped required 'List<Section<Int>>' '[]' $outer)"
  accepts Issued Sheet "$(wrapped required 'Section<Int>?' none $outer)"
  accepts Issued Sheet "$(wrapped required Stops 'Stops {}' $outer)
data Stops { count: Int = 0 }
Stops is Form { count as optional }"
done

# That goes for every kind of field, whose default is $2 when it's blank and $3 when it's filled in.
# Each is tried bare and in each wrapper, and under each kind of rule.
only_starts_blank() {
  for wrappers in '' first last section maybe row 'row row' 'maybe row' 'row last'; do
    accepts Issued Sheet "$(wrapped required "$1" "$2" $wrappers)"
    refuses "$unanswered" Issued Sheet "$(wrapped required "$1" "$3" $wrappers)"
  done

  starting='required.for_starting_work()'
  accepts Isolated Sheet "$(wrapped "$starting" "$1" "$2")"
  refuses "$unanswered" Isolated Sheet "$(wrapped "$starting" "$1" "$3")"
  refuses "$unanswered" Isolated Sheet "$(wrapped "$starting" "List<$1>" "[$2, $3]" section)"

  accepts Issued Sheet "$(wrapped optional "$1" "$3")"
  accepts Issued Sheet "$(wrapped optional "$1" "$3" row)"
  refuses "$inner_unanswered" Issued Sheet "$(wrapped optional "$1" "$3" maybe)"
  refuses "$inner_unanswered" Issued Sheet "$(wrapped optional "$1" "$3" section row)"
}

only_starts_blank 'Int?' none 0
only_starts_blank 'Shift?' none :day
only_starts_blank Bool false true
only_starts_blank 'Bool?' false true
only_starts_blank Text '" "' '"Ana"'
only_starts_blank 'Text?' '""' '"Ana"'

# A section that requires nothing is complete as it stands, so it would answer for a required list
# or optional by just being there.
remarks='data Remarks { words: Text = "" }
Remarks is Form { words as optional }'

for field in 'Remarks? = Remarks {}' 'List<Remarks> = [Remarks {}]'; do
  refuses "$unanswered" Issued Sheet "$(sheet "$field" required)
$remarks"
  accepts Issued Sheet "$(sheet "$field" optional)
$remarks"
done

# So would one that only asks for something to start work, on any other request.
crew() {
  printf 'data Sheet { crew: %s }\nSheet is Form { crew as %s }\n' "$1" "$2"
  echo 'data Member { name: Text = "" }'
  echo "Member is Form { name as ${3:-required.for_starting_work()} }"
}

crew_unanswered='`crew` is required, but its default would pass for an answer.'
refuses "$crew_unanswered Default \`crew\` to []." \
  Isolated Sheet "$(crew 'List<Member> = [Member {}]' required)"
refuses "$crew_unanswered Default \`crew\` to none." \
  Isolated Sheet "$(crew 'Member? = Member {}' required)"
accepts Isolated Sheet "$(crew 'List<Member> = []' required)"
accepts Isolated Sheet "$(crew 'List<Member> = [Member {}]' 'required.for_starting_work()')"
accepts Isolated Sheet \
  "$(crew 'List<standard.IsolationPoint> = [standard.IsolationPoint {}]' required)"

# Whatever holds it, a blank member can be a default just if its name is required on every request
# that requires the field.
holders='data Team { lead: Member = Member {} }
data Gang { members: List<Member> = [] }'

for request in Isolated:for_starting_work Active:for_extending; do
  stage=${request%:*} sometimes="required.${request#*:}()"
  for field in 'List<Member> = [Member {}]' 'Member? = Member {}' 'List<Member?>? = [Member {}]' \
    '(Member, Member)? = (Member {}, Member {})' 'List<Team> = [Team {}]' \
    'Gang = Gang { members: [Member {}] }'; do
    for rules in "required required" "$sometimes required" "$sometimes $sometimes"; do
      accepts $stage Sheet "$(crew "$field" $rules)
$holders"
    done

    for rules in "required $sometimes" "$sometimes optional"; do
      refuses "$crew_unanswered" $stage Sheet "$(crew "$field" $rules)
$holders"
    done
  done

  # These can't be left out, or needn't be there, so they answer nothing.
  accepts $stage Sheet "$(crew 'Member = Member {}' required "$sometimes")"
  accepts $stage Sheet "$(crew 'List<Member> = [Member {}]' optional "$sometimes")"
done

# A default is also checked in a form that contains itself.
accepts Issued Sheet 'data Sheet { signer: Text = "", entry: List<Sheet> = [Sheet { entry: [] }] }'
refuses "$unanswered" Issued Sheet \
  'data Sheet { signer: Text = "", entry: List<Sheet> = [Sheet { signer: "Ana", entry: [] }] }'

# An optional field has to be one that can be left out, so its default has to be within its bounds.
out_of_bounds="\`entry\` can't be left out, since its default is out of bounds:"
refuses "$out_of_bounds entry is 0, but must be at least 1." \
  Issued Sheet "$(sheet 'Int = 0' 'optional.between(1, 12)')"
accepts Issued Sheet "$(sheet 'Int = 0' 'optional.between(0, 12)')"
run ./main  # It fails unless the untouched form is accepted.

# Wherever such a default is written, the form either doesn't build or is accepted as it stands.
hours='data Hours { count: Int = 1 }
Hours is Form { count as optional.between(1, 12) }'

for count in 0 1 12 13; do
  for field in "Int = $count" "Int? = $count" "List<Int?> = [none, 5, $count]" \
    "Hours = Hours { count: $count }" "Hours? = Hours { count: $count }" \
    "List<(Hours, Hours)> = [(Hours {}, Hours { count: $count })]"; do
    case $field in
      'Hours ='*) form=$(sheet "$field" required) ;;
      *Hours*) form=$(sheet "$field" optional) ;;
      *) form=$(sheet "$field" 'optional.between(1, 12)') ;;
    esac

    case $count in
      0 | 13) refuses "$out_of_bounds" Issued Sheet "$form
$hours" ;;
      *) accepts Issued Sheet "$form
$hours"
        run ./main ;;
    esac
  done
done

refuses "$out_of_bounds" \
  Isolated Sheet "$(sheet 'Int = 0' 'optional.at_least(1).for_starting_work()')"

# Only a section that can be left out can be optional.
refuses "\`entry\` is declared optional, but can't be left out." \
  Issued Sheet "$(sheet 'standard.GasTest = standard.GasTest {}' optional)"
accepts Issued Sheet "$(sheet 'standard.GasTest? = none' optional)"
accepts Issued Sheet "$(sheet 'List<standard.GasTest> = []' optional)"

# A rule goes on a field, and would be ignored on a choice's case.
on_case="is a choice's case, where a rule would be ignored."
refuses "\`night\` $on_case" Issued Sheet "$(sheet 'Shift? = none' required)
$shift_type
Shift is Form { night as required.at_most(4) }"

# That's so for any rule on any case, however the choice is declared and wherever it's used.
for choice in "$shift_type" 'table Shift | hours: Int { day | 12; night | 8 }'; do
  for field in 'Shift? = none' 'List<(Text, Shift)> = []'; do
    form="$(sheet "$field" optional)
$choice"
    accepts Issued Sheet "$form
Shift is Form"
    for line in 'day as required' 'night as optional' 'day as required.for_starting_work()'; do
      refuses "\`${line%% *}\` $on_case" Issued Sheet "$form
Shift is Form { $line }"
    done
  done
done

refuses "\`night\` $on_case" Issued Sheet "$(sheet 'Shift<Int>? = none' required)
type Shift<T> = day | night
Shift<T> is Form { night as optional }"

# A generic form's rules are only checked once it's used, at any depth.
generic='data Sheet<T: Owned> { entry: T? = none }
Sheet<T: Form> is Form { entry as required.at_most(5) }'

accepts Issued 'Sheet<Int>' "$generic"
refuses "\`entry\` has bounds, but isn't a number." Issued 'Sheet<Text>' "$generic"
refuses "\`entry\` has bounds, but isn't a number." Issued Book "$generic
data Book { sheets: List<Sheet<Text>?> = [] }"

# A rule for starting work can only be on a form that can start work, however deep it is.
watch='data Watch { has_fire_watch: Bool = false, hours: Int? = none }
Watch is Form { has_fire_watch as required.for_starting_work(), hours as required.between(1, 12) }'

for stage in Isolated Suspended; do accepts $stage Watch "$watch"; done
for stage in Issued Active Closed; do
  name=$(lower $stage)
  refuses "\`$name.has_fire_watch\` has a rule for starting work, but the $name stage's form never" \
    $stage Watch "$watch"
done

refuses '`issued.entry[0].1.has_fire_watch` has a rule for starting work' \
  Issued Sheet "$(sheet 'List<(Text, Watch?)>? = none' optional)
$watch"
refuses '`issued.points` has a rule for starting work' Issued standard.IsolationForm ''

# The search for one ends in a form that contains itself, and takes no form or tuple for another.
accepts Issued Sheet "$(sheet 'List<Sheet?> = []' optional)"
refuses '`issued.last.entry.1.has_fire_watch` has a rule for starting work' Issued Book "$watch
data Page<T: Owned> { entry: T? = none }
data Book {
  annexes: List<Book> = [],
  first: Page<(Text, Text)>? = none,
  last: Page<(Text, Watch)>? = none,
}"

# A rule for extending can only be on the active form, however deep it is.
round='data Round { supervisor: Text = "", h2s: Int? = none }
Round is Form { h2s as required.at_most(10).for_extending() }'

for stage in Issued Isolated Suspended Closed; do
  name=$(lower $stage)
  refuses "\`$name.h2s\` has a rule for extending, but the $name stage's form never" \
    $stage Round "$round"
done

refuses '`issued.entry[0].1.h2s` has a rule for extending' \
  Issued Sheet "$(sheet 'List<(Text, Round?)>? = none' optional)
$round"
refuses '`issued.oxygen` has a rule for extending' Issued standard.WorkForm ''

accepts Active Round "$round"
refuses "$unanswered" Active Sheet "$(sheet 'Int? = 0' 'required.for_extending()')"
refuses "$out_of_bounds" Active Sheet "$(sheet 'Int = 0' 'optional.at_least(1).for_extending()')"

# No request both starts work and extends a shift, so no form can have a rule that's for both.
both=$(sheet 'Int? = none' 'required.for_starting_work().for_extending()')
refuses '`active.entry` has a rule for starting work' Active Sheet "$both"
refuses '`isolated.entry` has a rule for extending' Isolated Sheet "$both"

# A site's own form needs no line for JSON, and if it never saves a history, JSON needn't be able to
# write the form at all.
accepts Issued Sheet "import json
$(sheet 'Int? = none' required)" '' 'Console.print(json.encode(permit.history))'
accepts Issued Sheet 'type Sheet { entry: Int? = none }
Sheet is Form { may read, build }'

# That goes for a `data` form too, since JSON can't write every one.
nested_optionals=$(sheet 'List<Int??> = []' optional)
accepts Issued Sheet "$nested_optionals"
refuses 'null would mean both none and a value that is null' Issued Sheet "import json
$nested_optionals" '' 'Console.print(json.encode(permit.history))'

# A private field's default has to be shown to the build, and can't pass for an answer either.
refuses 'may read, build' Issued Sheet 'type Sheet { entry: Int? = none }
Sheet is Form { may read }'
refuses "$unanswered" Issued Sheet 'type Sheet { entry: Int? = 0 }
Sheet is Form { may read, build }'

# Only a timed site has shifts, and each of its limits has to be at least a minute.
may_work='Console.print("{permit.may_work_at(0)}")'
refuses 'Only a timed permit has shifts.' Issued standard.IssueForm '' '' "$may_work"
accepts Issued standard.IssueForm '' "$(timed 1 1)" "$may_work"
for minutes in 0 -1; do
  refuses "\`longest_shift\` is $minutes, but must be at least 1." \
    Issued standard.IssueForm '' "$(timed $minutes 90)"
  refuses "\`life\` is $minutes, but must be at least 1." \
    Issued standard.IssueForm '' "$(timed 60 $minutes)"
done

# An age goes wherever a bound could, and can't be negative.
for field in 'Int? = none' 'List<List<Int?>>? = none'; do
  accepts Issued Sheet "$(sheet "$field" 'required.no_older_than(0)')" "$(timed 60 90)"
  refuses "\`entry\` can't have a negative age." \
    Issued Sheet "$(sheet "$field" 'optional.no_older_than(-1)')" "$(timed 60 90)"
done

for field in 'Text = ""' 'List<Bool> = []' 'standard.Energy? = none' 'standard.GasTest? = none' \
  '(Int, Int)? = none'; do
  refuses "\`entry\` has an age, but isn't a number." \
    Issued Sheet "$(sheet "$field" 'required.no_older_than(5)')" "$(timed 60 90)"
done

# Only a timed site can have one, on any stage's form and however deep it is.
untimed="has an age, but the site isn't timed."
samples='data Samples { sampled_at: List<Int> = [] }
Samples is Form { sampled_at as required.no_older_than(5).for_starting_work() }'

accepts Isolated Samples "$samples" "$(timed 60 90)"
refuses "\`isolated.sampled_at\` $untimed" Isolated Samples "$samples"

nested="$(sheet 'List<(Text, Reading?)>? = none' optional)
data Reading { annexes: List<Reading> = [], at: Int? = none }
Reading is Form { at as optional.no_older_than(0) }"

for stage in Issued Isolated Active Suspended Closed; do
  accepts $stage Sheet "$nested" "$(timed 60 90)"
  refuses "\`$(lower $stage).entry[0].1.at\` $untimed" $stage Sheet "$nested"
done

# Only `attempt` can change a permit.
for line in 'permit.stage = :active' 'permit.suspended_from = :active' 'permit.history.clear()' \
  'permit.timeline.latest = none'; do
  refuses readonly Issued standard.IssueForm '' '' "$line"
done

refuses private-field \
  Issued standard.IssueForm '' '' 'permit = Permit<Site> { ..permit, stage: :active }'
