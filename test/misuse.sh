#!/bin/sh
# Builds small programs against the package, as a site would, and checks that each misuse stops the
# build for the right reason.
set -eu

package=$PWD
site=$(mktemp -d)
trap 'rm -rf "$site"' EXIT
cd "$site"
cp "$package/package.stet" .
stet add "$package" plant/permit > log 2>&1 || { cat log; exit 1; }

# Builds a program that has the declarations $2, and hands in a $1 as its issue form. $3 is an extra
# line for its main.
build() {
  cat > main.stet <<END
import plant/permit { Permit, StageForms }
import plant/permit/forms { Form, optional, required }
import plant/permit/standard

$2

data Site {}

Site is StageForms {
  Issued = $1
  Isolated = standard.IsolationForm
  Active = standard.WorkForm
  Suspended = standard.SuspensionForm
  Closed = standard.ClosureForm
}

fn main() {
  var permit = Permit<Site>.issue()
  permit.attempt(:isolate, :issued($1 {}))
  ${3:-}
}
END
  stet build main.stet --dev -o main > log 2>&1
}

fail() {
  echo "$1"
  cat main.stet log
  exit 1
}

accepts() {
  build "$@" || fail "This should have been built:"
}

refuses() {
  reason=$1
  shift
  if build "$@"; then fail "This should have stopped the build:"; fi
  grep -qF -- "$reason" log || fail "This should have been refused with: $reason"
}

# A form whose one field has the type $1 and the rule $2.
sheet() {
  printf 'data Sheet { entry: %s }\nSheet is Form { entry as %s }\n' "$1" "$2"
}

accepts Sheet "$(sheet 'Int? = none' 'required.between(5, 5)')"
refuses "\`entry\` can't be between 6 and 5." Sheet "$(sheet 'Int? = none' 'required.between(6, 5)')"
refuses "\`entry\` can't be between 6 and 5." \
  Sheet "$(sheet 'Int? = none' 'optional.at_most(5).at_least(6)')"
refuses "\`entry\` has bounds, but isn't a number." Sheet "$(sheet 'Text = ""' 'required.at_least(1)')"
refuses "\`entry\` has bounds, but isn't a number." Sheet "$(sheet 'Text = ""' 'required.at_most(1)')"

# A default mustn't pass for a required reading or choice.
unanswered='`entry` is required, but its default would pass for an answer.'
shift_type='type Shift = day | night'

refuses "$unanswered" Sheet "$(sheet 'Int = 0' 'required.between(0, 50)')"
refuses "$unanswered" Sheet "$(sheet 'Shift = :day' required)
$shift_type"
refuses "$unanswered" Sheet "$(sheet 'Tenths = 0' required)
type Tenths = Int where 0 <= it <= 1000"
refuses "$unanswered" Sheet 'data Sheet { entry: Int = 0 }'
accepts Sheet "$(sheet 'Int = 0' 'optional.between(0, 50)')"
accepts Sheet "$(sheet 'Shift? = none' required)
$shift_type"

# Nor may the default of a section that holds one.
refuses "$unanswered" Sheet "$(sheet 'Gas = Gas { flammable: 0 }' required)
data Gas { flammable: Int, tested_by: Text = \"\" }
Gas is Form { flammable as required.between(0, 50) }"

# Puts $type and its $value inside one more tuple or section.
wrap() {
  case $1 in
    first) type="($type, Text)" value="($value, \"\")" ;;
    last) type="(Text, $type)" value="(\"\", $value)" ;;
    section) type="Section<$type>" value="Section { inner: $value }" ;;
  esac
}

# A form whose one field holds a $1 with the default $2, inside the wrappers that follow.
wrapped() {
  type=$1 value=$2
  shift 2
  for wrapper in "$@"; do wrap "$wrapper"; done
  sheet "$type = $value" required
  echo "$shift_type"
  echo 'data Section<T: Owned> { signer: Text = "", inner: T }'
}

# However they're nested, a default is refused just if it answers something that's required.
for outer in first last section; do
  for inner in '' first last section; do
    refuses "$unanswered" Sheet "$(wrapped Int 0 $inner $outer)"
    refuses "$unanswered" Sheet "$(wrapped Shift :day $inner $outer)"
    accepts Sheet "$(wrapped 'Int?' none $inner $outer)"
  done

  accepts Sheet "$(wrapped 'List<Section<Int>>' '[]' $outer)"
  accepts Sheet "$(wrapped 'Section<Int>?' none $outer)"
  accepts Sheet "$(wrapped Stops 'Stops {}' $outer)
data Stops { count: Int = 0 }
Stops is Form { count as optional }"
done

# Only a section that can be left out can be optional.
refuses "\`entry\` is declared optional, but can't be left out." \
  Sheet "$(sheet 'standard.GasTest = standard.GasTest {}' optional)"
accepts Sheet "$(sheet 'standard.GasTest? = none' optional)"
accepts Sheet "$(sheet 'List<standard.GasTest> = []' optional)"

# A generic form's rules are only checked once it's used, at any depth.
generic='data Sheet<T: Owned> { entry: T? = none }
Sheet<T: Form> is Form { entry as required.at_most(5) }'

accepts 'Sheet<Int>' "$generic"
refuses "\`entry\` has bounds, but isn't a number." 'Sheet<Text>' "$generic"
refuses "\`entry\` has bounds, but isn't a number." Book "$generic
data Book { sheets: List<Sheet<Text>?> = [] }"

# A site's own form needs no line for JSON, and if it never saves a history, JSON needn't be able to
# write the form at all.
accepts Sheet "import json
$(sheet 'Int? = none' required)" 'Console.print(json.encode(permit.history))'
accepts Sheet 'type Sheet { entry: Int? = none }
Sheet is Form { may read }'

# Only `attempt` can change a permit.
refuses 'readonly' standard.IssueForm '' 'permit.stage = :active'
refuses 'readonly' standard.IssueForm '' 'permit.suspended_from = :active'
refuses 'readonly' standard.IssueForm '' 'permit.history.clear()'
refuses 'private-field' standard.IssueForm '' 'permit = Permit<Site> { ..permit, stage: :active }'
