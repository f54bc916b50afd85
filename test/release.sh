#!/bin/sh
# Releases programs that have long forms of their own. A site's release proves the package's claims
# again for its forms wherever it relies on them, so a proof that only copes with short forms would
# stop the site from shipping.
set -eu

package=$PWD
site=$(mktemp -d)
trap 'rm -rf "$site"' EXIT
cd "$site"
cp "$package/package.stet" .
stet add "$package" plant/permit > log 2>&1 || { cat log; exit 1; }
mkdir src

# Releases a program that has the declarations $2, and hands in a blank Sheet as its issue form.
# That has to be refused for $1 unmet rules.
releases() {
  cat > src/main.stet <<END
import plant/permit { Permit, StageForms }
import plant/permit/standard

$2

pub data Site {}

Site is StageForms {
  Issued = Sheet
  Isolated = standard.IsolationForm
  Active = standard.WorkForm
  Suspended = standard.SuspensionForm
  Closed = standard.ClosureForm
}

fn main() {
  var permit = Permit<Site>.issue()
  permit.attempt(:isolate, :issued(Sheet {})) catch refusal {
    Console.print("{refusal.unmet.size}")
  }
}
END
  { stet check --fix && stet release; } > log 2>&1 || { cat src/main.stet log; exit 1; }
  unmet=$(out/main)
  [ "$unmet" = "$1" ] || { echo "Expected $1 unmet rules, and got: $unmet"; exit 1; }
}

releases 24 "pub data Sheet {
$(seq -f '  is_step_%g_done: Bool = false,' 24)
}"

# Prints $1 blank fields, which take each kind in turn. Each has one unmet rule.
fields() {
  for number in $(seq "$1"); do
    case $((number % 8)) in
      0) kind='Bool = false' ;;
      1) kind='Int? = none' ;;
      2) kind='Text = ""' ;;
      3) kind='standard.Energy? = none' ;;
      4) kind='standard.GasTest? = none' ;;
      5) kind='List<standard.IsolationPoint> = []' ;;
      6) kind='(Text, Text)? = none' ;;
      7) kind='standard.WorkForm = standard.WorkForm {}' ;;
    esac
    echo "  answer_$number: $kind,"
  done
}

# A site that claims nothing needs no proof of its forms, so their length doesn't matter.
releases 300 "must not panic
pub data Sheet {
$(fields 300)
}"

# One that does rely on the package gets its proof, for a long form or a deep one.
claim='pub fn isolate(edit permit: Permit<Site>, sheet: Sheet) {
  claim if succeeds { permit.stage is :isolated and sheet.answer_8 }

  permit.attempt(:isolate, :issued(sheet))
}'

releases 100 "$claim
pub data Sheet {
$(fields 100)
}"

releases 50 "$claim
pub data Sheet {
$(fields 24)
  annex: Annex = Annex {},
  attachments: List<List<Sheet?>> = [],
}
pub data Annex {
$(fields 24)
  crew: (Text, Text, Text, Text, Text, Text, Text, Text, Text, Text, Text, Text)? = none,
}"
