#!/bin/sh
# Releases programs that have long forms of their own. A site's release proves the package's claims
# again for its forms wherever it relies on them, so a proof that only copes with short forms would
# stop the site from shipping. The longest proofs take over a minute, so slow/release.sh runs those.
. test/site.sh

# Releases a program that has the declarations $2, and checks that an untouched Sheet has $1 unmet
# rules. The site is timed if $3 gives its limits.
releases() {
  write_counting_program "$2
pub data Signoff { supervisor: Text = \"\" }" "${3:-}"
  run stet check --fix
  run stet release
  finds_unmet "$1"
}

# Prints $1 blank fields, which take each kind in turn. Each has one unmet rule.
fields() {
  for number in $(seq "$1"); do
    case $((number % 8)) in
      0) kind='Bool = false' ;;
      1) kind='Int? = none' ;;
      2) kind='Text = ""' ;;
      3) kind='standard.Energy? = none' ;;
      4) kind='standard.GasTest? = none' ;;
      5) kind='List<standard.IsolationPoint> = []' ;;
      6) kind='(Text, Text)? = none' ;;
      7) kind='Signoff = Signoff {}' ;;
    esac
    echo "  answer_$number: $kind,"
  done
}

# A site that relies on the package gets its proof, for a long form or a deep one.
claim='pub fn isolate(edit permit: Permit<Site>, sheet: Sheet) {
  claim if succeeds { permit.stage is :isolated and sheet.answer_8 }

  permit.attempt(:isolate, :issued(sheet))
}'

# Releases a timed site whose form has $1 fields. Each number and gas test among them has an age.
releases_timed() {
  releases "$1" "import plant/permit/timed
$(echo "$claim" | sed "s/:issued(sheet)/&, at: 0/")
pub data Sheet {
$(fields "$1" | sed 's/standard.GasTest/timed.GasTest/')
}
Sheet is Form {
$(seq -f '  answer_%g as required.no_older_than(30)' 1 8 "$1")
}" "$(timed 60 90)"
}

if [ "${1:-}" = longest ]; then
  releases 100 "$claim
pub data Sheet {
$(fields 100)
}"
  releases_timed 100
  exit
fi

releases 24 "pub data Sheet {
$(seq -f '  is_step_%g_done: Bool = false,' 24)
}"

# A site with no claim and no `is Form` line needs no proof of its forms, so their length doesn't
# matter. long_form.sh has one that declares a rule.
releases 300 "must not panic
pub data Sheet {
$(fields 300)
}"

releases 50 "$claim
pub data Sheet {
$(fields 24)
  annex: Annex = Annex {},
  attachments: List<List<Sheet?>> = [],
}
pub data Annex {
$(fields 24)
  crew: (Text, Text, Text, Text, Text, Text, Text, Text, Text, Text, Text, Text)? = none,
}"

releases_timed 24
