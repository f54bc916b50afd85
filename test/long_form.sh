#!/bin/sh
# Releases a program with no claims whose issue form has 300 boxes and a rule, in the way that
# README.md gives: the form is in a package of its own.
. test/site.sh

new_project sheets
write_counting_program 'import site/sheets { Sheet }'

# Writes a form whose first box has the rule $1.
write_form() {
  cat > ../sheets/sheets.stet <<END
pub module

import plant/permit/forms { Form }

pub data Sheet {
$(seq -f '  box_%g: Bool = false,' 300)
}

Sheet is Form { box_1 as forms.$1 }
END
}

# With the rule $1, it releases within a minute, and refuses an untouched form for $2 unmet rules.
releases() {
  write_form "$1"
  run stet add ../sheets site/sheets
  run stet release --time-limit 60
  finds_unmet "$2"
}

releases required 300
releases optional 299

# A mistake in that form still stops the release, and a check of its package says what it is.
write_form 'required.at_most(1)'
stet add ../sheets site/sheets > "$log" 2>&1 || true
if stet release > "$log" 2>&1; then fail "A box with bounds should have stopped the release:"; fi
grep -qF 'refused' "$log" || fail "The release should have been refused:"

cd ../sheets
stet check > "$log" 2>&1 || true
grep -qF "\`box_1\` has bounds, but isn't a number." "$log" || fail "The check should have said why:"
