#!/bin/sh
# Releases a program with no claims whose issue form has 300 boxes and a rule, in the way that
# README.md gives: the form is in a package of its own.
set -eu

package=$PWD
top=$(mktemp -d)
trap 'rm -rf "$top"' EXIT
log=$top/log

run() { "$@" > "$log" 2>&1 || { echo "Failed: $*"; cat "$log"; exit 1; }; }

for project in sheets program; do
  mkdir "$top/$project"
  cd "$top/$project"
  cp "$package/package.stet" .
  run stet add "$package" plant/permit
done

mkdir src
cat > src/main.stet <<END
import plant/permit { Permit, StageForms }
import plant/permit/standard
import site/sheets { Sheet }

pub data Site {}

Site is StageForms {
  Issued = Sheet
  Isolated = standard.IsolationForm
  Active = standard.WorkForm
  Suspended = standard.SuspensionForm
  Closed = standard.ClosureForm
}

fn main() {
  var permit = Permit<Site>.issue()
  permit.attempt(:isolate, :issued(Sheet {})) catch refusal {
    Console.print("{refusal.unmet.size}")
  }
}
END

# Writes a form whose first box has the rule $1.
write_form() {
  cat > ../sheets/sheets.stet <<END
pub module

import plant/permit/forms { Form }

pub data Sheet {
$(seq -f '  box_%g: Bool = false,' 300)
}

Sheet is Form { box_1 as forms.$1 }
END
}

# With the rule $1, it releases within a minute, and refuses an untouched form for $2 unmet rules.
releases() {
  write_form "$1"
  run stet add ../sheets site/sheets
  run stet release --time-limit 60
  unmet=$(out/main)
  [ "$unmet" = "$2" ] || { echo "Expected $2 unmet rules, and got: $unmet"; exit 1; }
}

releases required 300
releases optional 299

# A mistake in that form still stops the release, and a check of its package says what it is.
write_form 'required.at_most(1)'
stet add ../sheets site/sheets > "$log" 2>&1 || true
if stet release > "$log" 2>&1; then echo "A box with bounds should have stopped it."; exit 1; fi
grep -qF 'refused' "$log" || { cat "$log"; exit 1; }

cd ../sheets
stet check 2>&1 | tee "$log" | grep -F "\`box_1\` has bounds, but isn't a number." > /dev/null \
  || { cat "$log"; exit 1; }
