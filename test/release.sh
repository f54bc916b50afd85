#!/bin/sh
# Releases programs that have long forms of their own. A site's release proves the package's claims
# again for its forms wherever it relies on them, so a proof that only copes with short forms would
# stop the site from shipping.
set -eu

package=$PWD
site=$(mktemp -d)
trap 'rm -rf "$site"' EXIT
cd "$site"
cp "$package/package.stet" .
stet add "$package" plant/permit > log 2>&1 || { cat log; exit 1; }
mkdir src

# Releases a program that has the declarations $2, and hands in a blank Sheet as its issue form.
# That has to be refused for $1 unmet rules.
releases() {
  cat > src/main.stet <<END
import plant/permit { Permit, StageForms }
import plant/permit/standard

$2

pub data Site {}

Site is StageForms {
  Issued = Sheet
  Isolated = standard.IsolationForm
  Active = standard.WorkForm
  Suspended = standard.SuspensionForm
  Closed = standard.ClosureForm
}

fn main() {
  var permit = Permit<Site>.issue()
  permit.attempt(:isolate, :issued(Sheet {})) catch refusal {
    Console.print("{refusal.unmet.size}")
  }
}
END
  { stet check --fix && stet release; } > log 2>&1 || { cat src/main.stet log; exit 1; }
  unmet=$(out/main)
  [ "$unmet" = "$1" ] || { echo "Expected $1 unmet rules, and got: $unmet"; exit 1; }
}

releases 24 "pub data Sheet {
$(seq -f '  is_step_%g_done: Bool = false,' 24)
}"
