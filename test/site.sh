# Sourced by each script here, to try the package as a site would. It makes a scratch project that
# has the package, and moves to it.
set -eu

package=$PWD
scratch=$(mktemp -d)
log=$scratch/log
trap 'rm -rf "$scratch"' EXIT

# Ends the script with the message $1, the program, and what the last command printed.
fail() {
  echo "$1"
  if [ -f src/main.stet ]; then cat src/main.stet; fi
  cat "$log"
  exit 1
}

# Runs a command that has to succeed.
run() { "$@" > "$log" 2>&1 || fail "This should have worked: $*"; }

# Makes the project $1 in the scratch folder, and adds the package to it.
new_project() (
  mkdir "$scratch/$1"
  cd "$scratch/$1"
  cp "$package/package.stet" .
  run stet add "$package" plant/permit
)

lower() { echo "$1" | tr A-Z a-z; }

# The line that makes a site timed, with shifts of $1 and a life of $2.
timed() { echo "time_limits = timing.TimeLimits { longest_shift: $1, life: $2 }"; }

# write_program STAGE FORM DECLARATIONS LIMITS REQUESTS
#
# The site has FORM at STAGE, and the standard forms at the others. LIMITS is a line from `timed`,
# or is empty. REQUESTS is the rest of main, which begins with a new `permit`.
write_program() {
  cat > src/main.stet <<END
import plant/permit { Permit, StageForms }
import plant/permit/forms { Form, optional, required }
import plant/permit/standard
import plant/permit/timing

$3

pub data Site {}

Site is StageForms {
$(form_line Issued IssueForm "$1" "$2")
$(form_line Isolated IsolationForm "$1" "$2")
$(form_line Active WorkForm "$1" "$2")
$(form_line Suspended SuspensionForm "$1" "$2")
$(form_line Closed ClosureForm "$1" "$2")
  $4
}

fn main() {
  var permit = Permit<Site>.issue()
  $5
}
END
}

# The line that gives the stage $1 the standard form $2, or the form $4 if that stage is $3.
form_line() {
  if [ "$1" = "$3" ]; then echo "  $1 = $4"; else echo "  $1 = standard.$2"; fi
}

# Writes a program that hands in an untouched Sheet as its issue form, and prints how many rules are
# unmet. It has the declarations $1, and the site is timed if $2 gives its limits.
write_counting_program() {
  write_program Issued Sheet "$1" "${2:-}" \
    "permit.attempt(:isolate, :issued(Sheet {})${2:+, at: 0}) catch refusal {
    Console.print(\"{refusal.unmet.size}\")
  }"
}

# Checks that the release of such a program finds $1 unmet rules.
finds_unmet() {
  run out/main
  [ "$(cat "$log")" = "$1" ] || fail "This should have found $1 unmet rules:"
}

new_project site
cd "$scratch/site"
mkdir src
