# Sourced by the scripts that check what stops a site's build. It makes a site, and moves to it.
set -eu

package=$PWD
site=$(mktemp -d)
trap 'rm -rf "$site"' EXIT
cd "$site"
cp "$package/package.stet" .
stet add "$package" plant/permit > log 2>&1 || { cat log; exit 1; }

stage=Issued
limits=

# Builds a program that has the declarations $2, and hands in a $1 as the form of $stage. $3 is an
# extra line for its main, and $limits is one for its site.
build() {
  case $stage in
    Closed) request=":close($1 {}), :issued(standard.IssueForm {})" ;;
    *) request=":suspend, :$(echo "$stage" | tr A-Z a-z)($1 {})" ;;
  esac

  cat > main.stet <<END
import plant/permit { Permit, StageForms }
import plant/permit/forms { Form, optional, required }
import plant/permit/standard
import plant/permit/timing

$2

data Site {}

Site is StageForms {
$(form_at Issued IssueForm "$1")
$(form_at Isolated IsolationForm "$1")
$(form_at Active WorkForm "$1")
$(form_at Suspended SuspensionForm "$1")
$(form_at Closed ClosureForm "$1")
  $limits
}

fn main() {
  var permit = Permit<Site>.issue()
  permit.attempt($request)
  ${3:-}
}
END
  stet build main.stet --dev -o main > log 2>&1
}

# The line that gives the stage $1 the standard form $2, or the form $3 if it's $stage.
form_at() {
  if [ "$1" = "$stage" ]; then echo "  $1 = $3"; else echo "  $1 = standard.$2"; fi
}

fail() {
  echo "$1"
  cat main.stet log
  exit 1
}

accepts() {
  build "$@" || fail "This should have been built:"
}

refuses() {
  reason=$1
  shift
  if build "$@"; then fail "This should have stopped the build:"; fi
  grep -qF -- "$reason" log || fail "This should have been refused with: $reason"
}

# A form whose one field has the type $1 and the rule $2.
sheet() {
  printf 'data Sheet { entry: %s }\nSheet is Form { entry as %s }\n' "$1" "$2"
}
