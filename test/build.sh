# Sourced by the scripts that check what stops a site's build. A case says all that it depends on:
#
#     accepts STAGE FORM DECLARATIONS [LIMITS [LINE]]
#     refuses REASON STAGE FORM DECLARATIONS [LIMITS [LINE]]
#
# Each builds a program that has the DECLARATIONS, and hands in an untouched FORM as the form of
# STAGE. The site is untimed unless LIMITS is a line from `timed`. LINE is added to the end of main.
. test/site.sh

build() {
  case $1 in
    Closed) request=":close($2 {}), :issued(standard.IssueForm {})" ;;
    *) request=":suspend, :$(lower "$1")($2 {})" ;;
  esac

  write_program "$1" "$2" "$3" "${4:-}" "permit.attempt($request)
  ${5:-}"
  stet build src/main.stet --dev -o main > "$log" 2>&1
}

accepts() {
  build "$@" || fail "This should have been built:"
}

refuses() {
  reason=$1
  shift
  if build "$@"; then fail "This should have stopped the build:"; fi
  grep -qF -- "$reason" "$log" || fail "This should have been refused with: $reason"
}

# A form whose one field has the type $1 and the rule $2.
sheet() {
  printf 'data Sheet { entry: %s }\nSheet is Form { entry as %s }\n' "$1" "$2"
}

# Why that form is refused if its default answers its field.
unanswered='`entry` is required, but its default would pass for an answer.'
