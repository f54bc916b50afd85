#!/bin/sh
# Checks what stops the build where a site writes a type's `faults` itself.
. test/build.sh

# A type whose `faults` the site wrote is still a field, and its default goes by what that finds.
signature='import plant/permit/forms { Fault, Flaw, Rule, RuleKind }
data Signature { name: Text }
Signature is Form {
  fn faults(self, rule: Rule, field: Str) -> List<Fault> { @name.faults(rule, field) }
  spec fn meets(self, rule: Rule) -> Bool { @name.meets(rule) }
  spec fn has_fault(self, rule: Rule, field: [u8], fault: Fault) -> Bool {
    @name.has_fault(rule, field, fault)
  }

  has_usable_rules = true
  fn find_flaw(self, rule: Rule, field: Str) -> Flaw? { forms.find_plain_flaw(self, rule, field) }
  fn find_field(_kind: RuleKind, _field: Str, edit _seen: List<Text>) -> Text? { none }
}'

accepts Issued Sheet "$signature
$(sheet 'Signature = Signature { name: "" }' required)"
refuses "$unanswered" Issued Sheet "$signature
$(sheet 'Signature = Signature { name: "Ana" }' required)"

# A type Probe that passes its checking on to a $1 with the default $2. $3 adds to its line.
probe() {
  cat <<END
import plant/permit/forms { Fault, Flaw, Rule, RuleKind }
import plant/permit/timed
data Watch { has_fire_watch: Bool = false }
Watch is Form { has_fire_watch as required.for_starting_work() }

data Probe { inner: $1 = $2 }
Probe is Form {
  fn faults(self, rule: Rule, field: Str) -> List<Fault> { @inner.faults(rule, field) }
  spec fn meets(self, rule: Rule) -> Bool { @inner.meets(rule) }
  spec fn has_fault(self, rule: Rule, field: [u8], fault: Fault) -> Bool {
    @inner.has_fault(rule, field, fault)
  }
${3:-}
}
END
}

# One that doesn't pass the build's checks on is refused, and the error says what to write.
unseen="has to pass the build's checks on"
prefilled='standard.GasTest { oxygen: 209, flammable: 0 }'
holder=$(sheet 'Probe = Probe {}' required)

refuses "$unseen" Isolated Sheet "$(probe standard.GasTest "$prefilled")
$holder"
refuses "$unseen" Isolated Sheet "$(probe timed.GasTest 'timed.GasTest {}')
$holder"
refuses "$unseen" Issued Sheet "$(probe Watch 'Watch {}')
$holder"

# What README.md says to add to the line of a Probe that holds a $1.
checks() {
  cat <<END
  has_usable_rules = forms.check_default(Probe {}, "probe")
  fn find_flaw(self, rule: Rule, field: Str) -> Flaw? { @inner.find_flaw(rule, field) }
  fn find_field(kind: RuleKind, field: Str, edit seen: List<Text>) -> Text? { $1.find_field(kind, field, edit seen) }
END
}

# Leaving out any one of them is refused too, even if nothing inside is wrong.
for member in has_usable_rules find_flaw find_field; do
  refuses "$unseen" Issued Sheet "$(probe Text '""' "$(checks Text | grep -v $member)")
$holder"
done

# anywhere STAGE TYPE DEFAULT accepts
# anywhere STAGE TYPE DEFAULT refuses REASON
#
# Tries a Probe that has them all, and holds a TYPE with its DEFAULT. It's used as the form of STAGE,
# and as each kind of field on that form.
anywhere() (
  stage=$1 declared=$(probe "$2" "$3" "$(checks "$2")")
  shift 3
  "$@" $stage Probe "$declared"
  for field in 'Probe = Probe {}' 'Probe? = none' 'List<(Text, Probe)> = []'; do
    "$@" $stage Sheet "$declared
$(sheet "$field" required)"
  done
)

# A form inside is then refused or accepted just as it would be anywhere else.
anywhere Isolated standard.GasTest 'standard.GasTest {}' accepts
anywhere Isolated Watch 'Watch {}' accepts
anywhere Isolated standard.GasTest "$prefilled" refuses '.oxygen` to none.'
anywhere Isolated Text '"Ana"' refuses 'its default would pass for an answer.'
anywhere Isolated timed.GasTest 'timed.GasTest {}' \
  refuses ".tested_at\` has an age, but the site isn't timed."
anywhere Isolated standard.WorkForm 'standard.WorkForm {}' refuses '.oxygen` has a rule for extending'
anywhere Issued Watch 'Watch {}' refuses '.has_fire_watch` has a rule for starting work'

# So is a default that the enclosing form gives it.
refuses 'Default `entry.oxygen` to none.' \
  Isolated Sheet "$(probe standard.GasTest 'standard.GasTest {}' "$(checks standard.GasTest)")
$(sheet "Probe = Probe { inner: $prefilled }" required)"

watched=$(probe Watch 'Watch {}' "$(checks Watch)")
refuses 'Default `entry` to [].' Isolated Sheet "$watched
$(sheet 'List<Probe> = [Probe {}]' required)"
accepts Isolated Sheet "$watched
$(sheet 'List<Probe> = [Probe {}]' 'required.for_starting_work()')"

# A generic type's own default is checked once it's used.
generic=$(probe standard.GasTest "$prefilled" "$(checks standard.GasTest)" \
  | sed 's/^data Probe {/data Probe<T: Owned> { note: T? = none,/; s/^Probe is/Probe<T: Owned> is/
    s/(Probe {}/(Probe<T> {}/')
refuses 'Default `probe.oxygen` to none.' Isolated 'Probe<Int>' "$generic"
refuses 'Default `probe.oxygen` to none.' Isolated Sheet "$generic
$(sheet 'List<Probe<Int>?> = []' required)"

# One that says it's a section can't be optional unless it can be left out.
refuses "\`entry\` is declared optional, but can't be left out." \
  Isolated Sheet "$(probe standard.GasTest 'standard.GasTest {}' "$(checks standard.GasTest)
  is_section = true")
$(sheet 'Probe = Probe {}' optional)"
