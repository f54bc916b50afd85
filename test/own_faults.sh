#!/bin/sh
# Checks what stops the build where a site writes a type's `faults` itself.
. test/site.sh

unanswered='`entry` is required, but its default would pass for an answer.'

# A type whose `faults` the site wrote is still a field, and its default goes by what that finds.
signature='import plant/permit/forms { Fault, Rule }
data Signature { name: Text }
Signature is Form {
  fn faults(self, rule: Rule, field: Str) -> List<Fault> { @name.faults(rule, field) }
  spec fn meets(self, rule: Rule) -> Bool { @name.meets(rule) }
  spec fn has_fault(self, rule: Rule, field: [u8], fault: Fault) -> Bool {
    @name.has_fault(rule, field, fault)
  }
}'

accepts Sheet "$signature
$(sheet 'Signature = Signature { name: "" }' required)"
refuses "$unanswered" Sheet "$signature
$(sheet 'Signature = Signature { name: "Ana" }' required)"

# A type Probe that passes its checking on to a $1 with the default $2. $3 adds to its line.
probe() {
  cat <<END
import plant/permit/forms { Fault, Flaw, Rule, RuleKind }
import plant/permit/timed
data Watch { has_fire_watch: Bool = false }
Watch is Form { has_fire_watch as required.for_starting_work() }

data Probe { inner: $1 = $2 }
Probe is Form {
  fn faults(self, rule: Rule, field: Str) -> List<Fault> { @inner.faults(rule, field) }
  spec fn meets(self, rule: Rule) -> Bool { @inner.meets(rule) }
  spec fn has_fault(self, rule: Rule, field: [u8], fault: Fault) -> Bool {
    @inner.has_fault(rule, field, fault)
  }
  ${3:-}
}
END
}

# One that doesn't pass the build's checks on is refused, and the error says what to write.
unseen="has to pass the build's checks on"
prefilled='standard.GasTest { oxygen: 209, flammable: 0 }'
holder=$(sheet 'Probe = Probe {}' required)

stage=Isolated
refuses "$unseen" Sheet "$(probe standard.GasTest "$prefilled")
$holder"
refuses "$unseen" Sheet "$(probe timed.GasTest 'timed.GasTest {}')
$holder"
stage=Issued
refuses "$unseen" Sheet "$(probe Watch 'Watch {}')
$holder"
