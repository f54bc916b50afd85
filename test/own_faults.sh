#!/bin/sh
# Checks what stops the build where a site writes a type's `faults` itself.
. test/site.sh

unanswered='`entry` is required, but its default would pass for an answer.'

# A type whose `faults` the site wrote is still a field, and its default goes by what that finds.
signature='import plant/permit/forms { Fault, Rule }
data Signature { name: Text }
Signature is Form {
  fn faults(self, rule: Rule, field: Str) -> List<Fault> { @name.faults(rule, field) }
  spec fn meets(self, rule: Rule) -> Bool { @name.meets(rule) }
  spec fn has_fault(self, rule: Rule, field: [u8], fault: Fault) -> Bool {
    @name.has_fault(rule, field, fault)
  }
}'

accepts Sheet "$signature
$(sheet 'Signature = Signature { name: "" }' required)"
refuses "$unanswered" Sheet "$signature
$(sheet 'Signature = Signature { name: "Ana" }' required)"
