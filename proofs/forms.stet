// Proves a record's `faults` one part at a time. The prover writes out a loop over parts in full,
// so each pass has to leave it just one fact to carry, or it gives up at about 20 fields.

part of forms

// Whether `found` is just the faults of the form's first parts, each once. `names` names those
// parts.
spec fn lists_parts<R: record of Form>(
  found: [Fault],
  form: R,
  rule: Rule,
  field: [u8],
  names: [[u8]],
) -> Bool {
  opaque
  has_no_repeats(found)
    and (every fault: Fault {
      found.has(fault)
        == any index in 0..names.size { part_has_fault(form, rule, index, field, fault) }
    })
    and every fault in found {
      any name in names {
        is_one_word(name) and is_within(fault.field, part_path(field, name))
      }
    }
}

// A part with a new name has paths of its own, so its `faults` can't repeat any that were found.
proof fn lists_one_more_part<R: record of Form>(
  found: [Fault],
  form: R,
  rule: Rule,
  field: [u8],
  names: [[u8]],
  faults: [Fault],
  name: [u8],
) {
  require lists_parts(found, form, rule, field, names)
  require is_one_word(name), not names.has(name)
  require has_no_repeats(faults)
  require every fault: Fault {
    faults.has(fault) == part_has_fault(form, rule, names.size, field, fault)
  }

  require every fault in faults { is_within(fault.field, part_path(field, name)) }
  claim lists_parts(found + faults, form, rule, field, names + [name])
}

proof fn lists_every_part<R: record of Form>(
  found: [Fault],
  form: R,
  rule: Rule,
  field: [u8],
  names: [[u8]],
) {
  require lists_parts(found, form, rule, field, names), names.size == R.facts.size
  claim has_no_repeats(found)
  claim every fault in found { is_within(fault.field, field) }
  claim every fault: Fault {
    found.has(fault)
      == any index in 0..R.facts.size { part_has_fault(form, rule, index, field, fault) }
  }
}

spec fn is_one_word(name: [u8]) -> Bool { not name.has('.') and not name.has('[') }
