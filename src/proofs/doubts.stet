// Why a field that depends on no record in doubt has the same value however the block is sealed.
part of repair

// Two blocks differ in nothing but these fields.
spec fn differ_only_among(layout: Layout, fields: FieldSet, first: [u8], second: [u8]) -> Bool {
  first.size == second.size and every at in 0..first.size {
    first[at] == second[at]
      or any index, field in layout.fields { is_member(index, fields) and field.place.has(at) }
  }
}

// Two sets of empty records differ in nothing but these records.
spec fn agree_outside(records: RecordSet, first: RecordSet, second: RecordSet) -> Bool {
  first.flags.size == second.flags.size and every record in 0..first.flags.size {
    is_member(record, records) or is_member(record, first) == is_member(record, second)
  }
}

spec fn are_among(record_of: [Size?], records: RecordSet) -> Bool {
  every found in record_of {
    if found is some(record) { is_member(record, records) }
  }
}

spec fn covers_no_dependent(layout: Layout, field: Field, record_of: [Size?]) -> Bool {
  every index in 0..min(record_of.size, layout.fields.size) {
    if depends(field, layout.fields[index]) { record_of[index] is none }
  }
}

// The field reads none of the records, itself or through a field that it covers.
spec fn reads_none_of(
  layout: Layout,
  field: Field,
  records: RecordSet,
  record_of: [Size?],
) -> Bool {
  (every input in field.inputs { not is_left_out(input, records) })
    and covers_no_dependent(layout, field, record_of)
}

// Each field in use that isn't a dependent covers none, and leaves out the same inputs whichever of
// the two sets of records is empty.
spec fn are_others_independent(
  layout: Layout,
  in_use: FieldSet,
  dependents: Dependents,
  first: RecordSet,
  second: RecordSet,
) -> Bool {
  dependents.record_of.size == layout.fields.size and every index, field in layout.fields {
    if is_member(index, in_use) and dependents.record_of[index] is none {
      leave_out_the_same(field.inputs, first, second)
        and covers_no_dependent(layout, field, dependents.record_of)
    }
  }
}

// Of the first `count` fields in the order, each that isn't a dependent is right in the pass, if
// it's in use, and has the sealed block's bytes.
spec fn are_others_sure(
  layout: Layout,
  edited: [u8],
  dependents: Dependents,
  count: Int,
  block: [u8],
  sealed: [u8],
) -> Bool {
  dependents.record_of.size == layout.fields.size
    and block.size == sealed.size
    and every position in 0..min(count, layout.order.size) {
      field = layout.fields[layout.order[position]]
      if dependents.record_of[layout.order[position]] is none and is_in_use(layout, field, edited) {
        is_right(field, block, empties_in(layout, block))
          and every at in field.place.start..field.place.end { block.get(at) == sealed.get(at) }
      }
    }
}

proof fn others_are_sure(
  layout: Layout,
  edited: [u8],
  in_use: FieldSet,
  dependents: Dependents,
  count: Int,
  block: [u8],
  sealed: [u8],
) {
  require all_fit(layout, edited.size) and is_pass(layout, edited, block)
  require is_resealed(layout, edited, empties_in(layout, sealed), sealed)
  require every index, field in layout.fields {
    is_member(index, in_use) == is_in_use(layout, field, edited)
  }

  require are_others_independent(
    layout,
    in_use,
    dependents,
    empties_in(layout, block),
    empties_in(layout, sealed),
  )
  require 0 <= count <= layout.order.size
  decreases count
  claim are_others_sure(layout, edited, dependents, count, block, sealed)

  if count > 0 {
    others_are_sure(layout, edited, in_use, dependents, count - 1, block, sealed)
    field = layout.fields[layout.order[count - 1]]
    if dependents.record_of[layout.order[count - 1]] is none and is_in_use(layout, field, edited) {
      prove every other in layout.fields {
        if depends(field, other) and is_in_use(layout, other, edited) {
          every at in other.place.start..other.place.end { block[at] == sealed[at] }
        }
      }

      reads_only_inputs(field, block, sealed, empties_in(layout, block))
      reads_only_its_records(field, sealed, empties_in(layout, block), empties_in(layout, sealed))
    }
  }
}
