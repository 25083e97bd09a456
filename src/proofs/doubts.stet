// Why a field that depends on no record in doubt has the same value however the block is sealed.
part of repair

// Two blocks differ in nothing but the marked fields.
spec fn differ_only_in_marked(layout: Layout, fields: FieldSet, first: [u8], second: [u8]) -> Bool {
  first.size == second.size and every at in 0..first.size {
    first[at] == second[at]
      or any index, field in layout.fields { is_member(index, fields) and field.place.has(at) }
  }
}

// Two lists of empty records differ in nothing but the marked ones.
spec fn agree_unless_marked(records: RecordSet, first: RecordSet, second: RecordSet) -> Bool {
  first.flags.size == second.flags.size and every record in 0..first.flags.size {
    is_member(record, records) or is_member(record, first) == is_member(record, second)
  }
}

spec fn are_marked(sources: [Size?], records: RecordSet) -> Bool {
  every source in sources {
    if source is some(record) { is_member(record, records) }
  }
}

// The field has no marked record among its inputs, and covers no field that has a source.
spec fn reads_no_marked(
  layout: Layout,
  field: Field,
  records: RecordSet,
  sources: [Size?],
) -> Bool {
  (every input in field.inputs { not is_left_out(input, records) })
    and every index in 0..min(sources.size, layout.fields.size) {
      if depends(field, layout.fields[index]) { sources[index] is none }
    }
}

// Of the first `count` fields in the order, each that has no source is right in the pass, if it's
// in use, and has the sealed block's bytes.
spec fn are_sure(
  layout: Layout,
  edited: [u8],
  sources: [Size?],
  count: Int,
  block: [u8],
  sealed: [u8],
) -> Bool {
  sources.size == layout.fields.size
    and block.size == sealed.size
    and every position in 0..min(count, layout.order.size) {
      field = layout.fields[layout.order[position]]
      if sources[layout.order[position]] is none and is_in_use(layout, field, edited) {
        is_right(field, block, empties_in(layout, block))
          and every at in field.place.start..field.place.end { block.get(at) == sealed.get(at) }
      }
    }
}

proof fn sourceless_are_sure(
  layout: Layout,
  edited: [u8],
  records: RecordSet,
  sources: [Size?],
  count: Int,
  block: [u8],
  sealed: [u8],
) {
  require all_fit(layout, edited.size) and is_pass(layout, edited, block)
  require is_resealed(layout, edited, empties_in(layout, sealed), sealed)
  require agree_unless_marked(records, empties_in(layout, block), empties_in(layout, sealed))
  require sources.size == layout.fields.size and every index, field in layout.fields {
    if is_in_use(layout, field, edited) and sources[index] is none {
      reads_no_marked(layout, field, records, sources)
    }
  }

  require 0 <= count <= layout.order.size
  decreases count
  claim are_sure(layout, edited, sources, count, block, sealed)

  if count > 0 {
    sourceless_are_sure(layout, edited, records, sources, count - 1, block, sealed)
    field = layout.fields[layout.order[count - 1]]
    if sources[layout.order[count - 1]] is none and is_in_use(layout, field, edited) {
      prove every other in layout.fields {
        if depends(field, other) and is_in_use(layout, other, edited) {
          every at in other.place.start..other.place.end { block[at] == sealed[at] }
        }
      }

      reads_only_inputs(field, block, sealed, empties_in(layout, block))
      reads_only_its_records(field, sealed, empties_in(layout, block), empties_in(layout, sealed))
    }
  }
}
