// Why one pass in the layout's order leaves every field right.
part of repair

// The first `count` fields in the order are right, if the edited block uses them.
spec fn are_right(
  layout: Layout,
  edited: [u8],
  empties: RecordSet,
  count: Int,
  block: [u8],
) -> Bool {
  every position in 0..min(count, layout.order.size) {
    field = layout.fields[layout.order[position]]
    if is_in_use(layout, field, edited) { is_right(field, block, empties) }
  }
}

// The same, but a total may have no value that fits.
spec fn are_right_or_unfit(
  layout: Layout,
  edited: [u8],
  empties: RecordSet,
  count: Int,
  block: [u8],
) -> Bool {
  every position in 0..min(count, layout.order.size) {
    field = layout.fields[layout.order[position]]
    if is_in_use(layout, field, edited) {
      is_right(field, block, empties) or value_in(field, block, empties) is none
    }
  }
}

proof fn stays_right(field: Field, first: [u8], second: [u8], empties: RecordSet) {
  require fits(field, first.size)
    and is_right(field, first, empties)
    and is_untouched(field, first, second)
  claim is_right(field, second, empties)

  reads_only_inputs(field, first, second, empties)
}

// Two blocks differ in nothing but this field's bytes.
spec fn differ_only_in(field: Field, first: [u8], second: [u8]) -> Bool {
  first.size == second.size and every at in 0..first.size {
    first[at] == second[at] or field.place.start <= at < field.place.end
  }
}

// No field so far reads the one that's written, and nor does it read itself.
proof fn write_keeps_the_earlier_right(
  layout: Layout,
  edited: [u8],
  empties: RecordSet,
  position: Int,
  first: [u8],
  second: [u8],
) {
  require 0 <= position < layout.order.size and all_fit(layout, first.size)
  require are_right_or_unfit(layout, edited, empties, position, first)

  spec written = layout.fields[layout.order[position]]

  require differ_only_in(written, first, second)
  require value_in(written, first, empties) is some(bytes)
    and written.place.within(second) == bytes[..]

  claim are_right_or_unfit(layout, edited, empties, position + 1, second)
  claim if are_right(layout, edited, empties, position, first) {
    are_right(layout, edited, empties, position + 1, second)
  }

  reads_only_inputs(written, first, second, empties)
  prove every earlier in 0..position {
    field = layout.fields[layout.order[earlier]]
    value_in(field, first, empties) == value_in(field, second, empties)
      and not is_changed(field.place, first, second)
  } by {
    reads_only_inputs(layout.fields[layout.order[earlier]], first, second, empties)
  }
}

// The block is the sealed one, apart from the fields that come after the first `count`.
spec fn matches_so_far(layout: Layout, count: Int, block: [u8], sealed: [u8]) -> Bool {
  block.size == sealed.size and every at in 0..block.size {
    block[at] == sealed[at] or any later in max(count, 0)..layout.order.size {
      layout.fields[layout.order[later]].place.has(at)
    }
  }
}

// The next field reads none of those that are still to come.
proof fn has_final_inputs(
  layout: Layout,
  empties: RecordSet,
  position: Int,
  block: [u8],
  sealed: [u8],
) {
  require 0 <= position < layout.order.size and all_fit(layout, block.size)
  require matches_so_far(layout, position, block, sealed)

  spec field = layout.fields[layout.order[position]]
  claim value_in(field, block, empties) == value_in(field, sealed, empties)

  reads_only_inputs(field, block, sealed, empties)
}

// A field that isn't reached was right, and its inputs are as they were, so it has the same value.
proof fn unreached_are_unchanged(
  layout: Layout,
  history: History,
  edited: [u8],
  empties: RecordSet,
  sealed: [u8],
  count: Int,
) {
  require can_repair(layout, edited, history) and is_resealed(layout, edited, empties, sealed)
  require if history is :original(before) { is_sealed(layout, before) }
  require 0 <= count <= layout.order.size
  decreases count
  claim every position in 0..count {
    is_reached(layout, history, edited, empties, position)
      or not is_changed(layout.fields[layout.order[position]].place, edited, sealed)
  }

  if count > 0 {
    unreached_are_unchanged(layout, history, edited, empties, sealed, count - 1)
    field = layout.fields[layout.order[count - 1]]
    if is_in_use(layout, field, edited)
        and not is_reached(layout, history, edited, empties, count - 1) {
      if history is :original(before) {
        reads_only_its_records(field, before, empties_in(layout, before), empties)
        stays_right(field, before, edited, empties)
      }

      prove every other in layout.fields {
        if depends(field, other) { not is_changed(other.place, edited, sealed) }
      }

      prove every other in layout.fields {
        if depends(field, other) {
          every at in other.place.start..other.place.end { edited[at] == sealed[at] }
        }
      }

      reads_only_inputs(field, edited, sealed, empties)
    }
  }
}
