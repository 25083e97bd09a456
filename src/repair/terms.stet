// The terms in which the claims about a repair are stated. None of this is ever run.
part of repair

// The block fits the layout, and any original has its size.
pub spec fn can_repair(layout: Layout, edited: [u8], history: History) -> Bool {
  all_fit(layout, edited.size) and (history is not :original(before) or before.size == edited.size)
}

// Each field that's in use in the edited block is right in the other.
spec fn are_used_fields_right(
  layout: Layout,
  edited: [u8],
  empties: RecordSet,
  block: [u8],
) -> Bool {
  every field in layout.fields {
    if is_in_use(layout, field, edited) { is_right(field, block, empties) }
  }
}

// `sealed` is the edited block with other values in the fields that it uses, and every one is
// right if `[used]` leaves out these records.
spec fn is_resealed(layout: Layout, edited: [u8], empties: RecordSet, sealed: [u8]) -> Bool {
  differ_only_in_fields(layout, edited, sealed)
    and are_used_fields_right(layout, edited, empties, sealed)
}

// It also has the same skippable records empty, as every block does if the layout has no `[used]`.
spec fn is_simply_resealed(layout: Layout, edited: [u8], sealed: [u8]) -> Bool {
  empties_in(layout, sealed) == empties_in(layout, edited)
    and is_resealed(layout, edited, empties_in(layout, edited), sealed)
}

// No values make those fields right, whichever records they leave empty.
spec fn is_unsealable(layout: Layout, edited: [u8]) -> Bool {
  every sealed: List<u8> {
    not is_resealed(layout, edited, empties_in(layout, sealed), sealed)
  }
}

// `block` is the edited one with each field right that it uses, but for the totals that don't fit.
spec fn is_pass(layout: Layout, edited: [u8], block: [u8]) -> Bool {
  differ_only_in_fields(layout, edited, block)
    and are_right_or_unfit(layout, edited, empties_in(layout, block), layout.order.size, block)
}

spec fn is_total(layout: Layout, name: Text) -> Bool {
  any field in layout.fields { field.method is :total(_, _) and field.name == name }
}

// `[used]` reads the record at this place, and each of its bytes is blank or is in a derived field.
spec fn has_only_derived_data(layout: Layout, block: [u8], place: Span) -> Bool {
  any record in layout.skippable {
    record.place == place and could_be_emptied(layout, block, record)
  }
}

spec fn could_be_emptied(layout: Layout, block: [u8], record: Erasable) -> Bool {
  every at in record.place.start..record.place.end {
    block.get(at) == record.blank or any field in layout.fields { field.place.has(at) }
  }
}

// Whether the edited block can become the sealed one with no doubt about the layout or a mirror.
spec fn is_fair(layout: Layout, history: History, edited: [u8], sealed: [u8]) -> Bool {
  match history {
    :original(before) => is_sealed(layout, before) and every field in layout.fields {
      not were_edited_differently(layout, field, before, edited)
        and not is_undone(layout, field, before, edited, sealed)
    }
    :unknown => every field in layout.fields { not copies_differ(layout, field, edited) }
    :sources_are_right => true
  }
}

// Whether the edit reaches the field at this position in the order. It does if it changed a byte
// that the field has or reads, filled its empty record, or reaches a field that this one covers.
// It does too if other records of its inputs were empty than those that end up so, which are
// `empties`. With no original, an edit is only known by the fields that it left wrong.
spec fn is_reached(
  layout: Layout,
  history: History,
  edited: [u8],
  empties: RecordSet,
  position: Int,
) -> Bool {
  decreases max(position, 0)

  index = layout.order.get(position) else return false
  field = layout.fields[index]
  if not is_in_use(layout, field, edited) { return false }
  is_edited = match history {
    :original(before) => not is_untouched(field, before, edited)
      or not is_in_use(layout, field, before)
      or not leave_out_the_same(field.inputs, empties_in(layout, before), empties)
    :unknown | :sources_are_right => not is_right(field, edited, empties)
  }

  is_edited or any earlier in 0..position {
    depends(field, layout.fields[layout.order[earlier]])
      and is_reached(layout, history, edited, empties, earlier)
  }
}

// Two blocks have the same bytes in the field, and wherever it reads.
spec fn is_untouched(field: Field, first: [u8], second: [u8]) -> Bool {
  not is_changed(field.place, first, second) and have_same_inputs(field, first, second)
}

// Only the bytes of fields that were in use before are different after.
spec fn differ_only_in_fields(layout: Layout, before: [u8], after: [u8]) -> Bool {
  before.size == after.size and every at in 0..before.size {
    before[at] == after[at] or any field in layout.fields {
      field.place.start <= at < field.place.end and is_in_use(layout, field, before)
    }
  }
}
