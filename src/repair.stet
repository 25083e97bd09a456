// Recalculates the fields that an edit has reached.
part doubts, proofs/doubts, proofs/repair

import ./field {
  Field, Overflow, depends, fits, has_defined_number, have_same_inputs, input_bytes, is_right,
  reads_only_inputs, reads_only_its_slots, value_in,
}
import ./input { is_left_out, leave_out_the_same }
import ./layout { Layout, all_fit, empties_in, fields_in, is_in_use, is_sealed, lists }
import ./mirrors { Conflicts, copies_differ, is_undone, were_edited_differently }
import ./span { Span, is_changed }
import ./tables { Slot, is_empty_record, is_empty_slot, record_end, record_start }

// What's known about the block before the edit.
pub type History =
  | original([u8])
  | unknown
  | sources_are_right  // It's unknown, but any mirror's copy may be overwritten.

// The indexes of the fields that were wrong before the edit.
pub data BrokenOriginal { fields: List<Size> }

// A record whose fields depend on which records are in use, so that the repair couldn't settle
// whether it's empty.
pub data Unsettled { record: Span }

// Returns the edited block with every field holding, apart from those of its empty records.
pub fn repair(layout: Layout, edited: [u8], history: History) -> List<u8> {
  proved require can_repair(layout, edited, history)

  // Every relationship holds.
  claim if succeeds { is_sealed(layout, result) }

  // No field is skipped, unless the edit left its record empty.
  claim if succeeds {
    are_used_fields_right(layout, edited, empties_in(layout, result), result)
  }

  // No byte of a record that was left empty is written.
  claim if succeeds {
    every each in layout.tables {
      every number in 0..each.count {
        if is_empty_record(each, number, edited) {
          every at in record_start(each, number)..record_end(each, number) {
            result.get(at) == edited.get(at)
          }
        }
      }
    }
  }

  // For a total, a sum, an xor or an Internet checksum, that's by the method's definition.
  claim if succeeds {
    every field in layout.fields {
      if is_in_use(layout, field, edited) {
        has_defined_number(
          field,
          input_bytes(field, result, empties_in(layout, result)),
          field.place.within(result),
        )
      }
    }
  }

  // Only derived fields are written.
  claim if succeeds { differ_only_in_fields(layout, edited, result) }

  // A field that the edit didn't reach is left alone.
  claim if succeeds {
    every position, index in layout.order {
      is_reached(layout, history, edited, empties_in(layout, result), position)
        or not is_changed(layout.fields[index].place, edited, result)
    }
  }

  // A sealed block is accepted, and stays as it is.
  claim if is_sealed(layout, edited)
      and (history is not :original(before) or is_sealed(layout, before)) {
    succeeds and result == edited
  }

  // A fair edit is repaired: if any values of the derived fields seal the block, and empty no slot,
  // it gets those.
  claim every sealed: List<u8> {
    if is_simply_resealed(layout, edited, sealed) and is_fair(layout, history, edited, sealed) {
      succeeds and result == sealed
    }
  }

  // No other edit is accepted.
  claim if succeeds { is_fair(layout, history, edited, result) }

  // After an edit of anything but a mirror's copy, only a total that's too large or a record that's
  // in doubt stops the repair.
  claim if history is :original(before)
      and is_sealed(layout, before)
      and every field in layout.fields {
        field.method is not :mirror(_) or not is_changed(field.place, before, edited)
      } {
    succeeds or fails Overflow(_) or fails Unsettled(_)
  }

  // A total is only said not to fit if no values of the derived fields would seal the block.
  claim if fails Overflow(found) {
    is_total(layout, found.name) and is_unsealable(layout, edited)
  }

  // A record is only in doubt if it has no data to lose.
  claim if fails Unsettled(found) { has_only_derived_data(layout, edited, found.record) }

  // Two copies that were edited differently stop the repair.
  claim if history is :original(before) {
    if any field in layout.fields { were_edited_differently(layout, field, before, edited) } {
      fails
    }
  }

  // They're then the ones that are reported, unless the original was wrong to begin with.
  claim if history is :original(before) and is_sealed(layout, before) {
    if any field in layout.fields { were_edited_differently(layout, field, before, edited) } {
      fails Conflicts(found)
        and found.reason is :both_edited
        and lists(
          layout,
          found.fields,
          field => were_edited_differently(layout, field, before, edited),
        )
    }
  }

  // With no original, any copies that differ stop it and are reported, unless sources are trusted.
  claim if history is :unknown
      and any field in layout.fields { copies_differ(layout, field, edited) } {
    fails Conflicts(found)
      and found.reason is :unknown
      and lists(layout, found.fields, field => copies_differ(layout, field, edited))
  }

  // Whenever mirrors stop it, those reported are just the ones that have the fault it names.
  claim if fails Conflicts(found) {
    not found.fields.is_empty() and match (history, found.reason) {
      (:original(before), :both_edited) =>
        lists(layout, found.fields, field => were_edited_differently(layout, field, before, edited))
      (:original(before), :copy_edited) => every sealed: List<u8> {
        if is_simply_resealed(layout, edited, sealed) {
          lists(layout, found.fields, field => is_undone(layout, field, before, edited, sealed))
        }
      }
      (:unknown, :unknown) =>
        lists(layout, found.fields, field => copies_differ(layout, field, edited))
      else => false
    }
  }

  // An edit of a copy is never overwritten, unless its source has the same edit.
  claim if succeeds and history is :original(before) {
    every field in layout.fields {
      if field.method is :mirror(_) and is_changed(field.place, before, edited) {
        not copies_differ(layout, field, edited) or not is_changed(field.place, edited, result)
      }
    }
  }

  // The layout is only trusted if the original follows it.
  claim if succeeds and history is :original(before) { is_sealed(layout, before) }

  match history {
    :original(before) => {
      broken = layout.broken_fields(before)
      if not broken.is_empty() { fail BrokenOriginal { fields: broken } }
      mirrors.refuse_different_edits(layout, before, edited)
    }
    :unknown => mirrors.refuse_any_difference(layout, edited)
    :sources_are_right => {}
  }

  repaired = settle(layout, edited, history)
  if history is :original(before) {
    mirrors.refuse_undone_edits(layout, before, edited, repaired)
  }

  proof unreached_are_unchanged(
    layout,
    history,
    edited,
    empties_in(layout, repaired),
    repaired,
    layout.order.size,
  )
  repaired
}

// A repair may leave a record all blank, and `[used]` then has to leave it out. So the repair
// starts again with the slots that came out empty, until those are the ones that it left out.
fn settle(layout: Layout, edited: [u8], history: History) -> List<u8> fails Overflow | Unsettled {
  proved require can_repair(layout, edited, history)
  proved require if history is :original(before) { is_sealed(layout, before) }
  claim if succeeds {
    is_resealed(layout, edited, empties_in(layout, result), result)
  }

  claim if is_sealed(layout, edited) { succeeds and result == edited }
  claim every sealed: List<u8> {
    if is_simply_resealed(layout, edited, sealed) { succeeds and result == sealed }
  }

  claim if fails Overflow(found) {
    is_total(layout, found.name) and is_unsealable(layout, edited)
  }

  claim if fails Unsettled(found) { has_only_derived_data(layout, edited, found.record) }

  // Each pass settles one more table, unless a record's emptiness depends on itself.
  var empties = layout.empties(edited), retries: Size = 0

  // A slot that an earlier pass supposed wrongly, and all that it supposed.
  var watched: Size = 0, earlier = List<Bool>()
  loop {
    invariant every index, slot in layout.slots {
      if empties[index] { could_be_emptied(layout, edited, slot) }
    }

    // Only the first pass is needed, if the block can be sealed without emptying a slot.
    invariant empties == empties_in(layout, edited)
      or every sealed: List<u8> { not is_simply_resealed(layout, edited, sealed) }

    (block, overflow) = recalculate(layout, edited, empties, history)
    found = layout.empties(block)
    index = first_mismatch(empties, found) else {
      total = overflow else return block
      doubted = slot_in_doubt(layout, edited, block) else fail total
      fail Unsettled { record: layout.slots[doubted].place }
    }

    if retries == layout.tables.size { fail Unsettled { record: layout.slots[index].place } }

    // If the watched slot comes back to where it was, it will go round forever. It's chosen afresh
    // after 1, 2, 4, 8 … passes, so that's noticed however long the round is.
    retries += 1
    if retries.is_power_of_two() { (watched, earlier) = (index, empties) }
    empties = found
    if has_same_causes(layout, watched, earlier, empties) {
      fail Unsettled { record: layout.slots[watched].place }
    }
  }
}

fn first_mismatch(first: [Bool], second: [Bool]) -> Size? {
  proved require first.size == second.size
  claim if result is some(found) {
    found < first.size and first[found] != second[found]
  } else {
    first == second
  }

  for index, flag in first {
    if flag != second[index] { return index }
  }

  none
}

// Makes one pass, in which `[used]` leaves out the slots that `empties` marks. It goes on past a
// total that doesn't fit, since that may have counted a slot that comes out empty, and returns the
// first.
fn recalculate(
  layout: Layout,
  edited: [u8],
  empties: [Bool],
  history: History,
) -> (List<u8>, Overflow?) {
  proved require can_repair(layout, edited, history)
  proved require if history is :original(before) { is_sealed(layout, before) }
  claim differ_only_in_fields(layout, edited, result.0)
  claim are_right_or_unfit(layout, edited, empties, layout.order.size, result.0)
  claim if result.1 is none { is_resealed(layout, edited, empties, result.0) }
  claim every sealed: List<u8> {
    if is_resealed(layout, edited, empties, sealed) { result.1 is none and result.0 == sealed }
  }

  claim if result.1 is some(found) { is_total(layout, found.name) }

  // The records are judged as they were given, since one may pass for empty while it's rewritten.
  usage = layout.usage(edited)
  earlier_usage = if history is :original(before) { layout.usage(before) } else { List<Bool>() }
  earlier_empties = if history is :original(before) { layout.empties(before) } else { List<Bool>() }
  var block = copy edited, overflow: Overflow? = none
  for position, index in layout.order {
    // The fields so far are right, and have the only values that could be.
    invariant differ_only_in_fields(layout, edited, block)
    invariant if overflow is some(found) {
      is_total(layout, found.name)
    } else {
      are_right(layout, edited, empties, position, block)
    }

    invariant every sealed: List<u8> {
      if is_resealed(layout, edited, empties, sealed) {
        overflow is none and matches_so_far(layout, position, block, sealed)
      }
    }

    // A total that didn't fit spoils no other field, though later ones read its old bytes.
    invariant are_right_or_unfit(layout, edited, empties, position, block)

    field = layout.fields[index]
    if not usage[index] { continue }

    prove every sealed: List<u8> {
      if is_resealed(layout, edited, empties, sealed) {
        value_in(field, block, empties) == value_in(field, sealed, empties)
      }
    } by {
      has_final_inputs(layout, empties, position, block, sealed)
    }

    if history is :original(before)
        and earlier_usage[index]
        and not is_affected(field, before, block)
        and field.inputs.all(
          input => input.is_skipped(earlier_empties) == input.is_skipped(empties)
        ) {
      proof reads_only_its_slots(field, before, earlier_empties, empties)
      proof stays_right(field, before, block, empties)
      continue
    }

    expected = field.calculate(block, empties) catch found {
      if overflow is none { overflow = found }
      continue
    }

    spec earlier = block
    block[field.place.start..field.place.end].copy_from(expected)
    proof write_keeps_the_earlier_right(layout, edited, empties, position, earlier, block)
  }

  (block, overflow)
}

// A field that held in the original still does, unless a byte that it has or covers has changed,
// or `[used]` now leaves out other inputs.
fn is_affected(field: Field, original: [u8], block: [u8]) -> Bool {
  claim if not result and original.size == block.size { is_untouched(field, original, block) }

  field.place.differs(original, block)
    or field.inputs.any(input => input.range.differs(original, block))
}

// Repairing a repaired block succeeds, and changes nothing.
pub fn second_run_changes_nothing(layout: Layout, edited: [u8], history: History) -> Bool {
  proved require can_repair(layout, edited, history)
  claim result

  once = repair(layout, edited, history) catch _ { return true }
  twice = repair(layout, once, history) catch _ { return false }
  twice == once
}

// The block fits the layout, and any original has its size.
pub spec fn can_repair(layout: Layout, edited: [u8], history: History) -> Bool {
  all_fit(layout, edited.size) and (history is not :original(before) or before.size == edited.size)
}

// Each field that's in use in the edited block is right in the other.
spec fn are_used_fields_right(layout: Layout, edited: [u8], empties: [Bool], block: [u8]) -> Bool {
  every field in layout.fields {
    if is_in_use(layout, field, edited) { is_right(field, block, empties) }
  }
}

// `sealed` is the edited block with other values in the fields that it uses, and every one is
// right if `[used]` leaves out these slots.
spec fn is_resealed(layout: Layout, edited: [u8], empties: [Bool], sealed: [u8]) -> Bool {
  differ_only_in_fields(layout, edited, sealed)
    and are_used_fields_right(layout, edited, empties, sealed)
}

// It also has the same empty slots, as every block does if the layout has no `[used]`.
spec fn is_simply_resealed(layout: Layout, edited: [u8], sealed: [u8]) -> Bool {
  empties_in(layout, sealed) == empties_in(layout, edited)
    and is_resealed(layout, edited, empties_in(layout, edited), sealed)
}

// No values make those fields right, whichever slots they leave empty.
spec fn is_unsealable(layout: Layout, edited: [u8]) -> Bool {
  every sealed: List<u8> {
    not is_resealed(layout, edited, empties_in(layout, sealed), sealed)
  }
}

// `block` is the edited one with each field right that it uses, but for the totals that don't fit.
spec fn is_pass(layout: Layout, edited: [u8], block: [u8]) -> Bool {
  differ_only_in_fields(layout, edited, block)
    and are_right_or_unfit(layout, edited, empties_in(layout, block), layout.order.size, block)
}

spec fn is_total(layout: Layout, name: Text) -> Bool {
  any field in layout.fields { field.method is :total(_, _) and field.name == name }
}

// The record is a slot, and each of its bytes is blank or is in a derived field.
spec fn has_only_derived_data(layout: Layout, block: [u8], record: Span) -> Bool {
  any slot in layout.slots {
    slot.place == record and could_be_emptied(layout, block, slot)
  }
}

spec fn could_be_emptied(layout: Layout, block: [u8], slot: Slot) -> Bool {
  every at in slot.place.start..slot.place.end {
    block.get(at) == slot.blank or any field in layout.fields { field.place.has(at) }
  }
}

// Whether the edited block can become the sealed one with no doubt about the layout or a mirror.
spec fn is_fair(layout: Layout, history: History, edited: [u8], sealed: [u8]) -> Bool {
  match history {
    :original(before) => is_sealed(layout, before) and every field in layout.fields {
      not were_edited_differently(layout, field, before, edited)
        and not is_undone(layout, field, before, edited, sealed)
    }
    :unknown => every field in layout.fields { not copies_differ(layout, field, edited) }
    :sources_are_right => true
  }
}

// Whether the edit reaches the field at this position in the order. It does if it changed a byte
// that the field has or reads, filled its empty record, or reaches a field that this one covers.
// It does too if other slots of its inputs were empty than those that end up so, which are
// `empties`. With no original, an edit is only known by the fields that it left wrong.
spec fn is_reached(
  layout: Layout,
  history: History,
  edited: [u8],
  empties: [Bool],
  position: Int,
) -> Bool {
  decreases max(position, 0)

  index = layout.order.get(position) else return false
  field = layout.fields[index]
  if not is_in_use(layout, field, edited) { return false }
  is_edited = match history {
    :original(before) => not is_untouched(field, before, edited)
      or not is_in_use(layout, field, before)
      or not leave_out_the_same(field.inputs, empties_in(layout, before), empties)
    :unknown | :sources_are_right => not is_right(field, edited, empties)
  }

  is_edited or any earlier in 0..position {
    depends(field, layout.fields[layout.order[earlier]])
      and is_reached(layout, history, edited, empties, earlier)
  }
}

// Two blocks have the same bytes in the field, and wherever it reads.
spec fn is_untouched(field: Field, first: [u8], second: [u8]) -> Bool {
  not is_changed(field.place, first, second) and have_same_inputs(field, first, second)
}

// Only the bytes of fields that were in use before are different after.
spec fn differ_only_in_fields(layout: Layout, before: [u8], after: [u8]) -> Bool {
  before.size == after.size and every at in 0..before.size {
    before[at] == after[at] or any field in layout.fields {
      field.place.start <= at < field.place.end and is_in_use(layout, field, before)
    }
  }
}
