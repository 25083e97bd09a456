// Recalculates the fields that an edit has reached.
//
// This file has what a repair promises, in the words that repair/terms defines. The work is done by
// one or more passes (repair/pass), until it's settled which records are empty (repair/settle).
part repair/doubts
part repair/pass
part repair/retries
part repair/settle
part repair/terms
part proofs/doubts
part proofs/repair

import ./field {
  Field, FieldSet, Overflow, depends, fits, has_defined_number, have_same_inputs, input_bytes,
  is_right, reads_only_inputs, reads_only_its_records, value_in,
}
import ./history { History }
import ./input { is_left_out, leave_out_the_same }
import ./layout { Layout, all_fit, empties_in, fields_in, is_in_use, is_sealed, lists }
import ./mirrors { Conflicts, copies_differ, is_undone, were_edited_differently }
import ./span { Span, is_changed }
import ./subset { is_member, is_subset_of }
import ./tables { Erasable, RecordSet, is_empty_record, is_empty_in, record_end, record_start }

// The indexes of the fields that were wrong before the edit.
pub data BrokenOriginal { fields: List<Size> }

// Returns the edited block with every field holding, apart from those of its empty records.
pub fn repair(layout: Layout, edited: [u8], history: History) -> List<u8> {
  proved require can_repair(layout, edited, history)

  // Every relationship holds.
  claim if succeeds { is_sealed(layout, result) }

  // No field is skipped, unless the edit left its record empty.
  claim if succeeds {
    are_used_fields_right(layout, edited, empties_in(layout, result), result)
  }

  // No byte of a record that was left empty is written.
  claim if succeeds {
    every each in layout.tables {
      every number in 0..each.count {
        if is_empty_record(each, number, edited) {
          every at in record_start(each, number)..record_end(each, number) {
            result.get(at) == edited.get(at)
          }
        }
      }
    }
  }

  // For a total, a sum, an xor or an Internet checksum, that's by the method's definition.
  claim if succeeds {
    every field in layout.fields {
      if is_in_use(layout, field, edited) {
        has_defined_number(
          field,
          input_bytes(field, result, empties_in(layout, result)),
          field.place.within(result),
        )
      }
    }
  }

  // Only derived fields are written.
  claim if succeeds { differ_only_in_fields(layout, edited, result) }

  // A field that the edit didn't reach is left alone.
  claim if succeeds {
    every position, index in layout.order {
      is_reached(layout, history, edited, empties_in(layout, result), position)
        or not is_changed(layout.fields[index].place, edited, result)
    }
  }

  // A sealed block is accepted, and stays as it is.
  claim if is_sealed(layout, edited)
      and (history is not :original(before) or is_sealed(layout, before)) {
    succeeds and result == edited
  }

  // A fair edit is repaired: if any values of the derived fields seal the block, and empty no
  // record that `[used]` reads, it gets those.
  claim every sealed: List<u8> {
    if is_simply_resealed(layout, edited, sealed) and is_fair(layout, history, edited, sealed) {
      succeeds and result == sealed
    }
  }

  // No other edit is accepted.
  claim if succeeds { is_fair(layout, history, edited, result) }

  // After an edit of anything but a mirror's copy, only a total that's too large or a record that's
  // in doubt stops the repair.
  claim if history is :original(before)
      and is_sealed(layout, before)
      and every field in layout.fields {
        field.method is not :mirror(_) or not is_changed(field.place, before, edited)
      } {
    succeeds or fails Overflow(_) or fails Unsettled(_)
  }

  // A total is only said not to fit if no values of the derived fields would seal the block.
  claim if fails Overflow(found) {
    is_total(layout, found.name) and is_unsealable(layout, edited)
  }

  // A record is only in doubt if it has no data to lose.
  claim if fails Unsettled(found) { has_only_derived_data(layout, edited, found.record) }

  // Two copies that were edited differently stop the repair.
  claim if history is :original(before) {
    if any field in layout.fields { were_edited_differently(layout, field, before, edited) } {
      fails
    }
  }

  // They're then the ones that are reported, unless the original was wrong to begin with.
  claim if history is :original(before) and is_sealed(layout, before) {
    if any field in layout.fields { were_edited_differently(layout, field, before, edited) } {
      fails Conflicts(found)
        and found.reason is :both_edited
        and lists(
          layout,
          found.fields,
          field => were_edited_differently(layout, field, before, edited),
        )
    }
  }

  // With no original, any copies that differ stop it and are reported, unless sources are trusted.
  claim if history is :unknown
      and any field in layout.fields { copies_differ(layout, field, edited) } {
    fails Conflicts(found)
      and found.reason is :unknown
      and lists(layout, found.fields, field => copies_differ(layout, field, edited))
  }

  // Whenever mirrors stop it, those reported are just the ones that have the fault it names.
  claim if fails Conflicts(found) {
    not found.fields.is_empty() and match (history, found.reason) {
      (:original(before), :both_edited) =>
        lists(layout, found.fields, field => were_edited_differently(layout, field, before, edited))
      (:original(before), :copy_edited) => every sealed: List<u8> {
        if is_simply_resealed(layout, edited, sealed) {
          lists(layout, found.fields, field => is_undone(layout, field, before, edited, sealed))
        }
      }
      (:unknown, :unknown) =>
        lists(layout, found.fields, field => copies_differ(layout, field, edited))
      else => false
    }
  }

  // An edit of a copy is never overwritten, unless its source has the same edit.
  claim if succeeds and history is :original(before) {
    every field in layout.fields {
      if field.method is :mirror(_) and is_changed(field.place, before, edited) {
        not copies_differ(layout, field, edited) or not is_changed(field.place, edited, result)
      }
    }
  }

  // The layout is only trusted if the original follows it.
  claim if succeeds and history is :original(before) { is_sealed(layout, before) }

  match history {
    :original(before) => {
      broken = layout.broken_fields(before)
      if not broken.is_empty() { fail BrokenOriginal { fields: broken } }
      mirrors.refuse_different_edits(layout, before, edited)
    }
    :unknown => mirrors.refuse_any_difference(layout, edited)
    :sources_are_right => {}
  }

  repaired = settle(layout, edited, history)
  if history is :original(before) {
    mirrors.refuse_undone_edits(layout, before, edited, repaired)
  }

  proof unreached_are_unchanged(
    layout,
    history,
    edited,
    empties_in(layout, repaired),
    repaired,
    layout.order.size,
  )
  repaired
}

// Repairing a repaired block succeeds, and changes nothing.
pub fn second_run_changes_nothing(layout: Layout, edited: [u8], history: History) -> Bool {
  proved require can_repair(layout, edited, history)
  claim result

  once = repair(layout, edited, history) catch _ { return true }
  twice = repair(layout, once, history) catch _ { return false }
  twice == once
}
