// Recalculates the fields that an edit has reached.
import ./field { Field, Overflow }
import ./layout { Layout }
import ./mirrors { were_edited_differently }
import ./span { is_changed }

// What's known about the block before the edit.
pub type History =
  | original([u8])
  | unknown
  | sources_are_right  // It's unknown, but any mirror's copy may be overwritten.

// The indexes of the fields that were wrong before the edit.
pub data BrokenOriginal { fields: List<Size> }

// Returns the edited block with every field holding. The block has to fit the layout, and any
// original has to have its size.
pub fn repair(layout: Layout, edited: [u8], history: History) -> List<u8> {
  // Every relationship holds.
  claim if succeeds { is_sealed(layout, result) }

  // Only derived fields are written.
  claim if succeeds { differ_only_in_fields(layout, edited, result) }

  // A sealed block is accepted, and stays as it is.
  claim if is_sealed(layout, edited)
      and (history is not :original(before) or is_sealed(layout, before)) {
    succeeds and result == edited
  }

  // Two copies that were edited differently stop the repair.
  claim if history is :original(before) {
    if any field in layout.fields { were_edited_differently(field, before, edited) } { fails }
  }

  // An edit of a copy is never overwritten, unless its source has the same edit.
  claim if succeeds and history is :original(before) {
    every field in layout.fields {
      if field.method is :mirror(_) and is_changed(field.place, before, edited) {
        field.holds(edited) or not is_changed(field.place, edited, result)
      }
    }
  }

  // The layout is only trusted if the original follows it.
  claim if succeeds and history is :original(before) { is_sealed(layout, before) }

  match history {
    :original(before) => {
      broken = layout.broken_fields(before)
      if not broken.is_empty() { fail BrokenOriginal { fields: broken } }
      mirrors.refuse_different_edits(layout, before, edited)
    }
    :unknown => mirrors.refuse_any_difference(layout, edited)
    :sources_are_right => {}
  }

  repaired = recalculate(layout, edited, history)
  if history is :original(before) {
    mirrors.refuse_undone_edits(layout, before, edited, repaired)
  }

  // Nothing proves that the order is right, and a wrong block must never be saved.
  if not layout.fields.all(field => field.holds(repaired)) {
    panic("a field is wrong after the repair")
  }

  repaired
}

fn recalculate(layout: Layout, edited: [u8], history: History) -> List<u8> fails Overflow {
  claim if succeeds { differ_only_in_fields(layout, edited, result) }
  claim if is_sealed(layout, edited) { succeeds and result == edited }

  var block = copy edited
  for index in layout.order {
    field = layout.fields[index]
    if history is :original(before) and not is_affected(field, before, block) { continue }
    expected = field.calculate(block)
    block[field.place.start..field.place.end].copy_from(expected)
  }

  block
}

// A field that held in the original still does, unless a byte that it has or covers has changed.
fn is_affected(field: Field, original: [u8], block: [u8]) -> Bool {
  field.place.differs(original, block) or field.inputs.any(input => input.differs(original, block))
}

// Repairing a repaired block succeeds, and changes nothing.
pub fn second_run_changes_nothing(layout: Layout, edited: [u8], history: History) -> Bool {
  claim result

  once = repair(layout, edited, history) catch _ { return true }
  twice = repair(layout, once, history) catch _ { return false }
  twice == once
}

spec fn is_sealed(layout: Layout, block: [u8]) -> Bool {
  every field in layout.fields { field.holds(block) }
}

spec fn differ_only_in_fields(layout: Layout, before: [u8], after: [u8]) -> Bool {
  before.size == after.size and every at in 0..before.size {
    before[at] == after[at]
      or any field in layout.fields { field.place.start <= at < field.place.end }
  }
}
