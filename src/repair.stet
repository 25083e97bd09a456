// Recalculates the fields that an edit has reached.
import ./field { Field, Overflow }
import ./layout { Layout }

// The indexes of the fields that were wrong before the edit.
pub data BrokenOriginal { fields: List<u32> }

// Returns the edited block with every field holding. `original` is the block before the edit, if
// that's known. Both have to fit the layout, and have the same size.
pub fn repair(layout: Layout, edited: [u8], original: [u8]?) -> List<u8> {
  // Every relationship holds.
  claim if succeeds { is_sealed(layout, result) }

  // Only derived fields are written.
  claim if succeeds { differ_only_in_fields(layout, edited, result) }

  // A sealed block is accepted, and stays as it is.
  claim if is_sealed(layout, edited)
      and (original is not some(before) or is_sealed(layout, before)) {
    succeeds and result == edited
  }

  if original is some(before) {
    broken = layout.broken_fields(before)
    if not broken.is_empty() { fail BrokenOriginal { fields: broken } }
  }

  repaired = recalculate(layout, edited, original)

  // Nothing proves that the order is right, and a wrong block must never be saved.
  if not layout.fields.all(field => field.holds(repaired)) {
    panic("a field is wrong after the repair")
  }

  repaired
}

fn recalculate(layout: Layout, edited: [u8], original: [u8]?) -> List<u8> fails Overflow {
  var block = copy edited
  for index in layout.order {
    field = layout.fields[index]
    if original is some(before) and not is_affected(field, before, block) { continue }
    expected = field.calculate(block)
    block[field.place.start..field.place.end].copy_from(expected)
  }

  block
}

// A field that held in the original still does, unless a byte that it has or covers has changed.
fn is_affected(field: Field, original: [u8], block: [u8]) -> Bool {
  field.place.differs(original, block) or field.inputs.any(input => input.differs(original, block))
}

spec fn is_sealed(layout: Layout, block: [u8]) -> Bool {
  every field in layout.fields { field.holds(block) }
}

spec fn differ_only_in_fields(layout: Layout, before: [u8], after: [u8]) -> Bool {
  before.size == after.size and every at in 0..before.size {
    before[at] == after[at]
      or any field in layout.fields { field.place.start <= at < field.place.end }
  }
}
