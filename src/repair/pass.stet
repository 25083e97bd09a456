// One pass over the fields, in the layout's order.
part of repair

// Makes one pass, in which `[used]` leaves out the records in `empties`. It goes on past a
// total that doesn't fit, since that may have counted a record that comes out empty, and returns
// the first.
fn recalculate(
  layout: Layout,
  edited: [u8],
  empties: RecordSet,
  history: History,
) -> (List<u8>, Overflow?) {
  proved require can_repair(layout, edited, history)
  proved require if history is :original(before) { is_sealed(layout, before) }
  claim differ_only_in_fields(layout, edited, result.0)
  claim are_right_or_unfit(layout, edited, empties, layout.order.size, result.0)
  claim if result.1 is none { is_resealed(layout, edited, empties, result.0) }
  claim every sealed: List<u8> {
    if is_resealed(layout, edited, empties, sealed) { result.1 is none and result.0 == sealed }
  }

  claim if result.1 is some(found) { is_total(layout, found.name) }

  // The records are judged as they were given, since one may pass for empty while it's rewritten.
  in_use = layout.fields_in_use(edited)
  baseline = Baseline.of(layout, history)
  var block = copy edited, overflow: Overflow? = none
  for position, index in layout.order {
    // The fields so far are right, and have the only values that could be.
    invariant differ_only_in_fields(layout, edited, block)
    invariant if overflow is some(found) {
      is_total(layout, found.name)
    } else {
      are_right(layout, edited, empties, position, block)
    }

    invariant every sealed: List<u8> {
      if is_resealed(layout, edited, empties, sealed) {
        overflow is none and matches_so_far(layout, position, block, sealed)
      }
    }

    // A total that didn't fit spoils no other field, though later ones read its old bytes.
    invariant are_right_or_unfit(layout, edited, empties, position, block)

    field = layout.fields[index]
    if not in_use.has(index) { continue }

    prove every sealed: List<u8> {
      if is_resealed(layout, edited, empties, sealed) {
        value_in(field, block, empties) == value_in(field, sealed, empties)
      }
    } by {
      has_final_inputs(layout, empties, position, block, sealed)
    }

    if baseline is some(original) and original.vouches_for(index, field, block, empties) {
      proof reads_only_its_records(field, original.block, original.empties, empties)
      proof stays_right(field, original.block, block, empties)
      continue
    }

    expected = field.calculate(block, empties) catch found {
      if overflow is none { overflow = found }
      continue
    }

    spec earlier = block
    block[field.place.start..field.place.end].copy_from(expected)
    proof write_keeps_the_earlier_right(layout, edited, empties, position, earlier, block)
  }

  (block, overflow)
}

// An original that follows the layout. It spares a pass the fields that the edit didn't reach.
data Baseline { block: [u8], in_use: FieldSet, empties: RecordSet }

fn Baseline.of(layout: Layout, history: History) -> Baseline? {
  :original(before) = history else return none
  Baseline {
    block: before,
    in_use: layout.fields_in_use(before),
    empties: layout.empty_records(before),
  }
}

// A field that held in the original still does, unless a byte that it has or covers has changed,
// or `[used]` now leaves out other inputs.
fn Baseline.vouches_for(self, index: Size, field: Field, block: [u8], empties: RecordSet) -> Bool {
  @in_use.has(index)
    and not is_affected(field, @block, block)
    and field.inputs.all(input => input.is_skipped(@empties) == input.is_skipped(empties))
}

fn is_affected(field: Field, original: [u8], block: [u8]) -> Bool {
  claim if not result and original.size == block.size { is_untouched(field, original, block) }

  field.place.differs(original, block)
    or field.inputs.any(input => input.range.differs(original, block))
}
