// Follows the dependencies of a half-erased record: one that isn't empty, but whose data is blank.
// Only its derived parts say whether it ends up empty, and they may depend on that.
part of repair

// Takes a pass that came out with the empty slots that it supposed. Returns a slot that might have
// come out the other way, if a total that didn't fit depends on one.
fn slot_in_doubt(layout: Layout, edited: [u8], block: [u8]) -> Size? {
  proved require all_fit(layout, edited.size) and differ_only_in_fields(layout, edited, block)
  claim if result is some(found) {
    found < layout.slots.size and could_be_emptied(layout, edited, layout.slots[found])
  }

  // Otherwise every total fitted, or one of them never could.
  claim if result is none and is_pass(layout, edited, block) {
    is_resealed(layout, edited, empties_in(layout, block), block) or is_unsealable(layout, edited)
  }

  // A half-erased slot is only in doubt by those of its fields that depend on a half-erased slot.
  usage = layout.usage(edited)
  half_erased = slots_decided_by(layout, block, usage)
  first_sources = marked_sources(layout, usage, half_erased)
  is_unsure = first_sources.map(source => source is not none)
  in_doubt = slots_decided_by(layout, block, is_unsure)
  sources = marked_sources(layout, usage, in_doubt)

  prove every sealed: List<u8> {
    if is_pass(layout, edited, block)
        and is_resealed(layout, edited, empties_in(layout, sealed), sealed) {
      are_sure(layout, edited, sources, layout.order.size, block, sealed)
    }
  } by {
    prove differ_only_in_marked(layout, usage, block, sealed)
    sourceless_are_sure(
      layout, edited, half_erased, first_sources, layout.order.size, block, sealed,
    )
    prove differ_only_in_marked(layout, is_unsure, block, sealed)
    sourceless_are_sure(layout, edited, in_doubt, sources, layout.order.size, block, sealed)
  }

  empties = layout.empties(block)
  for index, field in layout.fields {
    if sources[index] is not none and not field.holds(block, empties) { return sources[index] }
  }

  none
}

// Returns whether each slot has some of the marked fields, and is blank outside them.
fn slots_decided_by(layout: Layout, block: [u8], is_marked: [Bool]) -> List<Bool> {
  proved require is_marked.size == layout.fields.size
  claim result.size == layout.slots.size
  claim every index, slot in layout.slots {
    if result[index] { could_be_emptied(layout, block, slot) }
  }

  claim every other: List<u8> {
    if differ_only_in_marked(layout, is_marked, block, other) {
      agree_unless_marked(result, empties_in(layout, block), empties_in(layout, other))
    }
  }

  layout.slots.map(slot => is_decided_by(layout, block, is_marked, slot))
}

fn is_decided_by(layout: Layout, block: [u8], is_marked: [Bool], slot: Slot) -> Bool {
  proved require is_marked.size == layout.fields.size
  claim if result {
    could_be_emptied(layout, block, slot)
  } else {
    every other: List<u8> {
      if differ_only_in_marked(layout, is_marked, block, other) {
        is_empty_slot(slot, block) == is_empty_slot(slot, other)
      }
    }
  }

  for at in slot.place.start..slot.place.end {
    byte = Span { start: at, end: at + 1 }
    if block[at] != slot.blank and not has_marked(layout, is_marked, byte) { return false }
  }

  has_marked(layout, is_marked, slot.place)
}

// Whether a marked field has any of these bytes.
fn has_marked(layout: Layout, is_marked: [Bool], range: Span) -> Bool {
  proved require is_marked.size == layout.fields.size
  claim result
    == any index, field in layout.fields { is_marked[index] and field.place.overlaps(range) }

  (first, end) = fields_in(layout.fields, range)
  for index in first..end {
    if is_marked[index] { return true }
  }

  false
}

// Returns, for each field in use, a marked slot that it reads by `[used]`, itself or through the
// fields that it covers.
fn marked_sources(layout: Layout, usage: [Bool], is_marked: [Bool]) -> List<Size?> {
  proved require usage.size == layout.fields.size
  claim result.size == layout.fields.size and are_marked(result, is_marked)
  claim every index, field in layout.fields {
    if usage[index] and result[index] is none { reads_no_marked(layout, field, is_marked, result) }
  }

  var sources = List.filled<Size?>(layout.fields.size, none)
  if not is_marked.has(true) { return sources }
  for position, index in layout.order {
    invariant every done in 0..position {
      earlier = layout.order[done]
      if usage[earlier] and sources[earlier] is none {
        reads_no_marked(layout, layout.fields[earlier], is_marked, sources)
      }
    }

    if usage[index] {
      sources[index] = marked_source(layout, layout.fields[index], is_marked, sources)
    }
  }

  sources
}

fn marked_source(layout: Layout, field: Field, is_marked: [Bool], sources: [Size?]) -> Size? {
  proved require sources.size == layout.fields.size and are_marked(sources, is_marked)
  claim if result is some(slot) {
    is_marked.get(slot) == true
  } else {
    reads_no_marked(layout, field, is_marked, sources)
  }

  for input in field.inputs {
    if input.slot is some(slot) and is_marked[slot] { return slot }
    (first, end) = fields_in(layout.fields, input.range)
    for other in first..end {
      if sources[other] is not none { return sources[other] }
    }
  }

  none
}

// Whether two passes suppose the same of this slot, and of every slot that its fields depend on,
// however indirectly. They then go on to do the same with all of those.
fn has_same_causes(layout: Layout, slot: Size, first: [Bool], second: [Bool]) -> Bool {
  if first[slot] != second[slot] { return false }

  var is_seen = List.filled(layout.fields.size, false)
  var ranges: List<Span> = [layout.slots[slot].place]
  while ranges.pop() is some(range) {
    (start, end) = fields_in(layout.fields, range)
    for index in start..end {
      if replace(edit is_seen[index], true) { continue }
      for input in layout.fields[index].inputs {
        if input.is_skipped(first) != input.is_skipped(second) { return false }

        // All of a record's fields have a say in whether `[used]` takes it.
        ranges.push(if input.slot is some(other) { layout.slots[other].place } else { input.range })
      }
    }
  }

  true
}
