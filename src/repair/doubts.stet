// Follows the dependencies of a half-erased record: one that isn't empty, but whose data is blank.
// Only its derived parts say whether it ends up empty, and they may depend on that.
part of repair

// Takes a pass that came out with the empty records that it supposed. Returns a record that might
// have come out the other way, if a total that didn't fit depends on one.
fn record_in_doubt(layout: Layout, edited: [u8], block: [u8]) -> Size? {
  proved require all_fit(layout, edited.size) and differ_only_in_fields(layout, edited, block)
  claim if result is some(found) {
    found < layout.skippable.size and could_be_emptied(layout, edited, layout.skippable[found])
  }

  // Otherwise every total fitted, or one of them never could.
  claim if result is none and is_pass(layout, edited, block) {
    is_resealed(layout, edited, empties_in(layout, block), block) or is_unsealable(layout, edited)
  }

  // A half-erased record is only in doubt by those of its fields that depend on a half-erased
  // record.
  usage = layout.usage(edited)
  half_erased = records_decided_by(layout, block, usage)
  first_sources = marked_sources(layout, usage, half_erased)
  is_unsure = first_sources.map(source => source is not none)
  in_doubt = records_decided_by(layout, block, is_unsure)
  sources = marked_sources(layout, usage, in_doubt)

  prove every sealed: List<u8> {
    if is_pass(layout, edited, block)
        and is_resealed(layout, edited, empties_in(layout, sealed), sealed) {
      are_sure(layout, edited, sources, layout.order.size, block, sealed)
    }
  } by {
    prove differ_only_in_marked(layout, usage, block, sealed)
    sourceless_are_sure(
      layout, edited, half_erased, first_sources, layout.order.size, block, sealed,
    )
    prove differ_only_in_marked(layout, is_unsure, block, sealed)
    sourceless_are_sure(layout, edited, in_doubt, sources, layout.order.size, block, sealed)
  }

  empties = layout.empties(block)
  for index, field in layout.fields {
    if sources[index] is not none and not field.holds(block, empties) { return sources[index] }
  }

  none
}

// Returns whether each record has some of the marked fields, and is blank outside them.
fn records_decided_by(layout: Layout, block: [u8], is_marked: [Bool]) -> List<Bool> {
  proved require is_marked.size == layout.fields.size
  claim result.size == layout.skippable.size
  claim every index, record in layout.skippable {
    if result[index] { could_be_emptied(layout, block, record) }
  }

  claim every other: List<u8> {
    if differ_only_in_marked(layout, is_marked, block, other) {
      agree_unless_marked(result, empties_in(layout, block), empties_in(layout, other))
    }
  }

  layout.skippable.map(record => is_decided_by(layout, block, is_marked, record))
}

fn is_decided_by(layout: Layout, block: [u8], is_marked: [Bool], record: Erasable) -> Bool {
  proved require is_marked.size == layout.fields.size
  claim if result {
    could_be_emptied(layout, block, record)
  } else {
    every other: List<u8> {
      if differ_only_in_marked(layout, is_marked, block, other) {
        is_empty_in(record, block) == is_empty_in(record, other)
      }
    }
  }

  for at in record.place.start..record.place.end {
    byte = Span { start: at, end: at + 1 }
    if block[at] != record.blank and not has_marked(layout, is_marked, byte) { return false }
  }

  has_marked(layout, is_marked, record.place)
}

// Whether a marked field has any of these bytes.
fn has_marked(layout: Layout, is_marked: [Bool], range: Span) -> Bool {
  proved require is_marked.size == layout.fields.size
  claim result
    == any index, field in layout.fields { is_marked[index] and field.place.overlaps(range) }

  (first, end) = fields_in(layout.fields, range)
  for index in first..end {
    if is_marked[index] { return true }
  }

  false
}

// Returns, for each field in use, a marked record that it reads by `[used]`, itself or through the
// fields that it covers.
fn marked_sources(layout: Layout, usage: [Bool], is_marked: [Bool]) -> List<Size?> {
  proved require usage.size == layout.fields.size
  claim result.size == layout.fields.size and are_marked(result, is_marked)
  claim every index, field in layout.fields {
    if usage[index] and result[index] is none { reads_no_marked(layout, field, is_marked, result) }
  }

  var sources = List.filled<Size?>(layout.fields.size, none)
  if not is_marked.has(true) { return sources }
  for position, index in layout.order {
    invariant every done in 0..position {
      earlier = layout.order[done]
      if usage[earlier] and sources[earlier] is none {
        reads_no_marked(layout, layout.fields[earlier], is_marked, sources)
      }
    }

    if usage[index] {
      sources[index] = marked_source(layout, layout.fields[index], is_marked, sources)
    }
  }

  sources
}

fn marked_source(layout: Layout, field: Field, is_marked: [Bool], sources: [Size?]) -> Size? {
  proved require sources.size == layout.fields.size and are_marked(sources, is_marked)
  claim if result is some(record) {
    is_marked.get(record) == true
  } else {
    reads_no_marked(layout, field, is_marked, sources)
  }

  for input in field.inputs {
    if input.record is some(record) and is_marked[record] { return record }
    (first, end) = fields_in(layout.fields, input.range)
    for other in first..end {
      if sources[other] is not none { return sources[other] }
    }
  }

  none
}

// Whether two passes suppose the same of this record, and of every record that its fields depend
// on, however indirectly. They then go on to do the same with all of those.
fn has_same_causes(layout: Layout, record: Size, first: [Bool], second: [Bool]) -> Bool {
  if first[record] != second[record] { return false }

  var is_seen = List.filled(layout.fields.size, false)
  var ranges: List<Span> = [layout.skippable[record].place]
  while ranges.pop() is some(range) {
    (start, end) = fields_in(layout.fields, range)
    for index in start..end {
      if replace(edit is_seen[index], true) { continue }
      for input in layout.fields[index].inputs {
        if input.is_skipped(first) != input.is_skipped(second) { return false }

        // All of a record's fields have a say in whether `[used]` takes it.
        ranges.push(
          if input.record is some(other) { layout.skippable[other].place } else { input.range }
        )
      }
    }
  }

  true
}
