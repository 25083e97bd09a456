// Follows the dependencies of a half-erased record: one that isn't empty, but whose data is blank.
// Only its derived parts say whether it ends up empty, and they may depend on that.
part of repair

// Takes a pass that came out with the empty records that it supposed. Returns a record that might
// have come out the other way, if a total that didn't fit depends on one.
fn record_in_doubt(layout: Layout, edited: [u8], block: [u8]) -> Size? {
  proved require all_fit(layout, edited.size) and differ_only_in_fields(layout, edited, block)
  claim if result is some(found) {
    found < layout.skippable.size and could_be_emptied(layout, edited, layout.skippable[found])
  }

  // Otherwise every total fitted, or one of them never could.
  claim if result is none and is_pass(layout, edited, block) {
    is_resealed(layout, edited, empties_in(layout, block), block) or is_unsealable(layout, edited)
  }

  // A half-erased record is only in doubt by those of its fields that depend on a half-erased
  // record.
  in_use = layout.fields_in_use(edited)
  half_erased = records_decided_by(layout, block, in_use)
  first_sources = marked_sources(layout, in_use, half_erased)
  is_unsure = FieldSet { flags: first_sources.map(source => source is not none) }
  in_doubt = records_decided_by(layout, block, is_unsure)
  sources = marked_sources(layout, in_use, in_doubt)

  prove every sealed: List<u8> {
    if is_pass(layout, edited, block)
        and is_resealed(layout, edited, empties_in(layout, sealed), sealed) {
      are_sure(layout, edited, sources, layout.order.size, block, sealed)
    }
  } by {
    prove differ_only_in_marked(layout, in_use, block, sealed)
    sourceless_are_sure(
      layout, edited, half_erased, first_sources, layout.order.size, block, sealed,
    )
    prove differ_only_in_marked(layout, is_unsure, block, sealed)
    sourceless_are_sure(layout, edited, in_doubt, sources, layout.order.size, block, sealed)
  }

  empties = layout.empty_records(block)
  for index, field in layout.fields {
    if sources[index] is not none and not field.holds(block, empties) { return sources[index] }
  }

  none
}

// Returns whether each record has some of the marked fields, and is blank outside them.
fn records_decided_by(layout: Layout, block: [u8], fields: FieldSet) -> RecordSet {
  proved require is_subset_of(fields, layout.fields)
  claim is_subset_of(result, layout.skippable)
  claim every index, record in layout.skippable {
    if is_member(index, result) { could_be_emptied(layout, block, record) }
  }

  claim every other: List<u8> {
    if differ_only_in_marked(layout, fields, block, other) {
      agree_unless_marked(result, empties_in(layout, block), empties_in(layout, other))
    }
  }

  RecordSet { flags: layout.skippable.map(record => is_decided_by(layout, block, fields, record)) }
}

fn is_decided_by(layout: Layout, block: [u8], fields: FieldSet, record: Erasable) -> Bool {
  proved require is_subset_of(fields, layout.fields)
  claim if result {
    could_be_emptied(layout, block, record)
  } else {
    every other: List<u8> {
      if differ_only_in_marked(layout, fields, block, other) {
        is_empty_in(record, block) == is_empty_in(record, other)
      }
    }
  }

  for at in record.place.start..record.place.end {
    byte = Span { start: at, end: at + 1 }
    if block[at] != record.blank and not has_marked(layout, fields, byte) { return false }
  }

  has_marked(layout, fields, record.place)
}

// Whether a marked field has any of these bytes.
fn has_marked(layout: Layout, fields: FieldSet, range: Span) -> Bool {
  proved require is_subset_of(fields, layout.fields)
  claim result == any index, field in layout.fields {
    is_member(index, fields) and field.place.overlaps(range)
  }

  (first, end) = fields_in(layout.fields, range)
  for index in first..end {
    if fields.has(index) { return true }
  }

  false
}

// Returns, for each field in use, a marked record that it reads by `[used]`, itself or through the
// fields that it covers.
fn marked_sources(layout: Layout, in_use: FieldSet, records: RecordSet) -> List<Size?> {
  proved require is_subset_of(in_use, layout.fields)
  claim result.size == layout.fields.size and are_marked(result, records)
  claim every index, field in layout.fields {
    if is_member(index, in_use) and result[index] is none {
      reads_no_marked(layout, field, records, result)
    }
  }

  var sources = List.filled<Size?>(layout.fields.size, none)
  if records.is_empty() { return sources }
  for position, index in layout.order {
    invariant every done in 0..position {
      earlier = layout.order[done]
      if is_member(earlier, in_use) and sources[earlier] is none {
        reads_no_marked(layout, layout.fields[earlier], records, sources)
      }
    }

    if in_use.has(index) {
      sources[index] = marked_source(layout, layout.fields[index], records, sources)
    }
  }

  sources
}

fn marked_source(layout: Layout, field: Field, records: RecordSet, sources: [Size?]) -> Size? {
  proved require sources.size == layout.fields.size and are_marked(sources, records)
  claim if result is some(record) {
    is_member(record, records)
  } else {
    reads_no_marked(layout, field, records, sources)
  }

  for input in field.inputs {
    if input.record is some(record) and records.has(record) { return record }
    (first, end) = fields_in(layout.fields, input.range)
    for other in first..end {
      if sources[other] is not none { return sources[other] }
    }
  }

  none
}

// Whether two passes suppose the same of this record, and of every record that its fields depend
// on, however indirectly. They then go on to do the same with all of those.
fn has_same_causes(layout: Layout, record: Size, first: RecordSet, second: RecordSet) -> Bool {
  if first.has(record) != second.has(record) { return false }

  var is_seen = List.filled(layout.fields.size, false)
  var ranges: List<Span> = [layout.skippable[record].place]
  while ranges.pop() is some(range) {
    (start, end) = fields_in(layout.fields, range)
    for index in start..end {
      if replace(edit is_seen[index], true) { continue }
      for input in layout.fields[index].inputs {
        if input.is_skipped(first) != input.is_skipped(second) { return false }

        // All of a record's fields have a say in whether `[used]` takes it.
        ranges.push(
          if input.record is some(other) { layout.skippable[other].place } else { input.range }
        )
      }
    }
  }

  true
}
