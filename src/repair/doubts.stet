// Finds out whether a half-erased record leaves it in doubt that a total doesn't fit.
//
// Some fields decide a record if it has any of them, and is blank outside them. So a half-erased
// record is one that's decided by the fields in use.
part of repair

// Takes a pass that came out with the empty records that it supposed. Returns a record that might
// have come out the other way, if a total that didn't fit depends on one.
fn record_in_doubt(layout: Layout, edited: [u8], block: [u8]) -> Size? {
  proved require all_fit(layout, edited.size) and differ_only_in_fields(layout, edited, block)
  claim if result is some(found) {
    found < layout.skippable.size and could_be_emptied(layout, edited, layout.skippable[found])
  }

  // Otherwise every total fitted, or one of them never could.
  claim if result is none and is_pass(layout, edited, block) {
    is_resealed(layout, edited, empties_in(layout, block), block) or is_unsealable(layout, edited)
  }

  // A field's value is sure unless it depends on a half-erased record. So a record is only in doubt
  // if it's decided by the fields that do.
  in_use = layout.fields_in_use(edited)
  on_half_erased = dependents_of_decided(layout, block, in_use, deciding: in_use)
  on_doubtful = dependents_of_decided(layout, block, in_use, deciding: on_half_erased.fields())

  prove every sealed: List<u8> {
    if is_pass(layout, edited, block)
        and is_resealed(layout, edited, empties_in(layout, sealed), sealed) {
      are_others_sure(layout, edited, on_doubtful, layout.order.size, block, sealed)
    }
  } by {
    prove differ_only_among(layout, in_use, block, sealed)
    others_are_sure(layout, edited, in_use, on_half_erased, layout.order.size, block, sealed)
    prove differ_only_among(layout, on_half_erased.fields(), block, sealed)
    others_are_sure(layout, edited, in_use, on_doubtful, layout.order.size, block, sealed)
  }

  // After a pass, the only fields that don't hold are the totals that don't fit.
  empties = layout.empty_records(block)
  for index, field in layout.fields {
    record = on_doubtful.record_of[index] else continue
    if not field.holds(block, empties) { return record }
  }

  none
}

// The fields in use that read some records by `[used]`, themselves or through the fields that they
// cover. For each of the layout's fields, it has one such record or none.
data Dependents { record_of: List<Size?> }

fn Dependents.fields(self) -> FieldSet {
  FieldSet { flags: @record_of.map(record => record is not none) }
}

// Returns the fields that depend on a record which is decided by the `deciding` ones.
fn dependents_of_decided(
  layout: Layout,
  block: [u8],
  in_use: FieldSet,
  deciding: FieldSet,
) -> Dependents {
  proved require is_subset_of(in_use, layout.fields) and is_subset_of(deciding, layout.fields)
  claim result.record_of.size == layout.fields.size
  claim every found in result.record_of {
    if found is some(index) {
      index < layout.skippable.size and could_be_emptied(layout, block, layout.skippable[index])
    }
  }

  // Whatever values the deciding fields had, the rest would take in the same records.
  claim every other: List<u8> {
    if differ_only_among(layout, deciding, block, other) {
      are_others_independent(
        layout,
        in_use,
        result,
        empties_in(layout, block),
        empties_in(layout, other),
      )
    }
  }

  dependents_of(layout, in_use, records_decided_by(layout, block, deciding))
}

fn records_decided_by(layout: Layout, block: [u8], fields: FieldSet) -> RecordSet {
  proved require is_subset_of(fields, layout.fields)
  claim is_subset_of(result, layout.skippable)
  claim every index, record in layout.skippable {
    if is_member(index, result) { could_be_emptied(layout, block, record) }
  }

  claim every other: List<u8> {
    if differ_only_among(layout, fields, block, other) {
      agree_outside(result, empties_in(layout, block), empties_in(layout, other))
    }
  }

  RecordSet { flags: layout.skippable.map(record => is_decided_by(layout, block, fields, record)) }
}

fn is_decided_by(layout: Layout, block: [u8], fields: FieldSet, record: Erasable) -> Bool {
  proved require is_subset_of(fields, layout.fields)
  claim if result {
    could_be_emptied(layout, block, record)
  } else {
    every other: List<u8> {
      if differ_only_among(layout, fields, block, other) {
        is_empty_in(record, block) == is_empty_in(record, other)
      }
    }
  }

  for at in record.place.start..record.place.end {
    byte = Span { start: at, end: at + 1 }
    if block[at] != record.blank and not any_overlaps(layout, fields, byte) { return false }
  }

  any_overlaps(layout, fields, record.place)
}

// Whether one of the fields has any of these bytes.
fn any_overlaps(layout: Layout, fields: FieldSet, range: Span) -> Bool {
  proved require is_subset_of(fields, layout.fields)
  claim result == any index, field in layout.fields {
    is_member(index, fields) and field.place.overlaps(range)
  }

  (first, end) = fields_in(layout.fields, range)
  for index in first..end {
    if fields.has(index) { return true }
  }

  false
}

fn dependents_of(layout: Layout, in_use: FieldSet, records: RecordSet) -> Dependents {
  proved require is_subset_of(in_use, layout.fields)
  claim result.record_of.size == layout.fields.size and are_among(result.record_of, records)
  claim every index, field in layout.fields {
    if is_member(index, in_use) and result.record_of[index] is none {
      reads_none_of(layout, field, records, result.record_of)
    }
  }

  var record_of = List.filled<Size?>(layout.fields.size, none)
  if records.is_empty() { return Dependents { record_of } }
  for position, index in layout.order {
    invariant every done in 0..position {
      earlier = layout.order[done]
      if is_member(earlier, in_use) and record_of[earlier] is none {
        reads_none_of(layout, layout.fields[earlier], records, record_of)
      }
    }

    if in_use.has(index) {
      record_of[index] = record_read_by(layout, layout.fields[index], records, record_of)
    }
  }

  Dependents { record_of }
}

// Returns one of the records that the field depends on. `record_of` has the answer for each field
// that it covers.
fn record_read_by(layout: Layout, field: Field, records: RecordSet, record_of: [Size?]) -> Size? {
  proved require record_of.size == layout.fields.size and are_among(record_of, records)
  claim if result is some(record) {
    is_member(record, records)
  } else {
    reads_none_of(layout, field, records, record_of)
  }

  for input in field.inputs {
    if input.record is some(record) and records.has(record) { return record }
    (first, end) = fields_in(layout.fields, input.range)
    for other in first..end {
      if record_of[other] is not none { return record_of[other] }
    }
  }

  none
}
