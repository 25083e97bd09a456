// Explains each change that a repair made, and why.
import ./causes { Cause, Comparison }
import ./excerpt { Excerpt, hex }
import ./history { History }
import ./layout { Layout, all_fit }
import ./report { heading }
import ./span { address, is_changed }

const max_causes_shown = 3

pub data Explanation { text: Text, changed_count: Size }

// Lists the changed fields in the order that they were calculated.
pub fn changes(layout: Layout, history: History, edited: [u8], repaired: [u8]) -> Explanation {
  proved require all_fit(layout, repaired.size)
  proved require history.earliest(edited).size == edited.size == repaired.size

  // Every changed field is in the report.
  claim every field in layout.fields {
    if is_changed(field.place, edited, repaired) and heading(field) returns line {
      result.text.contains(line)
    }
  }

  claim result.changed_count
    == layout.order.count(index => is_changed(layout.fields[index].place, edited, repaired))

  comparison = Comparison(layout, history.earliest(edited), edited, repaired)
  changed = comparison.changed_fields()
  text = match history {
    :original(before) => {
      was_in_use = layout.fields_in_use(before)
      list_changes(comparison, changed, index => {
        if was_in_use.has(index) { "it was edited itself" } else { filled(layout, index) }
      })
    }
    :unknown | :sources_are_right =>
      list_changes(comparison, changed, _ => "it didn't match its inputs")
  }

  Explanation { text, changed_count: changed.size }
}

// Why a field changed, if its record was empty in the original.
fn filled(layout: Layout, index: Size) -> Text {
  record = layout.fields[index].part_of else panic("only a part can be in an empty record")
  "{layout.tables[record.table].record_name(record.number)} is no longer empty"
}

// `own_fault` says why the field with an index changed, if its inputs didn't.
fn list_changes(comparison: Comparison, changed: [u32], own_fault: fn(Size) -> Text) -> Text {
  spec fields = comparison.layout.fields
  proved require every index in changed { index < fields.size }
  claim every index in changed {
    if heading(fields[index]) returns line { result.contains(line) }
  }

  var text = ""
  for index in changed { add_change(edit text, comparison, index, own_fault) }
  text
}

fn add_change(edit text: Text, comparison: Comparison, index: Size, own_fault: fn(Size) -> Text) {
  proved require index < comparison.layout.fields.size
  claim text.starts_with(old text) and text.contains(heading(comparison.layout.fields[index]))

  field = comparison.layout.fields[index]
  (before, after) = (field.place.within(comparison.edited), field.place.within(comparison.repaired))
  text.add(heading(field))
  text.add(Excerpt.of_differences(before, after).show(part => {
    at = address(field.place.start + part.start)
    "  {at}: {hex(part.within(before))} -> {hex(part.within(after))}\n"
  }))

  found = comparison.causes(index, limit: max_causes_shown + 1)
  text.add("  because ")
  if found.is_empty() { text.add(own_fault(index)) }
  for position, cause in found {
    if position > 0 { text.add(", ") }
    text.add(
      if position < max_causes_shown {
        describe_cause(comparison.layout, cause)
      } else {
        "and more"
      }
    )
  }

  text.push('\n')
}

fn describe_cause(layout: Layout, cause: Cause) -> Text {
  match cause {
    :edited_bytes(run) => "{if run.size() == 1 { address(run.start) } else { "{run}" }} was edited"
    :edited_field(index) => "{layout.fields[index].name} was edited"
    :recalculated_field(index) => "{layout.fields[index].name} was recalculated"
  }
}
