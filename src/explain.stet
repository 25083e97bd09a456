// Explains a repair: each change that it made and why, or the conflicts that stopped it.
import ./causes { Cause, Comparison }
import ./field { Field }
import ./history { History }
import ./layout { Layout, all_fit }
import ./mirrors { Conflicts, Reason }
import ./names
import ./report { differences, heading, hex, max_whole_size }
import ./span { Span, address, is_changed }

const max_causes_shown = 3

pub data Explanation { text: Text, changed_count: Size }

// Lists the changed fields in the order that they were calculated.
pub fn changes(layout: Layout, history: History, edited: [u8], repaired: [u8]) -> Explanation {
  proved require all_fit(layout, repaired.size)
  proved require history.earliest(edited).size == edited.size == repaired.size

  // Every changed field is in the report.
  claim every field in layout.fields {
    if is_changed(field.place, edited, repaired) and heading(field) returns line {
      result.text.contains(line)
    }
  }

  claim result.changed_count
    == layout.order.count(index => is_changed(layout.fields[index].place, edited, repaired))

  comparison = Comparison(layout, history.earliest(edited), edited, repaired)
  changed = comparison.changed_fields()
  text = match history {
    :original(before) => {
      was_in_use = layout.fields_in_use(before)
      list_changes(comparison, changed, index => {
        if was_in_use.has(index) { "it was edited itself" } else { filled(layout, index) }
      })
    }
    :unknown | :sources_are_right =>
      list_changes(comparison, changed, _ => "it didn't match its inputs")
  }

  Explanation { text, changed_count: changed.size }
}

fn filled(layout: Layout, index: Size) -> Text {
  "{names.record_of(layout.fields[index].name)} is no longer empty"
}

// `own_fault` says why the field with an index changed, if its inputs didn't.
fn list_changes(comparison: Comparison, changed: [u32], own_fault: fn(Size) -> Text) -> Text {
  spec fields = comparison.layout.fields
  proved require every index in changed { index < fields.size }
  claim every index in changed {
    if heading(fields[index]) returns line { result.contains(line) }
  }

  var text = ""
  for position, index in changed {
    invariant every done in changed[..position] {
      if heading(fields[done]) returns line { text.contains(line) }
    }

    add_change(edit text, comparison, index, own_fault)
  }

  text
}

fn add_change(edit text: Text, comparison: Comparison, index: Size, own_fault: fn(Size) -> Text) {
  proved require index < comparison.layout.fields.size
  claim text.starts_with(old text) and text.contains(heading(comparison.layout.fields[index]))

  field = comparison.layout.fields[index]
  (before, after) = (field.place.within(comparison.edited), field.place.within(comparison.repaired))
  text.add(heading(field))
  text.add(differences(before, after, part => {
    at = address(field.place.start + part.start)
    "  {at}: {hex(part.within(before))} -> {hex(part.within(after))}\n"
  }))

  found = comparison.causes(index, limit: max_causes_shown + 1)
  text.add("  because ")
  if found.is_empty() { text.add(own_fault(index)) }
  for position, cause in found {
    if position > 0 { text.add(", ") }
    text.add(
      if position < max_causes_shown {
        describe_cause(comparison.layout, cause)
      } else {
        "and more"
      }
    )
  }

  text.push('\n')
}

fn describe_cause(layout: Layout, cause: Cause) -> Text {
  match cause {
    :edited_bytes(run) => "{if run.size() == 1 { address(run.start) } else { "{run}" }} was edited"
    :edited_field(index) => "{layout.fields[index].name} was edited"
    :recalculated_field(index) => "{layout.fields[index].name} was recalculated"
  }
}

// Says why the mirrors stopped a repair, shows them, and says what to do next.
pub fn refusal(layout: Layout, found: Conflicts, history: History, edited: [u8]) -> Text {
  var text = "{problem(found.reason)}:\n{conflicts(layout, found.fields, history, edited)}"
  if found.reason is :both_edited and history is :original(before) {
    // The advice may overwrite these too.
    others = mirrors.edited_only_in_copy(layout, before, edited)
    if not others.is_empty() {
      text.add("These copies were edited too, but their sources weren't:\n")
      text.add(conflicts(layout, others, history, edited))
    }
  }

  text + advice(found.reason)
}

table problem(reason: Reason) -> Str {
  :both_edited => "both copies of a mirror were edited differently"
  :copy_edited => "a mirror's copy was edited, but its source wasn't"
  :unknown     => "a mirror's copies differ, and either may be the one that was edited"
}

table advice(reason: Reason) -> Str {
  :both_edited => "Make them agree, or keep the sources with --trust-sources in place of --original."
  :copy_edited => "A repair would undo that. Make the same edit in the source, or put the copy back."
  :unknown     => "Give the unedited block as --original, or overwrite the copies with --trust-sources."
}

// Shows both copies of each mirror where they disagree, and what they were before.
fn conflicts(layout: Layout, indexes: [Size], history: History, edited: [u8]) -> Text {
  indexes.map(index => conflict(layout.fields[index], history, edited)).join("")
}

fn conflict(mirror: Field, history: History, edited: [u8]) -> Text {
  expected = mirror.expected_copy(edited)
  var text = heading(mirror)
  if history is :original(before) and mirror.place.size() > max_whole_size {
    // In a record that was empty, an edit of just the copy may have made the two agree.
    if mirror.matches_source(edited) {
      return text + disagreements(mirror, mirror.place.within(before), history, edited)
    }

    // Each kind of edit gets its own list, so that many of one kind can't crowd out another.
    for kind in EditKind.all {
      of_kind = expected_where(kind, mirror, expected, before, edited)
      text.add(disagreements(mirror, of_kind, history, edited))
    }
  } else {
    text.add(disagreements(mirror, expected, history, edited))
  }

  text
}

// Where a byte of a mirror was edited. Copies can disagree where neither was, if their record was
// empty.
table EditKind | is_in_source: Bool | is_in_copy: Bool {
  both         | true               | true
  only_copy    | false              | true
  only_source  | true               | false
  neither      | false              | false
}

// Returns the mirror's copy, with the expected bytes just where there's this kind of edit.
fn expected_where(
  kind: EditKind,
  mirror: Field,
  expected: [u8],
  original: [u8],
  edited: [u8],
) -> List<u8> {
  List.filled_by(expected.size, offset => {
    (source_at, copy_at) = (mirror.source().start + offset, mirror.place.start + offset)
    is_of_kind = (original[source_at] != edited[source_at]) == kind.is_in_source
      and (original[copy_at] != edited[copy_at]) == kind.is_in_copy
    if is_of_kind { expected[offset] } else { edited[copy_at] }
  })
}

fn disagreements(mirror: Field, expected: [u8], history: History, edited: [u8]) -> Text {
  differences(mirror.place.within(edited), expected, part => {
    source = describe_part(mirror.source(), part, history, edited)
    "  source {source}\n  copy   {describe_part(mirror.place, part, history, edited)}\n"
  })
}

fn describe_part(whole: Span, part: Span, history: History, edited: [u8]) -> Text {
  span = Span { start: whole.start + part.start, end: whole.start + part.end }
  now = "{address(span.start)}: {hex(span.within(edited))}"
  :original(before) = history else return now
  if span.differs(before, edited) {
    "{now} (was {hex(span.within(before))})"
  } else {
    "{now} (not edited)"
  }
}
