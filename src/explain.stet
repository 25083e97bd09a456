// Explains a repair: each change that it made and why, or the conflicts that stopped it.
import ./causes { Cause, Comparison }
import ./field { Field, FieldSet }
import ./layout { Layout, all_fit }
import ./mirrors { Conflicts, Reason }
import ./names
import ./report { differences, heading, hex, max_whole_size }
import ./span { Span, address, is_changed }

const max_causes_shown = 3

pub data Explanation { text: Text, changed_count: Size }

// Lists the changed fields in the order that they were calculated.
pub fn changes(layout: Layout, original: [u8]?, edited: [u8], repaired: [u8]) -> Explanation {
  proved require all_fit(layout, repaired.size)
  proved require (original else edited).size == edited.size == repaired.size

  // Every changed field is in the report.
  claim every field in layout.fields {
    if is_changed(field.place, edited, repaired) and heading(field) returns line {
      result.text.contains(line)
    }
  }

  claim result.changed_count
    == layout.order.count(index => is_changed(layout.fields[index].place, edited, repaired))

  comparison = Comparison(layout, original else edited, edited, repaired)
  changed = comparison.changed_fields()
  earlier_in_use: FieldSet? = if original is some(before) {
    layout.fields_in_use(before)
  } else {
    none
  }

  var text = ""
  for position, index in changed {
    invariant every done in changed[..position] {
      if heading(layout.fields[done]) returns line { text.contains(line) }
    }

    was_in_use: Bool? = if earlier_in_use is some(in_use) { in_use.has(index) } else { none }
    add_change(edit text, comparison, index, was_in_use)
  }

  Explanation { text, changed_count: changed.size }
}

fn add_change(edit text: Text, comparison: Comparison, index: Size, was_in_use: Bool?) {
  proved require index < comparison.layout.fields.size
  claim text.starts_with(old text) and text.contains(heading(comparison.layout.fields[index]))

  field = comparison.layout.fields[index]
  (before, after) = (field.place.within(comparison.edited), field.place.within(comparison.repaired))
  text.add(heading(field))
  text.add(differences(before, after, part => {
    at = address(field.place.start + part.start)
    "  {at}: {hex(part.within(before))} -> {hex(part.within(after))}\n"
  }))

  found = comparison.causes(index, limit: max_causes_shown + 1)
  text.add("  because ")
  if found.is_empty() { text.add(own_fault(field, was_in_use)) }
  for position, cause in found {
    if position > 0 { text.add(", ") }
    text.add(
      if position < max_causes_shown {
        describe_cause(comparison.layout, cause)
      } else {
        "and more"
      }
    )
  }

  text.push('\n')
}

// Why a field changed though its inputs didn't. `was_in_use` is none if there's no original.
fn own_fault(field: Field, was_in_use: Bool?) -> Text {
  match was_in_use {
    none => "it didn't match its inputs"
    some(true) => "it was edited itself"
    some(false) => "{names.record_of(field.name)} is no longer empty"
  }
}

fn describe_cause(layout: Layout, cause: Cause) -> Text {
  match cause {
    :edited_bytes(run) => "{if run.size() == 1 { address(run.start) } else { "{run}" }} was edited"
    :edited_field(index) => "{layout.fields[index].name} was edited"
    :recalculated_field(index) => "{layout.fields[index].name} was recalculated"
  }
}

// Says why the mirrors stopped a repair, shows them, and says what to do next.
pub fn refusal(layout: Layout, found: Conflicts, original: [u8]?, edited: [u8]) -> Text {
  var text = "{problem(found.reason)}:\n{conflicts(layout, found.fields, original, edited)}"
  if found.reason is :both_edited and original is some(before) {
    // The advice may overwrite these too.
    others = mirrors.edited_only_in_copy(layout, before, edited)
    if not others.is_empty() {
      text.add("These copies were edited too, but their sources weren't:\n")
      text.add(conflicts(layout, others, original, edited))
    }
  }

  text + advice(found.reason)
}

table problem(reason: Reason) -> Str {
  :both_edited => "both copies of a mirror were edited differently"
  :copy_edited => "a mirror's copy was edited, but its source wasn't"
  :unknown     => "a mirror's copies differ, and either may be the one that was edited"
}

table advice(reason: Reason) -> Str {
  :both_edited => "Make them agree, or keep the sources with --trust-sources in place of --original."
  :copy_edited => "A repair would undo that. Make the same edit in the source, or put the copy back."
  :unknown     => "Give the unedited block as --original, or overwrite the copies with --trust-sources."
}

// Shows both copies of each mirror where they disagree, and what they were before.
fn conflicts(layout: Layout, indexes: [Size], original: [u8]?, edited: [u8]) -> Text {
  indexes.map(index => conflict(layout.fields[index], original, edited)).join("")
}

fn conflict(mirror: Field, original: [u8]?, edited: [u8]) -> Text {
  expected = mirror.expected_copy(edited)
  var text = heading(mirror)
  if original is some(before) and mirror.place.size() > max_whole_size {
    // In a record that was empty, an edit of just the copy may have made the two agree.
    if mirror.matches_source(edited) {
      return text + disagreements(mirror, mirror.place.within(before), original, edited)
    }

    // Each kind of edit gets its own list, so that many of one kind can't crowd out another.
    for kind in EditKind.all {
      of_kind = expected_where(kind, mirror, expected, before, edited)
      text.add(disagreements(mirror, of_kind, original, edited))
    }
  } else {
    text.add(disagreements(mirror, expected, original, edited))
  }

  text
}

// Where a byte of a mirror was edited. Copies can disagree where neither was, if their record was
// empty.
table EditKind | is_in_source: Bool | is_in_copy: Bool {
  both         | true               | true
  only_copy    | false              | true
  only_source  | true               | false
  neither      | false              | false
}

// Returns the mirror's copy, with the expected bytes just where there's this kind of edit.
fn expected_where(
  kind: EditKind,
  mirror: Field,
  expected: [u8],
  original: [u8],
  edited: [u8],
) -> List<u8> {
  List.filled_by(expected.size, offset => {
    (source_at, copy_at) = (mirror.source().start + offset, mirror.place.start + offset)
    is_of_kind = (original[source_at] != edited[source_at]) == kind.is_in_source
      and (original[copy_at] != edited[copy_at]) == kind.is_in_copy
    if is_of_kind { expected[offset] } else { edited[copy_at] }
  })
}

fn disagreements(mirror: Field, expected: [u8], original: [u8]?, edited: [u8]) -> Text {
  differences(mirror.place.within(edited), expected, part => {
    source = describe_part(mirror.source(), part, original, edited)
    "  source {source}\n  copy   {describe_part(mirror.place, part, original, edited)}\n"
  })
}

fn describe_part(whole: Span, part: Span, original: [u8]?, edited: [u8]) -> Text {
  span = Span { start: whole.start + part.start, end: whole.start + part.end }
  now = "{address(span.start)}: {hex(span.within(edited))}"
  before = original else return now
  if span.differs(before, edited) {
    "{now} (was {hex(span.within(before))})"
  } else {
    "{now} (not edited)"
  }
}
