// The words in which a command says why it stopped: for its layout, its block or its repair.
import ./excerpt { Excerpt, hex, max_whole_size }
import ./field { Field, Overflow }
import ./history { History }
import ./layout { Cycle, Layout, Misfit, Overlap }
import ./mirrors { Conflicts, Reason }
import ./report { heading }
import ./span { Span, address }

pub fn overlap(found: Overlap) -> Text {
  "two fields would write the same bytes:\n{heading(found.first)}{heading(found.second)}"
}

pub fn cycle(found: Cycle) -> Text {
  var output = "circular dependency:\n"
  for index, field in found.fields {
    next = found.fields[(index + 1) % found.fields.size]
    input = field.inputs.first_where(each => each.range.overlaps(next.place)) else {
      panic("each field in a cycle covers part of the next")
    }

    output.add("  {field.name} covers {input.range}, which overlaps {next.name} at {next.place}\n")
  }

  if found.fields is [only] and not only.is_mirror() {
    output.add("If {only.name} treats its own bytes as zero, give it the option self=zero.\n")
  }

  output
}

pub fn misfit(reason: Misfit, size: Size) -> Text {
  actual = "it has {size.with_noun("byte", "bytes")}"
  match reason {
    :wrong_size(expected) => "{actual}, but the layout's size is {expected}"
    :too_short(needed, name) => "{actual}, but {name} needs {needed}"
    :unlike_original(other) => "its size is {size}, but the original's is {other}"
  }
}

pub fn overflow(found: Overflow) -> Text { "{found.name}: {report.overflow(found)}" }

pub fn unsettled(record: Span) -> Text {
  """
    the repair can't settle whether the record at {record} is empty:
    its data is blank, and its derived parts depend on which records are in use.
    Erase all of it, or write data into it.
    """
}

pub fn broken_original(layout: Layout, indexes: [Size], original: [u8]) -> Text {
  "the original doesn't follow the layout, so one of them is wrong:\n{report.broken(layout, indexes, original)}"
}

// Says why the mirrors stopped a repair, shows them, and says what to do next.
pub fn conflicts(layout: Layout, found: Conflicts, history: History, edited: [u8]) -> Text {
  var text = "{problem(found.reason)}:\n{show_mirrors(layout, found.fields, history, edited)}"
  if found.reason is :both_edited and history is :original(before) {
    // The advice may overwrite these too.
    others = mirrors.edited_only_in_copy(layout, before, edited)
    if not others.is_empty() {
      text.add("These copies were edited too, but their sources weren't:\n")
      text.add(show_mirrors(layout, others, history, edited))
    }
  }

  text + advice(found.reason)
}

table problem(reason: Reason) -> Str {
  :both_edited => "both copies of a mirror were edited differently"
  :copy_edited => "a mirror's copy was edited, but its source wasn't"
  :unknown     => "a mirror's copies differ, and either may be the one that was edited"
}

table advice(reason: Reason) -> Str {
  :both_edited => "Make them agree, or keep the sources with --trust-sources in place of --original."
  :copy_edited => "A repair would undo that. Make the same edit in the source, or put the copy back."
  :unknown     => "Give the unedited block as --original, or overwrite the copies with --trust-sources."
}

// Shows both copies of each mirror where they disagree, and what they were before.
fn show_mirrors(layout: Layout, indexes: [Size], history: History, edited: [u8]) -> Text {
  indexes.map(index => show_mirror(layout.fields[index], history, edited)).join("")
}

fn show_mirror(mirror: Field, history: History, edited: [u8]) -> Text {
  var text = heading(mirror)
  for excerpt in excerpts(mirror, history, edited) {
    text.add(excerpt.show(part => {
      source = describe_part(mirror.source(), part, history, edited)
      "  source {source}\n  copy   {describe_part(mirror.place, part, history, edited)}\n"
    }))
  }

  text
}

// Chooses which bytes of a mirror to show.
fn excerpts(mirror: Field, history: History, edited: [u8]) -> List<Excerpt> {
  (actual, expected) = (mirror.place.within(edited), mirror.expected_copy(edited))
  if history is :original(before) and actual.size > max_whole_size {
    if actual == expected[..] {
      [edits_of_copy(mirror, before, edited)]
    } else {
      EditKind.all.map(kind => disagreements(kind, mirror, expected, before, edited))
    }
  } else {
    [Excerpt.of_differences(actual, expected)]
  }
}

// In a record that was empty, an edit of just the copy may have made the two agree. There's then
// nothing to show but that edit.
fn edits_of_copy(mirror: Field, original: [u8], edited: [u8]) -> Excerpt {
  Excerpt.of_differences(mirror.place.within(original), mirror.place.within(edited))
}

// Where a byte of a mirror was edited. Copies can disagree where neither was, if their record was
// empty.
table EditKind | is_in_source: Bool | is_in_copy: Bool {
  both         | true               | true
  only_copy    | false              | true
  only_source  | true               | false
  neither      | false              | false
}

// Chooses where the copies disagree after this kind of edit. Each kind gets its own excerpt, so
// that many of one kind can't crowd out another.
fn disagreements(
  kind: EditKind,
  mirror: Field,
  expected: [u8],
  original: [u8],
  edited: [u8],
) -> Excerpt {
  (source_was, source_is) = (mirror.source().within(original), mirror.source().within(edited))
  (copy_was, copy_is) = (mirror.place.within(original), mirror.place.within(edited))
  Excerpt.of_flagged(List.filled_by(expected.size, at => {
    is_in_source = source_was[at] != source_is[at]
    is_in_copy = copy_was[at] != copy_is[at]
    do_disagree = copy_is[at] != expected[at]
    do_disagree and is_in_source == kind.is_in_source and is_in_copy == kind.is_in_copy
  }))
}

fn describe_part(whole: Span, part: Span, history: History, edited: [u8]) -> Text {
  span = Span { start: whole.start + part.start, end: whole.start + part.end }
  now = "{address(span.start)}: {hex(span.within(edited))}"
  :original(before) = history else return now
  if span.differs(before, edited) {
    "{now} (was {hex(span.within(before))})"
  } else {
    "{now} (not edited)"
  }
}
