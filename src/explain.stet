// Explains a repair: each change that it made and why, or the conflicts that stopped it.
//
// The changes are found by comparing the blocks, so the report can't differ from what's saved.
import ./difference
import ./field { Field }
import ./layout { Layout, first_field_from }
import ./mirrors { Conflicts, Reason }
import ./report { differences, heading, hex }
import ./span { Span, address }

const max_causes_shown = 3

pub data Explanation { text: Text, changed_count: Size }

// One repair's blocks. `is_rewritten` has an item for each of the fields.
type Comparison {
  fields: [Field],
  is_rewritten: List<Bool>,
  earliest: [u8],  // The original, or else the edited block.
  repaired: [u8],
}

// Lists the changed fields in the order that they were calculated.
pub fn changes(layout: Layout, original: [u8]?, edited: [u8], repaired: [u8]) -> Explanation {
  comparison = Comparison {
    fields: layout.fields,
    is_rewritten: layout.fields.map(field => field.place.differs(edited, repaired)),
    earliest: original else edited,
    repaired,
  }

  own_fault = if original is none { "it didn't match its inputs" } else { "it was edited itself" }
  var text = ""
  for index in layout.order {
    if not comparison.is_rewritten[index] { continue }
    field = layout.fields[index]
    (before, after) = (field.place.within(edited), field.place.within(repaired))
    text.add(heading(field))
    text.add(differences(before, after, part => {
      at = address(field.place.start + part.start)
      "  {at}: {hex(part.within(before))} -> {hex(part.within(after))}\n"
    }))

    causes = comparison.causes(index)
    text.add("  because {if causes.is_empty() { own_fault } else { causes.join(", ") }}\n")
  }

  Explanation { text, changed_count: comparison.is_rewritten.count(is_rewritten => is_rewritten) }
}

// Describes the first few changes among the bytes that a field covers.
fn Comparison.causes(self, index: Size) -> List<Text> {
  var causes = List<Text>()
  for input in @fields[index].inputs {
    var at = input.start
    while at < input.end {
      start =
        difference.first_difference(@earliest[..input.end], @repaired[..input.end], at) else break
      (end, cause) = @change_at(start, input.end)
      at = end
      if @fields[index].place.has(start) or causes.has(cause) { continue }
      if causes.size == max_causes_shown { return causes + ["and more"] }
      causes.push(cause)
    }
  }

  causes
}

// Describes the change that begins at `start`, and returns where it ends. That's a whole field, or
// a run of other bytes up to `limit`.
fn Comparison.change_at(self, start: Size, limit: Size) -> (Size, Text) {
  index = first_field_from(@fields, start)
  var end = limit
  if @fields.get(index) is some(field) {
    if field.place.has(start) {
      verb = if @is_rewritten[index] { "recalculated" } else { "edited" }
      return (field.place.end, "{field.name} was {verb}")
    }

    end = min(end, field.place.start)
  }

  run = difference.next_run(@earliest[..end], @repaired[..end], start) else {
    panic("the blocks differ at the start of a change")
  }

  (run.end, "{if run.size() == 1 { address(start) } else { "{run}" }} was edited")
}

// Says why the mirrors stopped a repair, shows them, and says what to do next.
pub fn refusal(layout: Layout, found: Conflicts, original: [u8]?, edited: [u8]) -> Text {
  "{problem(found.reason)}:\n{conflicts(layout, found, original, edited)}{advice(found.reason)}"
}

table problem(reason: Reason) -> Str {
  :both_edited => "both copies of a mirror were edited differently"
  :copy_edited => "a mirror's copy was edited, but its source wasn't"
  :unknown     => "a mirror's copies differ, and either may be the one that was edited"
}

table advice(reason: Reason) -> Str {
  :both_edited => "Make them agree, or keep the sources with --trust-sources in place of --original."
  :copy_edited => "A repair would undo that. Make the same edit in the source, or put the copy back."
  :unknown     => "Give the unedited block as --original, or overwrite the copies with --trust-sources."
}

// Shows both copies of each mirror where they disagree, and what they were before.
fn conflicts(layout: Layout, found: Conflicts, original: [u8]?, edited: [u8]) -> Text {
  var text = ""
  for index in found.fields {
    mirror = layout.fields[index]
    expected = mirror.calculate(edited) catch _ { panic("only a total can overflow") }
    text.add(heading(mirror))
    text.add(differences(mirror.place.within(edited), expected, part => {
      source = describe_part(mirror.source(), part, original, edited)
      "  source {source}\n  copy   {describe_part(mirror.place, part, original, edited)}\n"
    }))
  }

  text
}

fn describe_part(whole: Span, part: Span, original: [u8]?, edited: [u8]) -> Text {
  span = Span { start: whole.start + part.start, end: whole.start + part.end }
  now = "{address(span.start)}: {hex(span.within(edited))}"
  before = original else return now
  if span.differs(before, edited) {
    "{now} (was {hex(span.within(before))})"
  } else {
    "{now} (not edited)"
  }
}
