// How fields are shown: in their order, or with the bytes that are wrong.
import ./excerpt { Excerpt, hex }
import ./field { Field, Overflow }
import ./layout { Layout }
import ./span { address }

pub fn order(layout: Layout) -> Text {
  var output = ""
  for index in layout.order { output.add(heading(layout.fields[index])) }
  output
}

pub fn overflow(found: Overflow) -> Text {
  "the total {found.total} doesn't fit in {found.size.with_noun("byte", "bytes")}"
}

// Lists the fields that don't hold in this block, and what their inputs give.
pub fn broken(layout: Layout, indexes: [Size], block: [u8]) -> Text {
  empties = layout.empty_records(block)
  var output = ""
  for index in indexes {
    field = layout.fields[index]
    output.add(heading(field))
    expected = field.calculate(block, empties) catch e {
      output.add("  {overflow(e)}\n")
      continue
    }

    actual = field.place.within(block)
    output.add(Excerpt.of_differences(actual, expected).show(part => {
      at = address(field.place.start + part.start)
      "  {at}: has {hex(part.within(actual))}, but its inputs give {hex(part.within(expected))}\n"
    }))
  }

  output
}

pub fn heading(field: Field) -> Text { "{field.name} at {field.place} = {field.formula}\n" }
