// How fields are shown: in their order, or with the bytes that are wrong.
import ./difference
import ./field { Field, Overflow }
import ./layout { Layout }
import ./span { Span, address }

// A field of up to this many bytes is shown whole, and a longer one only where it differs.
pub const max_whole_size = 8
const max_runs_shown = 8
const max_bytes_shown = 32

pub fn order(layout: Layout) -> Text {
  var output = ""
  for index in layout.order { output.add(heading(layout.fields[index])) }
  output
}

pub fn overflow(found: Overflow) -> Text {
  "the total {found.total} doesn't fit in {found.size.with_noun("byte", "bytes")}"
}

// Lists the fields that don't hold in this block, and what their inputs give.
pub fn broken(layout: Layout, indexes: [Size], block: [u8]) -> Text {
  empties = layout.empty_records(block)
  var output = ""
  for index in indexes {
    field = layout.fields[index]
    output.add(heading(field))
    expected = field.calculate(block, empties) catch e {
      output.add("  {overflow(e)}\n")
      continue
    }

    actual = field.place.within(block)
    output.add(differences(actual, expected, part => {
      at = address(field.place.start + part.start)
      "  {at}: has {hex(part.within(actual))}, but its inputs give {hex(part.within(expected))}\n"
    }))
  }

  output
}

pub fn heading(field: Field) -> Text { "{field.name} at {field.place} = {field.formula}\n" }

// Joins a description of each part in which two versions of a field differ.
pub fn differences(first: [u8], second: [u8], describe: fn(Span) -> Text) -> Text {
  if first.size <= max_whole_size { return describe(Span { start: 0, end: first.size }) }

  var output = "", at: Size = 0
  for _ in 0..max_runs_shown {
    run = difference.next_run(first, second, at) else return output
    output.add(describe(run))
    at = run.end
  }

  var rest = 0
  for offset in at..first.size { rest += Int(first[offset] != second[offset]) }
  if rest > 0 {
    output.add("  and {rest.with_noun("more byte", "more bytes")}\n")
  }

  output
}

pub fn hex(bytes: [u8]) -> Text {
  shown = bytes.first_items(max_bytes_shown).map(byte => Int(byte).hex(2)).join(" ")
  if bytes.size > max_bytes_shown { "{shown} ... ({bytes.size} bytes)" } else { shown }
}

test "a long field is shown by its first differences, and the rest are counted" {
  striped = List.filled_by(21, offset => u8(offset % 2))
  expect differences(List.filled(21, u8(0)), striped, part => "{part.start} ")
    == "1 3 5 7 9 11 13 15   and 2 more bytes\n"
  expect hex(List.filled(33, u8(0xab))) == "{"ab ".repeat(32)}... (33 bytes)"
}
