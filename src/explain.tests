import ./parse { parse_layout }
import ./repair

const nested = "outer at 0+1 = sum of 0..12 with self=zero\ninner at 4+1 = xor of 1..4"

// Explains the repair of a block of zeros, which is sealed, after these bytes are set.
fn explained(edits: [(Int, u8)], has_original: Bool = true) -> Text {
  layout = parse_layout(nested)
  original = List.filled(12, u8(0))
  var edited = copy original
  for (offset, byte) in edits { edited[offset] = byte }
  repaired = repair.repair(layout, edited, :original(original))
  changes(layout, if has_original { :original(original) } else { :unknown }, edited, repaired).text
}

expect explained([]) == ""

test "each change names the edits and the other changes that caused it" {
  expect explained([(2, 1), (3, 2), (5, 1)]) == """
    inner at 0x04..0x05 = xor of 1..4
      0x04: 00 -> 03
      because 0x02..0x04 was edited
    outer at 0x00..0x01 = sum of 0..12
      0x00: 00 -> 07
      because 0x02..0x04 was edited, inner was recalculated, 0x05 was edited

    """
}

test "a field that was corrected by hand is a cause, and not a change" {
  expect explained([(3, 2), (4, 2)]) == """
    outer at 0x00..0x01 = sum of 0..12
      0x00: 00 -> 04
      because 0x03 was edited, inner was edited

    """
}

test "a field isn't blamed for being recalculated in bytes that aren't covered" {
  layout = parse_layout("""
    inner at 1+1 = sum of 0+1
    backup at 2+2 = mirror of 0+2
    parity at 4+1 = xor of 2+1
    """)
  expect changes(layout, :original([0, 0, 0, 0, 0]), [5, 0, 5, 0, 0], [5, 5, 5, 5, 5]).text
    .ends_with("parity at 0x04..0x05 = xor of 2+1\n  0x04: 00 -> 05\n  because backup was edited\n")
}

test "only the first few causes are listed" {
  expect explained([(5, 1), (7, 1), (9, 1), (11, 1)])
    .ends_with("because 0x05 was edited, 0x07 was edited, 0x09 was edited, and more\n")
}

test "a change with no other cause says so" {
  expect explained([(0, 9)]).ends_with("0x00: 09 -> 00\n  because it was edited itself\n")
  expect explained([(5, 9)], has_original: false).ends_with("because it didn't match its inputs\n")
}

// Returns the reason that's given for the total. Each record has a name, a count and its copy.
fn reason_for_total(original: Str, edited: Str) -> Text {
  layout = parse_layout("""
    all at 0+1 = sum of t[used].count
    t at 1+3 times 2 with blank=0x2e
    t[].count at 1+1
    t[].copy at 2+1 = mirror of 1+1
    """)
  has_original = not original.is_empty()
  history: History = if has_original { :original(original.bytes) } else { :sources_are_right }
  repaired = repair.repair(layout, edited, history)
  changes(layout, history, edited, repaired).text.lines()[2].trim()
}

test "a record whose count changed is explained by just that" {
  expect reason_for_total("ca11b22", "ca11...") == "because 0x05 was edited"
  expect reason_for_total("1a11...", "1a11b2.") == "because 0x05 was edited"
}

test "a record whose count stayed blank is explained by what filled or emptied it" {
  expect reason_for_total("1a11...", "1a11b..") == "because 0x04 was edited"
  expect reason_for_total("_a11b..", "_a11...") == "because 0x04 was edited"
  expect reason_for_total("1...a11", "1b..a21") == "because 0x05 was edited, 0x01 was edited"
  expect reason_for_total("", "_a11..x") == "because t[1].copy was recalculated"
}

test "an edit of a record that stays in use is no cause, if its count is the same" {
  expect reason_for_total("ca11b22", "cx11b32") == "because 0x05 was edited"
}
