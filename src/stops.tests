import random
import ./parse { parse_layout }
import ./repair

// Returns the refusal to repair a block of zeros, which is sealed, after this edit.
fn refused(layout_text: Str, edited: [u8]) -> Text {
  layout = parse_layout(layout_text)
  original = List.filled(edited.size, u8(0))
  _ = repair.repair(layout, edited, :original(original)) catch Conflicts(found) {
    return conflicts(layout, found, :original(original), edited)
  }

  panic("the edit has a conflict")
}

// Reads a refusal back, and returns each byte that it shows, by its address.
fn bytes_shown(text: Str) -> Map<Int, u8> {
  var shown = Map<Int, u8>()
  for line in text.lines() {
    ["source" | "copy", start, ..] = line.words().list() else continue
    first = start.trim_chars(":").trim_prefix("0x").parse_digits(16) else panic("it's an address")
    for offset, word in line.words().list()[2..] {
      shown[Int(first) + offset] = u8(word.parse_digits(16) else break)
    }
  }

  shown
}

// A block of zeros has this record empty, though its copies then disagree.
const long_record = "t at 0+20 times 1 with blank=0\nt[].copy at 10+10 = mirror of 0+10 with invert"

test "a conflict in a long mirror shows just the bytes that disagree" {
  layout = parse_layout("backup at 16+16 = mirror of 0+16 with invert")
  original = concat([List.filled(16, u8(0)), List.filled(16, u8(0xff))])
  var edited = copy original
  (edited[1], edited[17], edited[20]) = (1, 2, 3)
  expect show_mirrors(layout, [0], :original(original), edited) == """
    backup at 0x10..0x20 = mirror of 0+16
      source 0x01: 01 (was 00)
      copy   0x11: 02 (was ff)
      source 0x04: 00 (not edited)
      copy   0x14: 03 (was ff)

    """
}

test "a clash is shown even after many edits of the source alone" {
  var edited = List.filled(128, u8(0))
  for at in each(List.filled_by(8, run => 2 * run), List.filled_by(40, at => at)) { edited[at] = 1 }
  (edited[40], edited[64 + 40]) = (5, 6)
  expect refused("backup at 64+64 = mirror of 0+64", edited)
    .contains("  source 0x28: 05 (was 00)\n  copy   0x68: 06 (was 00)\n")
}

test "however many edits one copy has, they don't hide the other's, or a clash" (seed: u32) {
  var rng = random.new(seed), edited = List.filled(400, u8(0))
  for _ in 0..rng.below(40) {
    start = 200 * rng.below(2) + rng.below(150)
    edited[start..start + 1 + rng.below(if rng.below(8) == 0 { 50 } else { 2 })].fill(1)
  }

  edited[200 + rng.below(200)] = 2
  shown = bytes_shown(refused("backup at 200+200 = mirror of 0+200", edited))
  expect shown.all((at, byte) => edited[at] == byte)

  disagreeing = List.filled_by(200, at => at).filter(at => edited[at] != edited[200 + at])
  for _, alike in disagreeing.group_by(at => (edited[at] != 0, edited[200 + at] != 0)) {
    expect alike.any(at => shown.has(at) and shown.has(200 + at))
  }
}

test "a conflict also shows another edited copy that its advice would overwrite" {
  expect refused("x at 1+1 = mirror of 0+1\ny at 3+1 = mirror of 2+1", [1, 2, 0, 7]).contains(
    "y at 0x03..0x04 = mirror of 2+1\n  source 0x02: 00 (not edited)\n  copy   0x03: 07 (was 00)\n"
  )
}

test "a conflict in a record that was empty shows the bytes that neither edit reached" {
  var edited = List.filled(20, u8(0))
  edited[..4].fill(0xff)
  edited[14..19].fill(0xff)
  expect refused(long_record, edited).contains(
    "mirror of 0x00..0x0a\n  source 0x09: 00 (not edited)\n  copy   0x13: 00 (not edited)\n"
  )
}

test "an edit of a copy that would be undone is shown, even if it agrees with its blank source" {
  edited = List.filled(10, u8(0)) + List.filled(10, u8(0xff))
  expect refused("{long_record}\nt[].sum at 0+1 = sum of 1..10 with init=1", edited)
    .contains("  copy   0x0a: {"ff ".repeat(10)}(was 00")
}
