import ./mirrors { Conflicts }
import ./parse { parse_layout }

// Two values, their total, a copy of the total, and a check on all of that. The outer ones come
// first.
const nested = """
  check at 0+1 = sum of 0..5 with self=zero
  backup at 1+1 = mirror of total
  total at 2+1 = total of 3..5
  """

const sealed: List<u8> = [9, 3, 3, 1, 2]

fn repaired(edited: [u8], has_original: Bool = true) -> List<u8> {
  repair(parse_layout(nested), edited, if has_original { :original(sealed) } else { :unknown })
}

test "one edit reaches every field that depends on it, and a second run changes nothing" {
  has_original = each(true, false)
  expect repaired([9, 3, 3, 1, 7], has_original) == [24, 8, 8, 1, 7]
  expect repaired([24, 8, 8, 1, 7], has_original) == [24, 8, 8, 1, 7]
}

test "a check or a total that was itself edited is put back" {
  expect repaired([77, 3, 3, 1, 2], each(true, false)) == sealed
  expect repaired([9, 3, 77, 1, 2]) == sealed
}

test "a total that no longer fits stops the repair" {
  expect repaired([9, 3, 3, 1, 255]) fails Overflow { name: "total", total: 256, .. }
}

test "an original that breaks the layout stops the repair" {
  expect repair(parse_layout(nested), sealed, :original([8, 3, 3, 1, 2])) fails BrokenOriginal {
    fields: [0],
  }
}

test "a field is affected only by the bytes that it has or covers" {
  total = parse_layout(nested).fields[2]
  offset = each(0..5)
  var block = copy sealed
  block[offset] += 1
  expect is_affected(total, sealed, block) == (offset >= 2)
}

// A two-byte value and its sum, a copy of all three bytes, and an inverted copy of that copy.
const banks = """
  sum at 2+1 = sum of 0..2
  second at 3+3 = mirror of 0..3
  third at 6+3 = mirror of second with invert
  """

const sealed_banks: List<u8> = [1, 2, 3, 1, 2, 3, ~1, ~2, ~3]
const resealed_banks: List<u8> = [5, 2, 7, 5, 2, 7, ~5, ~2, ~7]

fn repaired_banks(edited: [u8], history: History = :original(sealed_banks)) -> List<u8> {
  repair(parse_layout(banks), edited, history)
}

test "copies follow their source, whether or not they were given the same edit" {
  expect repaired_banks([5, 2, 3, 1, 2, 3, ~1, ~2, ~3]) == resealed_banks
  expect repaired_banks([5, 2, 3, 5, 2, 3, ~1, ~2, ~3]) == resealed_banks
  expect repaired_banks([5, 2, 3, 5, 2, 3, ~5, ~2, ~3]) == resealed_banks
  expect repaired_banks([5, 2, 3, 1, 2, 3, ~5, ~2, ~7]) == resealed_banks
}

test "copies that were edited differently stop the repair, even in different bytes" {
  expect repaired_banks([5, 2, 3, 6, 2, 3, ~1, ~2, ~3]) fails Conflicts {
    reason: :both_edited,
    fields: [1],
  }

  expect repaired_banks([5, 2, 3, 1, 6, 3, ~1, ~2, ~3]) fails Conflicts {
    reason: :both_edited,
    fields: [1],
  }

  expect repaired_banks([5, 2, 3, 6, 2, 3, 6, ~2, ~3]) fails Conflicts {
    reason: :both_edited,
    fields: [1, 2],
  }
}

test "an edit of just a copy isn't undone" {
  expect repaired_banks([1, 2, 3, 5, 2, 3, ~1, ~2, ~3]) fails Conflicts {
    reason: :copy_edited,
    fields: [1],
  }

  expect repaired_banks([5, 2, 3, 1, 2, 3, ~6, ~2, ~3]) fails Conflicts {
    reason: :copy_edited,
    fields: [2],
  }
}

test "with no original, copies that differ are only overwritten if their sources are trusted" {
  edited: List<u8> = [5, 2, 3, 6, 2, 3, ~6, ~2, ~3]
  expect repaired_banks(edited, :unknown) fails Conflicts { reason: :unknown, fields: [1] }
  expect repaired_banks(edited, :sources_are_right) == resealed_banks
  expect repaired_banks([5, 2, 3, 5, 2, 3, ~5, ~2, ~3], :unknown) == resealed_banks
}

// Two records that each have a value, its inverted copy and a total, and then a backup of each.
const slots = """
  slot at 0+3 times 2 with blank=0xff
  slot[].copy at 1+1 = mirror of 0+1 with invert
  slot[].total at 2+1 = total of 0..2
  spare at 6+3 times 2
  spare[].copy at 0+3 = mirror of slot[]
  """

const full: List<u8> = [1, 0xfe, 0xff]
const erased: List<u8> = [0xff, 0xff, 0xff]

test "an erased record isn't written, can't overflow or conflict, and is backed up as it is" {
  original = full + full + full + full
  history = each(History.original(original), History.sources_are_right)
  expect repair(parse_layout(slots), full + erased + full + full, history)
    == full + erased + full + erased

  sealed_slots = full + erased + full + erased
  expect repair(parse_layout(slots), sealed_slots, :unknown) == sealed_slots
}

test "a record that's added gets the fields whose inputs are still blank" {
  layout = parse_layout("t at 0+3 times 1 with blank=0\nt[].a at 2+1 = sum of 1+1 with init=7")
  expect repair(layout, [5, 0, 0], :original([0, 0, 0])) == [5, 0, 7]
}

test "a record that passes for empty halfway through its repair gets all of its fields" {
  layout = parse_layout("""
    t at 0+3 times 1 with blank=0
    t[].a at 1+1 = sum of 0+1
    t[].b at 2+1 = sum of 1+1 with init=7
    """)
  expect repair(layout, [0, 9, 0], :unknown) == [0, 0, 7]
}

test "a record that its repair leaves blank is empty from then on" {
  layout = parse_layout("t at 0+2 times 1 with blank=0\nt[].a at 1+1 = sum of 0+1")
  expect repair(layout, [0, 5], :original([5, 5])) == [0, 0]
  expect repair(layout, [0, 0], :original([5, 5])) == [0, 0]
}
