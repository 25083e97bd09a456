import ./mirrors { Conflicts }
import ./parse { parse_layout }

// Two values, their total, a copy of the total, and a check on all of that. The outer ones come
// first.
const nested = """
  check at 0+1 = sum of 0..5 with self=zero
  backup at 1+1 = mirror of total
  total at 2+1 = total of 3..5
  """

const sealed: List<u8> = [9, 3, 3, 1, 2]

fn repaired(edited: [u8], has_original: Bool = true) -> List<u8> {
  repair(parse_layout(nested), edited, if has_original { :original(sealed) } else { :unknown })
}

// Makes a pass for each table, and one more, with no way to give up sooner. Returns the block and
// the number of passes, if that settles it. It's here for settling.tests, which can't make a pass.
pub fn patiently_settled(layout: Layout, edited: [u8]) -> (List<u8>, Int)? {
  var empties = layout.empty_records(edited)
  for passes in 1..=layout.tables.size + 1 {
    block = recalculate(layout, edited, empties, :unknown).0
    if layout.empty_records(block) == empties { return (block, passes) }
    empties = layout.empty_records(block)
  }

  none
}

test "one edit reaches every field that depends on it, and a second run changes nothing" {
  has_original = each(true, false)
  expect repaired([9, 3, 3, 1, 7], has_original) == [24, 8, 8, 1, 7]
  expect repaired([24, 8, 8, 1, 7], has_original) == [24, 8, 8, 1, 7]
}

test "a check or a total that was itself edited is put back" {
  expect repaired([77, 3, 3, 1, 2], each(true, false)) == sealed
  expect repaired([9, 3, 77, 1, 2]) == sealed
}

test "a total that no longer fits stops the repair" {
  expect repaired([9, 3, 3, 1, 255]) fails Overflow { name: "total", total: 256, .. }
}

test "an original that breaks the layout stops the repair" {
  expect repair(parse_layout(nested), sealed, :original([8, 3, 3, 1, 2])) fails BrokenOriginal {
    fields: [0],
  }
}

test "a field is affected only by the bytes that it has or covers" {
  total = parse_layout(nested).fields[2]
  offset = each(0..5)
  var block = copy sealed
  block[offset] += 1
  expect is_affected(total, sealed, block) == (offset >= 2)
}

// A two-byte value and its sum, a copy of all three bytes, and an inverted copy of that copy.
const banks = """
  sum at 2+1 = sum of 0..2
  second at 3+3 = mirror of 0..3
  third at 6+3 = mirror of second with invert
  """

const sealed_banks: List<u8> = [1, 2, 3, 1, 2, 3, ~1, ~2, ~3]
const resealed_banks: List<u8> = [5, 2, 7, 5, 2, 7, ~5, ~2, ~7]

fn repaired_banks(edited: [u8], history: History = :original(sealed_banks)) -> List<u8> {
  repair(parse_layout(banks), edited, history)
}

test "copies follow their source, whether or not they were given the same edit" {
  expect repaired_banks([5, 2, 3, 1, 2, 3, ~1, ~2, ~3]) == resealed_banks
  expect repaired_banks([5, 2, 3, 5, 2, 3, ~1, ~2, ~3]) == resealed_banks
  expect repaired_banks([5, 2, 3, 5, 2, 3, ~5, ~2, ~3]) == resealed_banks
  expect repaired_banks([5, 2, 3, 1, 2, 3, ~5, ~2, ~7]) == resealed_banks
}

test "copies that were edited differently stop the repair, even in different bytes" {
  expect repaired_banks([5, 2, 3, 6, 2, 3, ~1, ~2, ~3]) fails Conflicts {
    reason: :both_edited,
    fields: [1],
  }

  expect repaired_banks([5, 2, 3, 1, 6, 3, ~1, ~2, ~3]) fails Conflicts {
    reason: :both_edited,
    fields: [1],
  }

  expect repaired_banks([5, 2, 3, 6, 2, 3, 6, ~2, ~3]) fails Conflicts {
    reason: :both_edited,
    fields: [1, 2],
  }
}

test "an edit of just a copy isn't undone" {
  expect repaired_banks([1, 2, 3, 5, 2, 3, ~1, ~2, ~3]) fails Conflicts {
    reason: :copy_edited,
    fields: [1],
  }

  expect repaired_banks([5, 2, 3, 1, 2, 3, ~6, ~2, ~3]) fails Conflicts {
    reason: :copy_edited,
    fields: [2],
  }
}

test "with no original, copies that differ are only overwritten if their sources are trusted" {
  edited: List<u8> = [5, 2, 3, 6, 2, 3, ~6, ~2, ~3]
  expect repaired_banks(edited, :unknown) fails Conflicts { reason: :unknown, fields: [1] }
  expect repaired_banks(edited, :sources_are_right) == resealed_banks
  expect repaired_banks([5, 2, 3, 5, 2, 3, ~5, ~2, ~3], :unknown) == resealed_banks
}

// Two records that each have a value, its inverted copy and a total, and then a backup of each.
const backed_up = """
  slot at 0+3 times 2 with blank=0xff
  slot[].copy at 1+1 = mirror of 0+1 with invert
  slot[].total at 2+1 = total of 0..2
  spare at 6+3 times 2
  spare[].copy at 0+3 = mirror of slot[]
  """

const full: List<u8> = [1, 0xfe, 0xff]
const erased: List<u8> = [0xff, 0xff, 0xff]

test "an erased record isn't written, can't overflow or conflict, and is backed up as it is" {
  original = full + full + full + full
  history = each(History.original(original), History.sources_are_right)
  expect repair(parse_layout(backed_up), full + erased + full + full, history)
    == full + erased + full + erased

  half_full = full + erased + full + erased
  expect repair(parse_layout(backed_up), half_full, :unknown) == half_full
}

test "a record that's added gets the fields whose inputs are still blank" {
  layout = parse_layout("t at 0+3 times 1 with blank=0\nt[].a at 2+1 = sum of 1+1 with init=7")
  expect repair(layout, [5, 0, 0], :original([0, 0, 0])) == [5, 0, 7]
}

test "a record that passes for empty halfway through its repair gets all of its fields" {
  layout = parse_layout("""
    t at 0+3 times 1 with blank=0
    t[].a at 1+1 = sum of 0+1
    t[].b at 2+1 = sum of 1+1 with init=7
    """)
  expect repair(layout, [0, 9, 0], :unknown) == [0, 0, 7]
}

test "a record that its repair leaves blank is empty from then on" {
  layout = parse_layout("t at 0+2 times 1 with blank=0\nt[].a at 1+1 = sum of 0+1")
  expect repair(layout, [0, 5], :original([5, 5])) == [0, 0]
  expect repair(layout, [0, 0], :original([5, 5])) == [0, 0]
}

// The total comes first in the order, and a blank count has a blank check.
const counted = """
  all at 0+1 = sum of t[used].count with init=1
  t at 1+2 times 2 with blank=0xff
  t[].count at 0+1
  t[].check at 1+1 = xor of 0+1
  """

test "[used] leaves out a record that the repair leaves blank" {
  original: List<u8> = [8, 3, 3, 4, 4]
  history = each(History.original(original), History.unknown, History.sources_are_right)
  edited: List<u8> = [8, 3, 3, 0xff, 4]
  expect repair(parse_layout(counted), edited, history) == [4, 3, 3, 0xff, 0xff]
  expect second_run_changes_nothing(parse_layout(counted), edited, history)
}

test "a total only overflows by the records that stay in use" {
  layout =
    parse_layout(counted.replace("sum of t[used].count with init=1", "total of t[used].count"))
  expect repair(layout, [7, 3, 3, 0xff, 4], :unknown) == [3, 3, 3, 0xff, 0xff]
  expect repair(layout, [7, 3, 3, 0xfe, 4], :unknown) fails Overflow { total: 257, .. }
}

test "a record is counted though the edit didn't touch its count" {
  layout = parse_layout(
    "all at 0+1 = total of t[used].count\nt at 1+2 times 1 with blank=7\nt[].count at 0+1"
  )
  expect repair(layout, [0, 7, 1], :original([0, 7, 7])) == [7, 7, 1]
  expect repair(layout, [7, 7, 7], :original([7, 7, 1])) == [0, 7, 7]
}

test "a record that's emptied can empty another table's, or keep it in use" {
  init = each(9, 2)
  layout = parse_layout("""
    last at 0+1 = sum of b[used].data
    middle at 1+1 = sum of a[used].data
    a at 2+2 times 1 with blank=7
    a[].data at 0+1
    a[].check at 1+1 = sum of 0+1
    b at 4+2 times 1 with blank=9
    b[].data at 0+1
    b[].check at 1+1 = sum of middle with init={init}
    """)
  expect repair(layout, [1, 1, 7, 1, 9, 1], :unknown)
    == if init == 9 { [0, 0, 7, 7, 9, 9] } else { [9, 0, 7, 7, 9, 2] }
}
