import ./parse { parse_layout }

// Two values, their total, a copy of the total, and a check on all of that. The outer ones come
// first.
const nested = """
  check at 0+1 = sum of 0..5 with self=zero
  backup at 1+1 = mirror of total
  total at 2+1 = total of 3..5
  """

const sealed: List<u8> = [9, 3, 3, 1, 2]

fn repaired(edited: [u8], has_original: Bool = true) -> List<u8> {
  repair(parse_layout(nested), edited, if has_original { sealed[..] } else { none })
}

test "one edit reaches every field that depends on it, and a second run changes nothing" {
  has_original = each(true, false)
  expect repaired([9, 3, 3, 1, 7], has_original) == [24, 8, 8, 1, 7]
  expect repaired([24, 8, 8, 1, 7], has_original) == [24, 8, 8, 1, 7]
}

test "a check or a total that was itself edited is put back" {
  expect repaired([77, 3, 3, 1, 2], each(true, false)) == sealed
  expect repaired([9, 3, 77, 1, 2]) == sealed
}

test "a total that no longer fits stops the repair" {
  expect repaired([9, 3, 3, 1, 255]) fails Overflow { name: "total", total: 256, .. }
}

test "an original that breaks the layout stops the repair" {
  expect repair(parse_layout(nested), sealed, [8, 3, 3, 1, 2]) fails BrokenOriginal { fields: [0] }
}

test "a field is affected only by the bytes that it has or covers" {
  total = parse_layout(nested).fields[2]
  offset = each(0..5)
  var block = copy sealed
  block[offset] += 1
  expect is_affected(total, sealed, block) == (offset >= 2)
}
