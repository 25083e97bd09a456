import random
import ./input { Input }
import ./span { Span }

// Decodes each number, in the slow and obvious way.
fn plain_numbers(bytes: [u8], items: Items) -> List<u64> {
  var numbers = List<u64>()
  for item in bytes.chunks(items.size) {
    var number = u64(0)
    for byte in if items.endian is :big { copy item } else { item.reversed() } {
      number = number * 256 + u64(byte)
    }

    numbers.push(number)
  }

  numbers
}

// Compares all three results with plain loops, on a stream that's in two pieces.
fn expect_plain_results(block: [u8], cut: Size, items: Items) {
  var limit = i128(1)
  for _ in 0..items.size { limit *= 256 }

  var unsigned = i128(0), signed = i128(0), combined = u64(0)
  for number in plain_numbers(block, items) {
    unsigned += number
    signed += if number < limit / 2 { i128(number) } else { i128(number) - limit }
    combined ^= number
  }

  inputs = [
    Input { range: Span { start: 0, end: cut } },
    Input { range: Span { start: cut, end: block.size } },
  ]
  expect unsigned_total(Covered(block, inputs), items) == unsigned
  expect signed_total(Covered(block, inputs), items) == signed
  expect exclusive_or(Covered(block, inputs), items) == combined
}

test "the vector loops agree with plain ones" (seed: u32, count: u8, items: Items) {
  var rng = random.new(seed)
  block = List.filled_by((Int(count) + 2) * items.size, _ => u8(rng.below(256)))
  expect_plain_results(block, 1 + rng.below(block.size - 1), items)
}

test "the largest bytes don't overflow a batch" {
  items = Items { size: each(1, 2, 4, 8), endian: each(Endian.all) }
  expect_plain_results(List.filled(20_000, u8(0xff)), each(1, 8191, 8192, 8193), items)
}

fn internet_checksum_of(block: [u8]) -> u16 {
  internet_checksum(Covered(block, [Input { range: Span { start: 0, end: block.size } }]))
}

test internet_checksum_of {
  [0x00, 0x01, 0xf2, 0x03, 0xf4, 0xf5, 0xf6, 0xf7] => 0x220d  // From RFC 1071.
  [0x01, 0x02, 0x03]                               => 0xfbfd
  [0xff, 0xff, 0xff, 0xff, 0x00, 0x01]             => 0xfffe  // The carry carries again.
  [0x00, 0x00]                                     => 0xffff
}
