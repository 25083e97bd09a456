// Why combining a stream by lanes gives the exclusive or of its numbers.
part of sums

// A byte of the stream, moved to its place in its number.
spec fn placed(byte: u8, items: Items, position: Int) -> u64 {
  column = position % column_count
  if column < 0 { 0 } else { u64(byte) <<% items.shift(column) }
}

proof fn placing_keeps_xor(first: u8, second: u8, items: Items, position: Int) {
  claim placed(first ^ second, items, position)
    == placed(first, items, position) ^ placed(second, items, position)

  column = position % column_count
  if column >= 0 { shifting_keeps_xor(first, second, items.shift(column)) }
}

proof fn shifting_keeps_xor(first: u8, second: u8, shift: Int) {
  require 0 <= shift < 64
  claim u64(first ^ second) <<% shift == (u64(first) <<% shift) ^ (u64(second) <<% shift)
}

// The exclusive or of all the bytes in their places, if the first is at `position`.
spec fn xor_of_bytes(bytes: [u8], items: Items, position: Int) -> u64 {
  last = bytes.last() else return 0
  xor_of_bytes(bytes[..bytes.size - 1], items, position)
    ^ placed(last, items, position + bytes.size - 1)
}

proof fn xor_of_join(first: [u8], second: [u8], items: Items) {
  decreases second.size
  claim xor_of_bytes(first + second, items, 0)
    == xor_of_bytes(first, items, 0) ^ xor_of_bytes(second, items, first.size)

  if second.size > 0 {
    xor_of_join(first, second[..second.size - 1], items)
    regroup(
      xor_of_bytes(first, items, 0),
      xor_of_bytes(second[..second.size - 1], items, first.size),
      placed(second[second.size - 1], items, first.size + second.size - 1),
    )
  }
}

// The exclusive or of one lane, among the first `count` bytes.
spec fn lane_xor(bytes: [u8], lane: Int, count: Int) -> u8 {
  decreases max(count, 0)

  if count <= 0 { return 0 }
  last = bytes.get(count - 1) else 0
  lane_xor(bytes, lane, count - 1) ^ if (count - 1) % row_size == lane { last } else { 0 }
}

proof fn xor_row(bytes: [u8], at: Int, count: Int) {
  require at >= 0 and at % row_size == 0 and 0 <= count <= row_size and at + count <= bytes.size
  decreases count
  claim every lane in 0..row_size {
    lane_xor(bytes, lane, at + count)
      == lane_xor(bytes, lane, at) ^ if lane < count { bytes[at + lane] } else { 0 }
  }

  if count > 0 { xor_row(bytes, at, count - 1) }
}

// The exclusive or of the first `lane_count` lanes in their places.
spec fn xor_of_lanes(bytes: [u8], items: Items, position: Int, lane_count: Int, count: Int) -> u64 {
  decreases max(lane_count, 0)

  if lane_count <= 0 { return 0 }
  lane = lane_count - 1
  xor_of_lanes(bytes, items, position, lane, count)
    ^ placed(lane_xor(bytes, lane, count), items, position + lane)
}

proof fn regroup(first: u64, second: u64, third: u64) {
  claim (first ^ second) ^ third == (first ^ third) ^ second
  claim (first ^ second) ^ third == first ^ (second ^ third)
}

proof fn xor_one_more_byte(bytes: [u8], items: Items, position: Int, lane_count: Int, count: Int) {
  require 0 <= count < bytes.size and 0 <= lane_count <= row_size and position >= 0
  decreases lane_count
  claim xor_of_lanes(bytes, items, position, lane_count, count + 1)
    == xor_of_lanes(bytes, items, position, lane_count, count)
      ^ if count % row_size < lane_count {
        placed(bytes[count], items, position + count)
      } else {
        0
      }

  if lane_count > 0 {
    lane = lane_count - 1
    xor_one_more_byte(bytes, items, position, lane, count)
    regroup(
      xor_of_lanes(bytes, items, position, lane, count),
      placed(lane_xor(bytes, lane, count), items, position + lane),
      placed(bytes[count], items, position + count),
    )
    if count % row_size != lane {
      prove lane_xor(bytes, lane, count + 1) == lane_xor(bytes, lane, count)
    } else {
      placing_keeps_xor(lane_xor(bytes, lane, count), bytes[count], items, position + lane)
      prove placed(bytes[count], items, position + lane)
        == placed(bytes[count], items, position + count)
    }
  }
}

proof fn lanes_make_xor(bytes: [u8], items: Items, position: Int, count: Int) {
  require 0 <= count <= bytes.size and position >= 0
  decreases count
  claim xor_of_lanes(bytes, items, position, row_size, count)
    == xor_of_bytes(bytes[..count], items, position)

  if count > 0 {
    lanes_make_xor(bytes, items, position, count - 1)
    xor_one_more_byte(bytes, items, position, row_size, count - 1)
  }
}

// An item's bytes have no bits in common once they're in place, so their exclusive or is their sum.
proof fn xor_item(bytes: [u8], items: Items, start: Int, count: Int) {
  require start >= 0 and start % items.size == 0 and start + items.size <= bytes.size
  require 0 <= count <= items.size
  decreases count

  spec number = xor_of_bytes(bytes[start..start + count], items, start)
  claim number == weighted_bytes(bytes, items, :all_bits, start, count)
  claim if items.endian is :big {
    number % pow256(items.size - count) == 0
  } else {
    number < pow256(count)
  }

  if count > 0 {
    xor_item(bytes, items, start, count - 1)
    column = (start + count - 1) % column_count
    byte = bytes[start + count - 1]
    before = xor_of_bytes(bytes[start..start + count - 1], items, start)
    place = if items.endian is :big { items.size - count } else { count - 1 }
    prove 1 << (8 * place) == pow256(place)
    prove weight(items, :all_bits, column) == pow256(place)
    prove number == before ^ (u64(byte) <<% (8 * place))
    xor_into_gap(before, byte, place)
  }
}

proof fn xor_into_gap(word: u64, byte: u8, place: Int) {
  require 0 <= place < 8 and (word < pow256(place) or word % pow256(place + 1) == 0)

  spec moved = u64(byte) <<% (8 * place)
  spec joined = word ^ moved
  claim joined == word + byte * pow256(place)
  claim if word < pow256(place) { joined < pow256(place + 1) }
  claim if word % pow256(place + 1) == 0 { joined % pow256(place) == 0 }

  prove moved == byte * pow256(place) by { cases place }
  xor_is_sum(word, moved)
}

proof fn xor_is_sum(first: u64, second: u64) {
  require first & second == 0
  claim first ^ second == first + second by bits
}

proof fn bytes_make_xor(bytes: [u8], items: Items) {
  decreases bytes.size
  claim if bytes.size % items.size == 0 { xor_of(bytes, items) == xor_of_bytes(bytes, items, 0) }

  if bytes.size % items.size == 0 and bytes.size > 0 {
    start = bytes.size - items.size
    bytes_make_xor(bytes[..start], items)
    xor_of_join(bytes[..start], bytes[start..], items)
    xor_item(bytes, items, start, items.size)
    weigh_item(bytes, items, start, items.size)
  }
}
