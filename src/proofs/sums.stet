// Why adding up a stream by lanes and columns gives the total of its numbers.
part of sums

// The sum of the bytes in one column, if the first is at `position`.
spec fn column_sum(bytes: [u8], mask: u8, column: Int, position: Int) -> Int {
  last = bytes.last() else return 0
  column_sum(bytes[..bytes.size - 1], mask, column, position)
    + if (position + bytes.size - 1) % column_count == column { Int(last & mask) } else { 0 }
}

proof fn column_sum_of_join(first: [u8], second: [u8], mask: u8, position: Int) {
  decreases second.size
  claim every column in 0..column_count {
    column_sum(first + second, mask, column, position)
      == column_sum(first, mask, column, position)
        + column_sum(second, mask, column, position + first.size)
  }

  if second.size > 0 {
    column_sum_of_join(first, second[..second.size - 1], mask, position)
  }
}

// The sum of one lane, among the first `count` bytes.
spec fn lane_sum(bytes: [u8], mask: u8, lane: Int, count: Int) -> Int {
  decreases max(count, 0)

  if count <= 0 { return 0 }
  last = bytes.get(count - 1) else 0
  lane_sum(bytes, mask, lane, count - 1)
    + if (count - 1) % row_size == lane { Int(last & mask) } else { 0 }
}

proof fn add_row(bytes: [u8], mask: u8, at: Int, count: Int) {
  require at >= 0 and at % row_size == 0 and 0 <= count <= row_size and at + count <= bytes.size
  decreases count
  claim every lane in 0..row_size {
    lane_sum(bytes, mask, lane, at + count)
      == lane_sum(bytes, mask, lane, at)
        + if lane < count { Int(bytes[at + lane] & mask) } else { 0 }
  }

  if count > 0 { add_row(bytes, mask, at, count - 1) }
}

// The sum of those of the first `lane_count` lanes that are in one column.
spec fn sum_of_lanes(
  bytes: [u8],
  mask: u8,
  column: Int,
  position: Int,
  lane_count: Int,
  count: Int,
) -> Int {
  decreases max(lane_count, 0)

  if lane_count <= 0 { return 0 }
  lane = lane_count - 1
  sum_of_lanes(bytes, mask, column, position, lane, count)
    + if (position + lane) % column_count == column {
      lane_sum(bytes, mask, lane, count)
    } else {
      0
    }
}

proof fn one_more_byte(
  bytes: [u8],
  mask: u8,
  column: Int,
  position: Int,
  lane_count: Int,
  count: Int,
) {
  require 0 <= count < bytes.size and 0 <= lane_count <= row_size and position >= 0
  decreases lane_count
  claim sum_of_lanes(bytes, mask, column, position, lane_count, count + 1)
    == sum_of_lanes(bytes, mask, column, position, lane_count, count)
      + if count % row_size < lane_count and (position + count) % column_count == column {
        Int(bytes[count] & mask)
      } else {
        0
      }

  if lane_count > 0 {
    one_more_byte(bytes, mask, column, position, lane_count - 1, count)
  }
}

proof fn lanes_make_columns(bytes: [u8], mask: u8, column: Int, position: Int, count: Int) {
  require 0 <= count <= bytes.size and position >= 0
  decreases count
  claim sum_of_lanes(bytes, mask, column, position, row_size, count)
    == column_sum(bytes[..count], mask, column, position)

  if count > 0 {
    lanes_make_columns(bytes, mask, column, position, count - 1)
    one_more_byte(bytes, mask, column, position, row_size, count - 1)
  } else {
    prove every lanes in 0..=row_size { sum_of_lanes(bytes, mask, column, position, lanes, 0) == 0 }
  }
}

proof fn add_batch(piece: [u8], start: Int, batch: [u8], mask: u8, position: Int) {
  require position >= 0 and start >= 0 and start % column_count == 0
  require piece.slice(start, start + batch.size) == batch
  claim every column in 0..column_count {
    column_sum(piece[..start + batch.size], mask, column, position)
      == column_sum(piece[..start], mask, column, position)
        + sum_of_lanes(batch, mask, column, position, row_size, batch.size)
  }

  prove piece[..start + batch.size] == piece[..start] + batch

  column_sum_of_join(piece[..start], batch, mask, position)
  prove every column in 0..column_count {
    column_sum(batch, mask, column, position + start)
      == sum_of_lanes(batch, mask, column, position, row_size, batch.size)
  } by {
    lanes_make_columns(batch, mask, column, position, batch.size)
  }
}

spec type Bits = all_bits | sign_bits

spec fn mask_of(bits: Bits) -> u8 {
  if bits is :all_bits { 0xff } else { 0x80 }
}

// The place value of a byte in this column. Only a number's highest byte has its sign.
spec fn weight(items: Items, bits: Bits, column: Int) -> Int {
  if not (0 <= column < column_count) { return 0 }
  shift = items.shift(column)
  if bits is :sign_bits and shift != 8 * (items.size - 1) { 0 } else { 1 << shift }
}

spec fn weighted_columns(bytes: [u8], items: Items, bits: Bits, count: Int) -> Int {
  decreases max(count, 0)

  if count <= 0 { return 0 }
  weighted_columns(bytes, items, bits, count - 1)
    + column_sum(bytes, mask_of(bits), count - 1, 0) * weight(items, bits, count - 1)
}

spec fn weighted_bytes(bytes: [u8], items: Items, bits: Bits, start: Int, count: Int) -> Int {
  decreases max(count, 0)

  if count <= 0 { return 0 }
  at = start + count - 1
  weighted_bytes(bytes, items, bits, start, count - 1)
    + Int((bytes.get(at) else 0) & mask_of(bits)) * weight(items, bits, at % column_count)
}

proof fn weigh_last_byte(bytes: [u8], items: Items, bits: Bits, count: Int) {
  require bytes.size > 0 and 0 <= count <= column_count
  decreases count

  spec column = (bytes.size - 1) % column_count
  claim weighted_columns(bytes, items, bits, count)
    == weighted_columns(bytes[..bytes.size - 1], items, bits, count)
      + if column < count {
        Int(bytes[bytes.size - 1] & mask_of(bits)) * weight(items, bits, column)
      } else {
        0
      }

  if count > 0 { weigh_last_byte(bytes, items, bits, count - 1) }
}

proof fn weigh_last_bytes(bytes: [u8], items: Items, bits: Bits, start: Int, count: Int) {
  require start >= 0 and count >= 0 and start + count <= bytes.size
  decreases count
  claim weighted_columns(bytes[..start + count], items, bits, column_count)
    == weighted_columns(bytes[..start], items, bits, column_count)
      + weighted_bytes(bytes, items, bits, start, count)

  if count > 0 {
    weigh_last_bytes(bytes, items, bits, start, count - 1)
    weigh_last_byte(bytes[..start + count], items, bits, column_count)
  }
}

// The weights of an item's first `count` bytes make the number in them.
proof fn weigh_item(bytes: [u8], items: Items, start: Int, count: Int) {
  require start >= 0 and start % items.size == 0 and start + items.size <= bytes.size
  require 0 <= count <= items.size
  decreases count

  spec part = bytes[start..start + count]
  spec highest = if items.endian is :big { 0 } else { items.size - 1 }
  claim weighted_bytes(bytes, items, :all_bits, start, count)
    == if items.endian is :big {
      big_endian(part) * pow256(items.size - count)
    } else {
      little_endian(part)
    }

  claim weighted_bytes(bytes, items, :sign_bits, start, count)
    == if highest < count and bytes[start + highest] >= 128 {
      128 * pow256(items.size - 1)
    } else {
      0
    }

  if count > 0 {
    weigh_item(bytes, items, start, count - 1)
    column = (start + count - 1) % column_count
    prove items.size is 1 | 2 | 4 | 8
    prove column % items.size == count - 1
    place = if items.endian is :big { items.size - count } else { count - 1 }
    prove items.shift(column) == 8 * place
    prove 1 << (8 * place) == pow256(place)
    prove weight(items, :all_bits, column) == pow256(place)
    prove part == bytes[start..start + count - 1] + [bytes[start + count - 1]]
    little_endian_push(bytes[start..start + count - 1], bytes[start + count - 1])
  }
}

proof fn sign_is_in_highest_byte(item: [u8], endian: Endian) {
  require item.size > 0
  claim (2 * number_in(item, endian, false) >= pow256(item.size))
    == (item[if endian is :big { 0 } else { item.size - 1 }] >= 128)
}

proof fn columns_make_totals(bytes: [u8], items: Items) {
  decreases bytes.size

  spec unsigned = weighted_columns(bytes, items, :all_bits, column_count)
  spec signs = weighted_columns(bytes, items, :sign_bits, column_count)
  claim if bytes.size % items.size == 0 {
    total_of(bytes, items, false) == unsigned
      and total_of(bytes, items, true) == unsigned - 2 * signs
  }

  if bytes.size % items.size == 0 and bytes.size > 0 {
    start = bytes.size - items.size
    columns_make_totals(bytes[..start], items)
    weigh_last_bytes(bytes, items, :all_bits, start, items.size)
    weigh_last_bytes(bytes, items, :sign_bits, start, items.size)
    weigh_item(bytes, items, start, items.size)
    sign_is_in_highest_byte(bytes[start..], items.endian)
  }
}

proof fn padding_adds_nothing(bytes: [u8], items: Items) {
  claim if (bytes.size + 1) % items.size == 0 {
    total_of(bytes + [0], items, false) == weighted_columns(bytes, items, :all_bits, column_count)
  }

  columns_make_totals(bytes + [0], items)
  weigh_last_byte(bytes + [0], items, :all_bits, column_count)
}
