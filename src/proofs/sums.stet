// Why adding up a stream by lanes and columns gives the total of its numbers.
part of sums

// The sum of the bytes in one column, if the first is at `position`.
spec fn column_sum(bytes: [u8], mask: u8, column: Int, position: Int) -> Int {
  last = bytes.last() else return 0
  column_sum(bytes[..bytes.size - 1], mask, column, position)
    + if (position + bytes.size - 1) % column_count == column { Int(last & mask) } else { 0 }
}

proof fn column_sum_of_join(first: [u8], second: [u8], mask: u8, position: Int) {
  decreases second.size
  claim every column in 0..column_count {
    column_sum(first + second, mask, column, position)
      == column_sum(first, mask, column, position)
        + column_sum(second, mask, column, position + first.size)
  }

  if second.size > 0 {
    column_sum_of_join(first, second[..second.size - 1], mask, position)
    prove (first + second)[..first.size + second.size - 1] == first + second[..second.size - 1]
  }
}

// The sum of one lane, among the first `count` bytes.
spec fn lane_sum(bytes: [u8], mask: u8, lane: Int, count: Int) -> Int {
  decreases max(count, 0)

  if count <= 0 { return 0 }
  last = bytes.get(count - 1) else 0
  lane_sum(bytes, mask, lane, count - 1)
    + if (count - 1) % row_size == lane { Int(last & mask) } else { 0 }
}

proof fn add_row(bytes: [u8], mask: u8, at: Int, count: Int) {
  require at >= 0 and at % row_size == 0 and 0 <= count <= row_size and at + count <= bytes.size
  decreases count
  claim every lane in 0..row_size {
    lane_sum(bytes, mask, lane, at + count)
      == lane_sum(bytes, mask, lane, at)
        + if lane < count { Int(bytes[at + lane] & mask) } else { 0 }
  }

  if count > 0 { add_row(bytes, mask, at, count - 1) }
}

// The sum of those of the first `lane_count` lanes that are in one column.
spec fn sum_of_lanes(
  bytes: [u8],
  mask: u8,
  column: Int,
  position: Int,
  lane_count: Int,
  count: Int,
) -> Int {
  decreases max(lane_count, 0)

  if lane_count <= 0 { return 0 }
  lane = lane_count - 1
  sum_of_lanes(bytes, mask, column, position, lane, count)
    + if (position + lane) % column_count == column {
      lane_sum(bytes, mask, lane, count)
    } else {
      0
    }
}

proof fn one_more_byte(
  bytes: [u8],
  mask: u8,
  column: Int,
  position: Int,
  lane_count: Int,
  count: Int,
) {
  require 0 <= count < bytes.size and 0 <= lane_count <= row_size and position >= 0
  decreases lane_count
  claim sum_of_lanes(bytes, mask, column, position, lane_count, count + 1)
    == sum_of_lanes(bytes, mask, column, position, lane_count, count)
      + if count % row_size < lane_count and (position + count) % column_count == column {
        Int(bytes[count] & mask)
      } else {
        0
      }

  if lane_count > 0 {
    one_more_byte(bytes, mask, column, position, lane_count - 1, count)
  }
}

proof fn lanes_make_columns(bytes: [u8], mask: u8, column: Int, position: Int, count: Int) {
  require 0 <= count <= bytes.size and position >= 0
  decreases count
  claim sum_of_lanes(bytes, mask, column, position, row_size, count)
    == column_sum(bytes[..count], mask, column, position)

  if count > 0 {
    lanes_make_columns(bytes, mask, column, position, count - 1)
    one_more_byte(bytes, mask, column, position, row_size, count - 1)
  } else {
    prove every lanes in 0..=row_size { sum_of_lanes(bytes, mask, column, position, lanes, 0) == 0 }
  }
}

proof fn only_the_column_matters(bytes: [u8], mask: u8, column: Int, position: Int, skipped: Int) {
  require position >= 0 and skipped >= 0 and skipped % column_count == 0
  decreases bytes.size
  claim column_sum(bytes, mask, column, position + skipped)
    == column_sum(bytes, mask, column, position)

  if bytes.size > 0 {
    only_the_column_matters(bytes[..bytes.size - 1], mask, column, position, skipped)
  }
}

proof fn add_batch(piece: [u8], start: Int, batch: [u8], mask: u8, position: Int) {
  require position >= 0 and start >= 0 and start % column_count == 0
  require piece.slice(start, start + batch.size) == batch
  claim every column in 0..column_count {
    column_sum(piece[..start + batch.size], mask, column, position)
      == column_sum(piece[..start], mask, column, position)
        + sum_of_lanes(batch, mask, column, position, row_size, batch.size)
  }

  prove piece[..start + batch.size] == piece[..start] + batch

  column_sum_of_join(piece[..start], batch, mask, position)
  prove every column in 0..column_count {
    column_sum(batch, mask, column, position + start)
      == sum_of_lanes(batch, mask, column, position, row_size, batch.size)
  } by {
    only_the_column_matters(batch, mask, column, position, start)
    lanes_make_columns(batch, mask, column, position, batch.size)
  }
}
