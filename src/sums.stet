// Totals and exclusive ors of a stream of numbers.
//
// Neither decodes the numbers. They combine the stream's bytes in eight columns, by each byte's
// position modulo 8, and only then give each column its place value. So one vector loop serves
// every size and byte order, and a number may be split between two pieces of the stream.
part proofs/sums, proofs/xors

import ./covered { Covered }

const column_count = 8
const row_size = 32

// This many bytes always add up to less than 2^16.
const rows_per_batch = 256

pub type Endian = little | big
pub type ItemSize = Int where 1 <= it <= 8 and it.is_power_of_two()

// How the numbers in a stream are stored.
pub data Items { size: ItemSize = 1, endian: Endian = :little }

// How many bits to the left a byte in this column belongs in its number.
fn Items.shift(self, column: Size) -> Int {
  match @endian {
    :little => 8 * (column % @size)
    :big => 8 * (@size - 1 - column % @size)
  }
}

// The number that an item's bytes stand for. A signed one is in two's complement.
pub spec fn number_in(item: [u8], endian: Endian, is_signed: Bool) -> Int {
  number = if endian is :big { big_endian(item) } else { little_endian(item) }
  if is_signed and 2 * number >= pow256(item.size) { number - pow256(item.size) } else { number }
}

// The total of a stream that's a whole number of items.
pub spec fn total_of(bytes: [u8], items: Items, is_signed: Bool) -> Int {
  if bytes.size < items.size { return 0 }
  start = bytes.size - items.size
  total_of(bytes[..start], items, is_signed) + number_in(bytes[start..], items.endian, is_signed)
}

// The exclusive or of a stream that's a whole number of items.
pub spec fn xor_of(bytes: [u8], items: Items) -> u64 {
  if bytes.size < items.size { return 0 }
  start = bytes.size - items.size
  xor_of(bytes[..start], items) ^ u64.wrap(number_in(bytes[start..], items.endian, false))
}

// The Internet checksum: the complement of the 16-bit words' one's complement sum.
pub spec fn internet_of(bytes: [u8]) -> Int {
  words = if bytes.size % 2 == 0 { bytes } else { bytes + [0] }
  total = total_of(words, Items { size: 2, endian: :big }, false)
  0xffff - if total <= 0 { 0 } else { (total - 1) % 0xffff + 1 }
}

// Adds up unsigned numbers. If the last is incomplete, it's padded with zeros.
pub fn unsigned_total(covered: Covered, items: Items) -> i128 {
  spec bytes = covered.bytes()
  claim result == weighted_columns(bytes, items, :all_bits, column_count)
  claim if bytes.size % items.size == 0 { result == total_of(bytes, items, false) }

  var total = i128(0)
  for column, sum in column_sums(covered, mask: 0xff) {
    total += i128(sum) * (1 << items.shift(column))
  }

  proof columns_make_totals(bytes, items)
  total
}

// Adds up two's complement numbers.
pub fn signed_total(covered: Covered, items: Items) -> i128 {
  spec bytes = covered.bytes()
  claim if bytes.size % items.size == 0 { result == total_of(bytes, items, true) }

  // The unsigned total adds each sign bit, which should have been subtracted.
  var total = unsigned_total(covered, items)
  for column, sign_bits in column_sums(covered, mask: 0x80) {
    invariant total
      == weighted_columns(bytes, items, :all_bits, column_count)
        - 2 * weighted_columns(bytes, items, :sign_bits, column)

    shift = items.shift(column)
    if shift == 8 * (items.size - 1) { total -= 2 * i128(sign_bits) * (1 << shift) }
  }

  proof columns_make_totals(bytes, items)
  total
}

pub fn exclusive_or(covered: Covered, items: Items) -> u64 {
  spec bytes = covered.bytes()
  claim if bytes.size % items.size == 0 { result == xor_of(bytes, items) }

  var combined = u64(0), position: Size = 0
  spec var seen: [u8] = []
  covered.each_piece(piece => {
    invariant position == seen.size and combined == xor_of_bytes(seen, items, 0)

    combined ^= xor_of_piece(piece, items, position)
    proof xor_of_join(seen, piece, items)
    spec seen = seen + piece
    position += piece.size
  })

  prove seen == bytes
  proof bytes_make_xor(bytes, items)
  combined
}

// Combines a piece that begins at `position` in its stream.
fn xor_of_piece(piece: [u8], items: Items, position: Size) -> u64 {
  claim result == xor_of_bytes(piece, items, position)

  var combined = u64(0)
  for lane, byte in xor_of_rows(piece) {
    invariant combined == xor_of_lanes(piece, items, position, lane, piece.size)

    combined ^= u64(byte) << items.shift(position + lane)
  }

  proof lanes_make_xor(piece, items, position, piece.size)
  combined
}

// The Internet checksum of RFC 1071, as a big-endian number.
pub fn internet_checksum(covered: Covered) -> u16 {
  claim result == internet_of(covered.bytes())

  var total = unsigned_total(covered, Items { size: 2, endian: :big })
  proof padding_adds_nothing(covered.bytes(), Items { size: 2, endian: :big })
  spec whole = total
  while total > 0xffff {
    invariant total == whole
      or (total > 0 and whole > 0 and (total - 1) % 0xffff == (whole - 1) % 0xffff)

    total = total % 0x1_0000 + total / 0x1_0000
  }

  ~u16(total)
}

// Adds up each column, counting only the bits of a byte that are in `mask`.
fn column_sums(covered: Covered, mask: u8) -> [Int; column_count] {
  claim every column in 0..column_count {
    result[column] == column_sum(covered.bytes(), mask, column, 0)
  }

  var sums = [0; column_count], position: Size = 0
  spec var seen: [u8] = []
  covered.each_piece(piece => {
    invariant position == seen.size
    invariant every column in 0..column_count { sums[column] == column_sum(seen, mask, column, 0) }

    add_columns(edit sums, position, piece, mask)
    proof column_sum_of_join(seen, piece, mask, 0)
    spec seen = seen + piece
    position += piece.size
  })

  sums
}

// Adds a piece that begins at `position` in its stream.
fn add_columns(edit sums: [Int; column_count], position: Size, piece: [u8], mask: u8) {
  claim every column in 0..column_count {
    sums[column] == (old sums)[column] + column_sum(piece, mask, column, position)
  }

  for start in 0..piece.size by rows_per_batch * row_size {
    batch = piece[start..].first_items(rows_per_batch * row_size)
    spec before = sums
    for lane, sum in sum_of_rows(batch, mask) {
      invariant every column in 0..column_count {
        sums[column]
          == before[column] + sum_of_lanes(batch, mask, column, position, lane, batch.size)
      }

      sums[(position + lane) % column_count] += sum
    }

    proof add_batch(piece, start, batch, mask, position)
  }
}

simd fn sum_of_rows(batch: [u8], mask: u8) -> [u16; row_size] {
  require batch.size <= rows_per_batch * row_size
  claim every lane in 0..row_size { result[lane] == lane_sum(batch, mask, lane, batch.size) }

  // The limit on the batch keeps these sums from wrapping, and a guard would slow the loop.
  var lanes = [u16(0); row_size], at: Size = 0
  while at + row_size <= batch.size {
    invariant every lane in 0..row_size {
      lanes[lane] == lane_sum(batch, mask, lane, at) and lanes[lane] <= 255 * (at / row_size)
    }

    proof add_row(batch, mask, at, row_size)
    for lane in 0..row_size { lanes[lane] = lanes[lane] +% u16(batch[at + lane] & mask) }
    at += row_size
  }

  proof add_row(batch, mask, at, batch.size - at)
  var sums = lanes
  for lane, byte in batch[at..] { sums[lane] += u16(byte & mask) }
  sums
}

simd fn xor_of_rows(piece: [u8]) -> [u8; row_size] {
  claim every lane in 0..row_size { result[lane] == lane_xor(piece, lane, piece.size) }

  var lanes = [u8(0); row_size], at: Size = 0
  while at + row_size <= piece.size {
    invariant every lane in 0..row_size { lanes[lane] == lane_xor(piece, lane, at) }

    proof xor_row(piece, at, row_size)
    for lane in 0..row_size { lanes[lane] ^= piece[at + lane] }
    at += row_size
  }

  proof xor_row(piece, at, piece.size - at)
  var combined = lanes
  for lane, byte in piece[at..] { combined[lane] ^= byte }
  combined
}
