// A derived field: where it is, which bytes it covers, and what it should hold.
part definitions

import sha256
import ./covered { Covered, bytes_read, covered_bytes, is_read }
import ./crcs
import ./input { Input, leave_out_the_same }
import ./span { Span }
import ./subset { Subset }
import ./sums { Endian, Items, internet_of, number_in, total_of, xor_of }
import ./tables { RecordId, RecordSet, no_records }

// What's done to a sum or an exclusive or before it's stored.
pub type Finish = plain | invert | negate

pub data Checksum { items: Items, init: u64 = 0, finish: Finish = :plain }

// How a field is calculated. A total is exact, while a sum keeps only the bits that fit its field.
pub type Method =
  | mirror(is_inverted: Bool)
  | total(items: Items, is_signed: Bool)
  | sum(Checksum)
  | xor(Checksum)
  | crc(crcs.Calculator, Endian)
  | internet
  | sha256

pub data Field {
  name: Text,
  place: Span,
  method: Method,
  inputs: List<Input>,
  is_self_zero: Bool = false,  // Whether its own bytes count as zero where its inputs include them.
  formula: Text = "",          // The method and the inputs in the layout's own words, for reports.
  part_of: RecordId? = none,   // Its record, if it's a table's part.
}
  where not inputs.is_empty(),
    method is not :mirror(_) or (not is_self_zero and inputs[0].record is none)

// Some of a layout's fields.
pub type FieldSet = Subset<Field>

// A total that its field is too small to hold.
pub data Overflow { name: Text, size: Size, total: i128 }

pub fn Field.is_mirror(self) -> Bool { @method is :mirror(_) }

// The bytes that a mirror is a copy of.
pub fn Field.source(self) -> Span { @inputs[0].range }

// Whether the field covers any of the other's bytes, apart from its own that it reads as zero. An
// input counts even if `[used]` may leave it out.
pub fn Field.depends_on(self, other: Field) -> Bool {
  claim result == depends(self, other)

  if @is_self_zero and @place == other.place { return false }
  @inputs.any(input => input.range.overlaps(other.place))
}

pub spec fn depends(field: Field, other: Field) -> Bool {
  not (field.is_self_zero and field.place == other.place) and any input in field.inputs {
    input.range.start < other.place.end and other.place.start < input.range.end
  }
}

// Where the last byte that the field reads or writes ends.
pub fn Field.end(self) -> Size {
  claim fits(self, result) and not fits(self, result - 1)

  var end = @place.end
  for input in @inputs { end = max(end, input.range.end) }
  end
}

// Returns the bytes that the field should hold, given the rest of the block, and which of the
// layout's skippable records are empty.
pub fn Field.calculate(self, block: [u8], empties: RecordSet) -> List<u8> fails Overflow {
  claim value_in(self, block, empties) == if succeeds { result } else { none }
  claim if fails found { @method is :total(_, _) and found.name == @name }

  @value_of(Covered(block, @inputs, empties, @zeroed()))
}

fn Field.zeroed(self) -> Span? {
  if @is_self_zero { @place } else { none }
}

fn Field.value_of(self, covered: Covered) -> List<u8> fails Overflow {
  spec bytes = covered.bytes()
  claim if succeeds { has_defined_number(self, bytes, result) }

  // A total only overflows if its true value doesn't fit.
  claim if fails found and @method is :total(items, is_signed) and bytes.size % items.size == 0 {
    found.total == total_of(bytes, items, is_signed)
      and is_out_of_range(found.total, @place.size(), is_signed)
  }

  match @method {
    :mirror(false) => copy covered.first_piece()
    :mirror(true) => covered.first_piece().map(byte => ~byte)
    :total(items, is_signed) => @encode(@exact_total(covered, items, is_signed), items.endian)
    :sum(checksum) => {
      sum = u64.wrap(sums.unsigned_total(covered, checksum.items)) +% checksum.init
      @encode(checksum.finish.apply(sum), checksum.items.endian)
    }
    :xor(checksum) => {
      combined = sums.exclusive_or(covered, checksum.items) ^ checksum.init
      @encode(checksum.finish.apply(combined), checksum.items.endian)
    }
    :crc(calculator, endian) => @encode(calculator.checksum(covered), endian)
    :internet => @encode(sums.internet_checksum(covered), :big)
    :sha256 => {
      var hash = sha256.Sha256.new()
      covered.each_piece(piece => hash.add(piece))
      copy hash.digest()[..]
    }
  }
}

// Whether the field's relationship to the rest of the block holds.
pub fn Field.holds(self, block: [u8], empties: RecordSet) -> Bool {
  claim result == is_right(self, block, empties)
  claim if @method is :mirror(_) and fits(self, block.size) { result == copies_agree(self, block) }

  expected = @calculate(block, empties) catch _ { return false }  // No bytes can equal that total.
  @place.within(block) == expected[..]
}

// Returns the bytes that a mirror's copy should hold. A mirror can't have `[used]`, so it doesn't
// matter which records are empty.
pub fn Field.expected_copy(self, block: [u8]) -> List<u8> {
  require @is_mirror()
  claim value_in(self, block, no_records) == result

  @calculate(block, no_records) catch _ { panic("only a total can overflow") }
}

pub fn Field.matches_source(self, block: [u8]) -> Bool {
  require @is_mirror()
  claim if fits(self, block.size) { result == copies_agree(self, block) }

  @place.within(block) == @expected_copy(block)[..]
}

// The bytes that the field should hold, or none for a total that doesn't fit.
pub spec fn value_in(field: Field, block: [u8], empties: RecordSet) -> List<u8>? {
  field.value_if_any(covered_bytes(block, field.inputs, empties, field.zeroed()))
}

// To a proof, this is also none if the calculation would panic.
fn Field.value_if_any(self, covered: Covered) -> List<u8>? {
  @value_of(covered) catch _ { none }
}

pub spec fn is_right(field: Field, block: [u8], empties: RecordSet) -> Bool {
  value_in(field, block, empties) is some(bytes)
    and block.slice(field.place.start, field.place.end) == bytes[..]
}

// Whether a mirror's copy has its source's bytes, or their complements if it's inverted.
pub spec fn copies_agree(mirror: Field, block: [u8]) -> Bool {
  source = block.slice(mirror.inputs[0].range.start, mirror.inputs[0].range.end) else return false
  block.slice(mirror.place.start, mirror.place.end)
    == if mirror.method is :mirror(true) { source.map(byte => ~byte)[..] } else { source }
}

// A mirror is right exactly when its copies agree.
pub proof fn mirror_is_right(mirror: Field, block: [u8]) {
  about copies_agree(mirror, block)
  claim if mirror.method is :mirror(_) and fits(mirror, block.size) {
    every empties: RecordSet {
      is_right(mirror, block, empties) == copies_agree(mirror, block)
    }
  }
}

// Whether a block of this size has all of the field's bytes and inputs.
pub spec fn fits(field: Field, size: Int) -> Bool {
  field.place.end <= size and every input in field.inputs { input.range.end <= size }
}

// Whether two blocks have the same bytes wherever the field reads one.
pub spec fn have_same_inputs(field: Field, first: [u8], second: [u8]) -> Bool {
  first.size == second.size and every at in 0..first.size {
    if is_read(field.inputs, field.zeroed(), at) { first[at] == second[at] }
  }
}

// What a field should hold depends on nothing but the bytes that it covers.
pub proof fn reads_only_inputs(field: Field, first: [u8], second: [u8], empties: RecordSet) {
  require fits(field, first.size) and have_same_inputs(field, first, second)
  claim value_in(field, first, empties) == value_in(field, second, empties)

  // The calculation is given the same stream, and nothing else of either block.
  covered.ignores_other_bytes(first, second, field.inputs, empties, field.zeroed())
}

// Nor does it depend on any records but those of its inputs.
pub proof fn reads_only_its_records(
  field: Field,
  block: [u8],
  first: RecordSet,
  second: RecordSet,
) {
  require leave_out_the_same(field.inputs, first, second)
  claim value_in(field, block, first) == value_in(field, block, second)
}

// Returns the total in two's complement.
fn Field.exact_total(self, covered: Covered, items: Items, is_signed: Bool) -> u64 fails Overflow {
  spec bytes = covered.bytes()
  spec exact = total_of(bytes, items, is_signed)
  claim if bytes.size % items.size == 0 and @place.size() <= 8 {
    if is_out_of_range(exact, @place.size(), is_signed) {
      fails found and found.total == exact
    } else {
      succeeds and (result - exact) % pow256(8) == 0
    }
  }

  total = if is_signed {
    sums.signed_total(covered, items)
  } else {
    sums.unsigned_total(covered, items)
  }

  value_count = i128(1) << (8 * @place.size())
  least = if is_signed { -value_count / 2 } else { 0 }
  if total < least or total >= least + value_count {
    fail Overflow { name: @name, size: @place.size(), total }
  }

  u64.wrap(total)
}

// Returns as many of the number's low bytes as the field has room for.
fn Field.encode(self, number: u64, endian: Endian) -> List<u8> {
  claim result.size == @place.size() and result.size <= 8
  claim number_in(result, endian, false) == number % pow256(result.size)

  match endian {
    :little => copy number.le_bytes()[..@place.size()]
    :big => copy number.be_bytes()[8 - @place.size()..]
  }
}

fn Finish.apply(self, number: u64) -> u64 {
  match self {
    :plain => number
    :invert => ~number
    :negate => 0 -% number
  }
}
