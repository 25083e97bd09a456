// The bytes that a check reads, as one stream that's never copied out of the block.
import ./input { Input, is_left_out }
import ./span { Span }
import ./tables { RecordSet, no_records }

// The most bytes that can be read as zero, which is the size of the widest check.
pub const max_zeroed = 32

const zeros = [u8(0); max_zeroed]

// One range's bytes: some of the block's, then zeros, and then more of the block's.
data Part { before: [u8], zero_count: Size = 0, after: [u8] = [] }

// It has no other part of the block, so a check's result can't depend on one.
pub type Covered { parts: List<Part> }

// The bytes of `block` in each of `inputs` in turn, apart from those of the records in `empties`.
// Those in `zeroed` are read as zero.
pub fn Covered.new(
  block: [u8],
  inputs: [Input],
  empties: RecordSet = no_records,
  zeroed: Span? = none,
) -> Covered {
  claim identical(result, covered_bytes(block, inputs, empties, zeroed))

  Covered { parts: inputs.map(input => part(block, input, empties, zeroed)) }
}

fn part(block: [u8], input: Input, empties: RecordSet, zeroed: Span?) -> Part {
  claim identical(result, part_in(block, input, empties, zeroed))

  if input.is_skipped(empties) { return Part { before: [] } }
  range = input.range
  if zeroed is some(hole) and hole.overlaps(range) {
    start = max(hole.start, range.start)
    end = min(hole.end, range.end)
    Part {
      before: block[range.start..start],
      zero_count: end - start,
      after: block[end..range.end],
    }
  } else {
    Part { before: range.within(block) }
  }
}

// The first range's bytes, up to any that are read as zero.
pub fn Covered.first_piece(self) -> [u8] { @parts[0].before }

pub fn Covered.each_piece(self, handle: fn([u8])) {
  for each in @parts {
    handle(each.before)
    if each.zero_count > 0 {
      handle(zeros[..each.zero_count])
      handle(each.after)
    }
  }
}

// The whole stream.
pub spec fn Covered.bytes(self) -> [u8] { @parts.flat_map(each => bytes_of(each)) }

spec fn bytes_of(each: Part) -> [u8] {
  if each.zero_count == 0 {
    each.before
  } else {
    each.before + repeated_byte(0, each.zero_count) + each.after
  }
}

// What `Covered.new` returns, but with a value for ranges that are outside the block too.
pub spec fn covered_bytes(
  block: [u8],
  inputs: [Input],
  empties: RecordSet,
  zeroed: Span?,
) -> Covered {
  Covered { parts: inputs.map(input => part_in(block, input, empties, zeroed)) }
}

spec fn part_in(block: [u8], input: Input, empties: RecordSet, zeroed: Span?) -> Part {
  if is_left_out(input, empties) { return Part { before: [] } }
  range = input.range
  if zeroed is some(hole) and hole.overlaps(range) {
    (start, end) = (max(hole.start, range.start), min(hole.end, range.end))
    Part {
      before: block.slice(range.start, start) else [],
      zero_count: end - start,
      after: block.slice(end, range.end) else [],
    }
  } else {
    Part { before: block.slice(range.start, range.end) else [] }
  }
}

// One input's bytes, a byte at a time.
pub spec fn bytes_read(block: [u8], input: Input, empties: RecordSet, zeroed: Span?) -> [u8] {
  if is_left_out(input, empties) { return [] }
  range_list(input.range.start, input.range.end).map(at => {
    if zeroed is some(hole) and hole.start <= at < hole.end { 0 } else { block.get(at) else 0 }
  })
}

pub proof fn has_the_blocks_bytes(block: [u8], inputs: [Input], empties: RecordSet, zeroed: Span?) {
  require every input in inputs { input.range.end <= block.size }
  claim covered_bytes(block, inputs, empties, zeroed).bytes()
    == inputs.flat_map(input => bytes_read(block, input, empties, zeroed))
}

// Whether the stream has the block's byte at this offset, if no input is left out.
pub spec fn is_read(inputs: [Input], zeroed: Span?, at: Int) -> Bool {
  (any input in inputs { input.range.start <= at < input.range.end })
    and not (zeroed is some(hole) and hole.start <= at < hole.end)
}

pub proof fn ignores_other_bytes(
  first: [u8],
  second: [u8],
  inputs: [Input],
  empties: RecordSet,
  zeroed: Span?,
) {
  require first.size == second.size and every input in inputs { input.range.end <= first.size }
  require every at in 0..first.size {
    if is_read(inputs, zeroed, at) { first[at] == second[at] }
  }

  claim identical(
    covered_bytes(first, inputs, empties, zeroed),
    covered_bytes(second, inputs, empties, zeroed),
  )
}

test "the ranges are joined in their order, with the zeroed bytes as zero" {
  block: List<u8> = [1, 2, 3, 4, 5, 6]
  ranges = [Span { start: 3, end: 6 }, Span { start: 0, end: 3 }, Span { start: 1, end: 5 }]
  var joined = List<u8>()
  covered =
    Covered(block, ranges[..].map(range => Input { range }), zeroed: Span { start: 2, end: 4 })
  covered.each_piece(piece => joined.extend(piece))
  expect joined == [0, 5, 6, 1, 2, 0, 2, 0, 0, 5]
}
