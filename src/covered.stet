// The bytes that a check reads, as one stream that's never copied out of the block.
import ./span { Span }

// The most bytes that can be read as zero, which is the size of the widest check.
pub const max_zeroed = 32

const zeros = [u8(0); max_zeroed]

// The bytes of `block` in each of `ranges` in turn. Those in `zeroed` are read as zero.
pub data Covered { block: [u8], ranges: [Span], zeroed: Span? = none }

pub fn Covered.each_piece(self, handle: fn([u8])) {
  for range in @ranges {
    if @zeroed is some(hole) and hole.overlaps(range) {
      start = max(hole.start, range.start)
      end = min(hole.end, range.end)
      handle(@block[range.start..start])
      handle(zeros[..end - start])
      handle(@block[end..range.end])
    } else {
      handle(range.within(@block))
    }
  }
}

test "the ranges are joined in their order, with the zeroed bytes as zero" {
  block: List<u8> = [1, 2, 3, 4, 5, 6]
  ranges = [Span { start: 3, end: 6 }, Span { start: 0, end: 3 }, Span { start: 1, end: 5 }]
  var joined = List<u8>()
  covered = Covered { block, ranges, zeroed: Span { start: 2, end: 4 } }
  covered.each_piece(piece => joined.extend(piece))
  expect joined == [0, 5, 6, 1, 2, 0, 2, 0, 0, 5]
}
