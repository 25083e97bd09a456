// Ranges of bytes in a block.

// The bytes from `start` up to `end`, which isn't one of them.
pub data Span { start: Size, end: Size } where start < end

pub fn Span.size(self) -> Size { @end - @start }

pub fn Span.has(self, offset: Int) -> Bool { @start <= offset < @end }

pub fn Span.overlaps(self, other: Span) -> Bool { @start < other.end and other.start < @end }

// Returns the bytes of `block` that are in this span.
pub fn Span.within(self, block: [u8]) -> [u8] { block[@start..@end] }

// Whether two blocks have different bytes in this span.
pub fn Span.differs(self, first: [u8], second: [u8]) -> Bool {
  claim result == is_changed(self, first, second)

  @within(first) != @within(second)
}

pub spec fn is_changed(span: Span, before: [u8], after: [u8]) -> Bool {
  before.slice(span.start, span.end) != after.slice(span.start, span.end)
}

pub Span is Shown {
  fn text(self) -> Text { "{address(@start)}..{address(@end)}" }
}

pub fn address(offset: Size) -> Text { "0x{offset.hex(2)}" }

expect "{Span { start: 4, end: 0x120 }}" == "0x04..0x120"

test "spans overlap exactly when they share a byte" {
  first = Span { start: 2, end: 4 }
  start = each(0..6)
  second = Span { start, end: start + each(1..5) }
  expect first.overlaps(second) == (second.has(2) or second.has(3))
}
