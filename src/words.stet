// The single words of a layout: numbers, ranges, names and byte orders.
import ./span { Span }
import ./sums { Endian }

// What's wrong with a line of a layout.
pub data Mistake { message: Text }

pub fn mistake(take message: Text) -> Mistake { Mistake { message } }

// Reads a number in decimal, or in hex after 0x.
pub fn number(word: Str) -> u64 fails Mistake {
  // This is probably an address from a hex dump, which must not be read as decimal.
  if word.size > 1 and word[0] == '0' and word[1].is_digit() {
    fail mistake("'{word}' starts with 0: write hex as 0x{word}, and decimal without the 0")
  }

  (digits, radix) = if word.strip_prefix("0x") is some(hex) { (hex, 16) } else { (word, 10) }
  if digits.is_empty() { fail mistake("'{word}' isn't a number") }

  var value = i128(0)
  for byte in digits.bytes {
    digit = byte.to_digit(radix) else fail mistake("'{word}' isn't a number")
    value = value * radix + digit
    if value > u64.max_value() { fail mistake("'{word}' is too large") }
  }

  u64(value)
}

pub fn offset(word: Str) -> Size fails Mistake {
  Size.of(number(word)) else fail mistake("'{word}' is too large")
}

pub fn byte(word: Str) -> u8 fails Mistake {
  u8.of(number(word)) else fail mistake("'{word}' doesn't fit in a byte")
}

// Reads START..END or START+SIZE.
pub fn range(word: Str) -> Span fails Mistake {
  (start, end) = if word.cut_text("..") is (first, some(last)) {
    (offset(first), offset(last))
  } else if word.cut('+') is (first, some(size)) {
    end = Size.of(offset(first) + offset(size)) else fail mistake("'{word}' is too large")
    (offset(first), end)
  } else {
    fail mistake("'{word}' isn't a range: write START..END or START+SIZE")
  }

  if end <= start { fail mistake("the range {word} has no bytes") }
  Span { start, end }
}

pub fn is_name(word: Str) -> Bool {
  first = word.get(0) else return false
  (first.is_letter() or first == '_')
    and word.bytes.all(byte => byte is 'a'..='z' | 'A'..='Z' | '0'..='9' | '_' | '-' | '.')
}

pub fn endian(word: Str) -> Endian fails Mistake {
  Endian.from_name(word) else fail mistake("the byte order is big or little, not '{word}'")
}

expect number("0") == 0 and number("255") == 255 and number("0x0aF") == 0xaf
expect number("0xffffffffffffffff") == u64.max_value()
expect range("0x10..32") == Span { start: 16, end: 32 }
expect range("16+0x10") == Span { start: 16, end: 32 }
expect offset("0xffffffffffffffff") fails Mistake { .. }
expect is_name("bank_a.crc-16") and not is_name("2nd") and not is_name("a+1") and not is_name("")

test "a doubtful number or range is refused" {
  expect number(each("", "0x", "010", "ff", "-1", "1.5", "0x10000000000000000")) fails Mistake {
    ..,
  }

  expect range(
    each("4", "4..4", "4..2", "4+0", "..4", "1..2..3", "0x100000000000000+1")
  ) fails Mistake { .. }
}
