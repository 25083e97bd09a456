import ./span { Span }
import ./tables { no_records }

const drive: Str = embed "../examples/drive.layout"

test "the example's fields are read, and put in order" {
  layout = parse_layout(drive)
  expect layout.block_size == 64
  expect layout.order.map(index => copy layout.fields[index].name)
    == ["not_version", "header_sum", "hours_total", "bank_crc", "backup", "seal"]
}

test "a name or a byte order may be declared after it's used" {
  layout = parse_layout("c at 8+2 = sum of late,0x4+2 with self=zero\r\nlate at 0..2\nendian big")
  field = layout.fields[0]
  expect field.inputs.map(input => input.range)
    == [Span { start: 0, end: 2 }, Span { start: 4, end: 6 }]
  expect field.is_self_zero and field.formula == "sum of late, 0x4+2"
  expect field.calculate([1, 2, 0, 0, 3, 4, 0, 0, 0, 0], no_records) == [0, 10]
}

expect parse_layout("# nothing\na at 0+1\n") fails NoFields {}

fn complaint(text: Str) -> Text {
  _ = parse_layout(text) catch InvalidLine(e) { return "{e.line_number}: {e.message}" }
  ""
}

test complaint {
  "\n# two\nsize"                         => "3: expected NAME at RANGE, or NAME at RANGE = METHOD of RANGE"
  "size 1\nsize 1"                        => "2: the size is given twice"
  "endian big\nendian big"                => "2: the byte order is given twice"
  "a at 0+1\na at 1+1"                    => "2: the name 'a' is given twice"
  "1a at 0+1"                             => "1: '1a' can't be a name"
  "with at 0+1"                           => "1: 'with' can't be a name"
  "a at 7"                                => "1: '7' isn't a range: write START..END or START+SIZE"
  "a at 0+1 ="                            => "1: expected METHOD of RANGE after the ="
  "a at 0+1 = sum of with invert"         => "1: expected METHOD of RANGE after the ="
  "a at 0+1 = sum of b"                   => "1: nothing is named 'b'"
  "a at 0+1 = sum of 1+1 with self=one"   => "1: the only value for self is zero, not 'one'"
  "a at 0+1 = mirror of a with self=zero" => "1: mirror has no option 'self'"
  "a at 0+1 = mirror of 1+2"              => "1: a mirror of 0x01..0x03 needs a field of 2 bytes, but this one has 1"
}

test "a comment doesn't swallow the lines after a lone carriage return" {
  expect parse_layout("a at 0+1 = sum of 1+1 # one\rb at 2+1 = sum of 3+1\r") fails InvalidLine {
    line_number: 1,
    ..,
  }
}

// All that Unicode takes for the end of a line.
const line_breaks: List<Text> = [
  "\n",
  "\r\n",
  "\r",
  "\u{b}",
  "\u{c}",
  "\u{85}",
  "\u{2028}",
  "\u{2029}",
]

test "whatever ends its lines, a layout has all of its fields or is refused" {
  line_break = line_breaks[each(0..line_breaks.size)]
  comment = each("", " # 20 °C", "{line_break}#")
  text = "a at 0+1 = sum of 1+1{comment}{line_break}b at 2+1 = sum of 3+1{each("", "\n")}"
  if line_break.ends_with("\n") {
    expect parse_layout(text).fields.size == 2
  } else {
    expect parse_layout(text) fails InvalidLine { line_number: 1, .. }
  }
}

// Returns the inputs of a sum over the table's records.
fn inputs_of(input: Str) -> Text {
  layout =
    parse_layout("all at 0+1 = sum of {input}\nslot at 8+4 times 3 with stride=6\nslot[].b at 1+2")
  layout.fields[0].inputs.map(each => "{each.range}").join(" ")
}

test inputs_of {
  "slot"                => "0x08..0x18"
  "slot[0] slot[0x2]"   => "0x08..0x0c 0x14..0x18"
  "slot[*], 1+1"        => "0x08..0x0c 0x0e..0x12 0x14..0x18 0x01..0x02"
  "slot[*].b slot[1].b" => "0x09..0x0b 0x0f..0x11 0x15..0x17 0x0f..0x11"
}

fn table_complaint(line: Str) -> Text { complaint("slot at 8+3 times 2\n{line}") }

test table_complaint {
  "t at 0+1 times"                                   => "2: expected NAME at RANGE times COUNT"
  "t at 0+1 times 2 = sum of 4+1"                    => "2: expected NAME at RANGE times COUNT"
  "t at 0+1 times 0"                                 => "2: a table has 1 to 1,000,000 records, not 0"
  "t at 0+1 times 1000001"                           => "2: a table has 1 to 1,000,000 records, not 1000001"
  "t at 0+4 times 1 with stride=3"                   => "2: the stride is 3, but a record has 4 bytes"
  "t at 0+4 times 2 with blank=256"                  => "2: '256' doesn't fit in a byte"
  "t at 0+4 times 2 with invert"                     => "2: a table has no option 'invert'"
  "t at 0+4 times 1000 with stride=0xffffffffffffff" => "2: the table is too large"
  "slot at 0+1"                                      => "2: the name 'slot' is given twice"
  "slot at 0+1 times 2"                              => "2: the name 'slot' is given twice"
  "a at 0+1 = sum of slot[2]"                        => "2: slot has no record 2: its last is 1"
  "a at 0+1 = sum of slot[-1]"                       => "2: '-1' isn't a number"
  "a at 0+1 = sum of a[0]"                           => "2: no table is named 'a'"
  "a at 0+6 = mirror of slot[*]"                     => "2: a mirror copies just one range"
  "a at 0+2 = sum of slot[*] with item=2"            => "2: 0x08..0x0b isn't a whole number of 2-byte items"
  "a at 0+1 = sum of slot[1"                         => "2: expected TABLE[NUMBER] or TABLE[NUMBER].PART, not 'slot[1'"
  "a at 0+1 = sum of slot[1]b"                       => "2: expected TABLE[NUMBER] or TABLE[NUMBER].PART, not 'slot[1]b'"
  "a at 0+1 = sum of slot[1].b"                      => "2: slot has no part 'b'"
  "a at 0+1 = sum of slot[]"                         => "2: slot[] can only be used on a part's line"
  "slot[].a at 0+1 = sum of slot[*]"                 => "2: slot[*] can't be used on a part's line"
  "slot[].a at 0+1 = sum of slot[2]"                 => "2: slot has no record 2: its last is 1"
  "slot[].a at 0+1 = sum of b\nslot[].b at 1+1"      => "2: nothing is named 'b'"
  "slot[].a at 0+1 = sum of t[]\nt at 0+1 times 3"   => "2: t[] needs a count of 2, but its table has 3"
  "slot[].a at 0+1 = sum of 1..4"                    => "2: 0x01..0x04 isn't inside a record of slot, which is 0x00..0x03"
  "a at 0+1 = sum of slot[0].b\nslot[].b at 3+1"     => "3: 0x03..0x04 isn't inside a record of slot, which is 0x00..0x03"
  "slot[].a at 0+1\nslot[].a at 1+1"                 => "3: the name 'slot[].a' is given twice"
  "slot[].a at 0+1 times 2"                          => "2: 'slot[].a' can't be a name"
  "slot[0].a at 0+1"                                 => "2: 'slot[0].a' can't be a name"
  "slot[] at 0+1"                                    => "2: 'slot[]' can't be a name"
  "slot[].1 at 0+1"                                  => "2: 'slot[].1' can't be a name"
  "a at 0+1\na[].b at 0+1"                           => "3: no table is named 'a'"
}

test "a block has to hold a table's last record, even if no field covers it" {
  layout = parse_layout("a at 0+1 = sum of 1+1\nslot at 2+3 times 1000000 with stride=4")
  expect layout.misfit(4_000_000) == :too_short(4_000_001, "slot")
  expect layout.misfit(4_000_001) is none
}

type End = Int where 1 <= it <= 12

test "a short block is blamed on a table, a field, or the first name to end last" (
  ends: List<End>,
  size: End,
) {
  var lines = List.filled_by(ends.size, index => "r{index} at {index % ends[index]}..{ends[index]}")
  lines.insert(lines.size / 2, "c at 0+1 = sum of 1..4\nt at 0+1 times 2")
  furthest = ends.max() else 1
  expect parse_layout(lines.join("\n")).misfit(size)
    == if size < 2 {
      :too_short(2, "t")
    } else if size < 4 {
      :too_short(4, "c")
    } else if ends.find(furthest) is some(index) and size < furthest {
      :too_short(furthest, "r{index}")
    } else {
      none
    }
}

test "an ordinary name keeps its meaning on a part's line, even if it looks like a part" {
  layout = parse_layout("""
    t[].a at 0+1 = sum of b, t.b, t[].b, t[0].b, times
    t[].b at 1+1
    t at 8+2 times 2
    b at 0+1
    t.b at 1+1
    times at 2+1
    """)
  expect layout.fields[1].formula == "sum of b, t.b, t[1].b, t[0].b, times"
  expect layout.fields[1].inputs.map(input => input.range.start) == [0, 1, 11, 9, 2]
}

// The records are 8..12 and 16..20.
fn blank_complaint(line: Str) -> Text {
  complaint("slot at 8+4 times 2 with stride=8 blank=0xff\n{line}\nslot[].a at 3+1 = sum of 0..3")
}

test blank_complaint {
  "slot[].b at 0+1 = mirror of 1+1"                      => ""
  "slot[].b at 0+1 = mirror of t[]\nt at 9+1 times 2 with stride=8" => ""
  "slot[].b at 0+1 = sum of x\nx at 0+1"                 => ""
  "slot[].b at 0+1 = mirror of x\nx at 9+1"              => "2: slot[1].b can't mirror bytes outside its record, since slot has blank"
  "slot[].b at 0+2 = mirror of t[]\nt at 11+2 times 2 with stride=8" => "2: slot[0].b can't mirror bytes outside its record, since slot has blank"
  "x at 12..16 = crc32 of slot[*]"                       => ""
  "x at 4..8 = mirror of slot[0]\ny at 20+4 = mirror of slot[1]" => ""
  "t at 12+4 times 2 with stride=8 blank=0\nt[].b at 0+4 = crc32 of slot[]" => ""
  "x at 0+2 = sum of slot[used], slot[used].a"           => ""
  "x at 0+2 = sum of slot[used].a with item=2"           => "2: 0x0b..0x0c isn't a whole number of 2-byte items"
  "x at 0+8 = mirror of slot[used]"                      => "2: a mirror can't have [used]"
  "slot[].b at 0+1 = sum of slot[used].a"                => "2: slot[used].a can't be used on a part's line"
  "slot[used].b at 0+1"                                  => "2: 'slot[used].b' can't be a name"
  "x at 12..17 = sum of 0+1"                             => "2: x can't overlap slot[1], since slot has blank"
  "x at 11+1 = sum of 0+1"                               => "2: x can't overlap slot[0], since slot has blank"
  "x at 8+1 = sum of slot[0].a"                          => "2: x can't overlap slot[0], since slot has blank"
  "x at 0+32 = sha256 of 40+1\ny at 1+1 = sum of 40+1"   => "2: x can't overlap slot[0], since slot has blank"
  "slots[].b at 0+1 = sum of 1+1\nslots at 13+3 times 2" => "2: slots[1].b can't overlap slot[1], since slot has blank"
  "alias at 8+4 times 2 with stride=8 blank=0xff"        => "3: slot[0].a can't overlap alias[0], since alias has blank"
}
