import ./span { Span }

// Reads a method's word and its options, for a field of this size in a big-endian layout.
fn read_method(text: Str, size: Size) -> Method {
  all = text.words().list()
  var reader = Reader(:big), options = Options(all[1..])
  method = reader.method(all[0], size, edit options)
  options.check_all_read(all[0])
  method
}

test "options override the defaults and the layout's byte order" {
  expect read_method("mirror invert", 100) is :mirror(true)
  expect read_method("internet", 2) is :internet and read_method("sha256", 32) is :sha256
  expect read_method("total", 4) is :total(Items { size: 1, endian: :big }, false)
  expect read_method("total signed item=2 endian=little", 4)
    is :total(Items { size: 2, endian: :little }, true)
  expect read_method("sum negate init=25", 1) is :sum(Checksum { init: 25, finish: :negate, .. })
  expect read_method("xor invert item=4", 4) is :xor(Checksum { init: 0, finish: :invert, .. })
}

test "a CRC is the same by its name or by its parameters" {
  spelled_out = read_method("crc poly=0x1021 init=0xffff reflect xorout=0xffff", 2)
  expect spelled_out is :crc(calculator, :big) and crcs.preset("crc16-x25") == calculator.model
  expect read_method("crc poly=7", 1) is :crc(plain, _) and crcs.preset("crc8-smbus") == plain.model
  expect read_method("crc16-x25 endian=little", 2) is :crc(_, :little)
}

fn complaint(text: Str, size: Size) -> Text {
  _ = read_method(text, size) catch e { return e.message }
  ""
}

test complaint {
  "total", 9             => "total needs a field of 1 to 8 bytes, but this one has 9"
  "sum", 9               => "sum needs a field of 1 to 8 bytes, but this one has 9"
  "xor", 2               => "xor with item=1 needs a field of 1 byte, but this one has 2"
  "crc poly=7", 5        => "crc needs a field of 1 to 4 bytes, but this one has 5"
  "crc32", 2             => "crc32 needs a field of 4 bytes, but this one has 2"
  "internet", 4          => "internet needs a field of 2 bytes, but this one has 4"
  "sha256", 20           => "sha256 needs a field of 32 bytes, but this one has 20"
  "crc", 1               => "crc needs a polynomial, as in poly=0x07"
  "crc poly=0x107", 1    => "poly=0x107 is wider than the field"
  "crc32 init=0", 4      => "crc32 has no option 'init'"
  "sum item=3", 4        => "an item has 1, 2, 4 or 8 bytes, not 3"
  "sum item", 4          => "the option 'item' needs a value, as in item=VALUE"
  "sum invert=no", 4     => "the option 'invert' takes no value"
  "sum invert negate", 4 => "invert and negate can't be used together"
  "sum item=1 item=2", 4 => "the option 'item' is given twice"
  "sum endian=middle", 4 => "the byte order is big or little, not 'middle'"
}

expect complaint("md5", 16).starts_with("'md5' isn't a method. The methods are mirror, total,")

test "the inputs have to suit the method" {
  three = Input { range: Span { start: 0, end: 3 } }
  expect check_inputs(:mirror(false), 3, [three]) succeeds
  expect check_inputs(:mirror(false), 2, [three]) fails Mistake { .. }
  expect check_inputs(:mirror(false), each(3, 6), [three, three]) fails Mistake { .. }
  expect check_inputs(read_method(each("total item=2", "sum item=2", "xor item=2"), 2), 2, [
    three,
  ]) fails Mistake { .. }
}
