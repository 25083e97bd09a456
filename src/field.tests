import codec

// Calculates a field of `size` bytes that covers all of `input`, and returns it in hex.
fn calculated(take method: Method, size: Size, input: [u8]) -> Text {
  place = Span { start: input.size, end: input.size + size }
  field = Field {
    name: "f",
    place,
    method,
    inputs: [Input { range: Span { start: 0, end: input.size } }],
  }

  codec.hex(field.calculate(concat([input, List.filled(size, u8(0))]), no_records))
}

test "a mirror copies or inverts its source" {
  expect calculated(:mirror(false), 2, [0x12, 0xf0]) == "12f0"
  expect calculated(:mirror(true), 2, [0x12, 0xf0]) == "ed0f"
}

test "a total has its items' byte order" {
  expect calculated(:total(Items { size: 2 }, false), 3, [0xff, 0xfe, 0x02, 0x01]) == "010001"
  big = Items { size: 2, endian: :big }
  expect calculated(:total(big, false), 3, [0xff, 0xfe, 0x02, 0x01]) == "0101ff"
  expect calculated(:total(big, true), 3, [0xff, 0xfc, 0x00, 0x01]) == "fffffd"
}

test "a total fails as soon as it doesn't fit" {
  expect calculated(:total(Items {}, false), 1, [0xfe, 1]) == "ff"
  expect calculated(:total(Items {}, false), 1, [0xff, 1]) fails Overflow { total: 256, .. }
  expect calculated(:total(Items {}, true), 1, [0x7e, 1]) == "7f"
  expect calculated(:total(Items {}, true), 1, [0x7f, 1]) fails Overflow { total: 128, .. }
  expect calculated(:total(Items {}, true), 1, [0x81, 0xff]) == "80"
  expect calculated(:total(Items {}, true), 1, [0x80, 0xff]) fails Overflow { total: -129, .. }

  largest = List.filled(16, u8(0xff))
  expect calculated(:total(Items { size: 8 }, false), 8, largest[..8]) == "ffffffffffffffff"
  expect calculated(:total(Items { size: 8 }, false), 8, largest) fails Overflow { .. }
}

test "a sum wraps, and starts and finishes as it's told to" {
  items = Items {}
  expect calculated(:sum(Checksum { items }), 1, [0xff, 3]) == "02"
  expect calculated(:sum(Checksum { items, finish: :invert }), 2, [0xff, 3]) == "fdfe"
  expect calculated(:sum(Checksum { items, init: 25, finish: :negate }), 1, [0xff, 3]) == "e5"
  expect calculated(:xor(Checksum { items, init: 0xef }), 1, [0xff, 3]) == "13"
}

test "the standard checks have their published values" {
  crc32 = crcs.Calculators().for_model(crcs.preset("crc32") else panic("it's a preset"))
  expect calculated(:crc(crc32, :little), 4, "123456789") == "2639f4cb"
  expect calculated(:crc(crc32, :big), 4, "123456789") == "cbf43926"
  expect calculated(:internet, 2, [0x00, 0x01, 0xf2, 0x03, 0xf4, 0xf5, 0xf6, 0xf7]) == "220d"
  expect calculated(:sha256, 32, "abc")
    == "ba7816bf8f01cfea414140de5dae2223b00361a396177a9cb410ff61f20015ad"
}

test "a check can read its own bytes as zero" {
  field = Field {
    name: "sum",
    place: Span { start: 1, end: 2 },
    method: :sum(Checksum { items: Items {} }),
    inputs: [Input { range: Span { start: 0, end: 3 } }],
    is_self_zero: true,
  }

  expect field.calculate([1, 99, 2], no_records) == [3]
  expect field.holds([1, 3, 2], no_records) and not field.holds([1, 99, 2], no_records)
}
