import random
import ./input { Input }
import ./span { Span }

// A catalog's check value is the CRC of these nine digits.
fn check_value(word: Str) -> u32? {
  covered = Covered("123456789", [Input { range: Span { start: 0, end: 9 } }])
  Calculators().for_model(try preset(word)).checksum(covered)
}

test check_value {
  "crc8-smbus"        => 0xf4
  "crc8-maxim"        => 0xa1
  "crc8-j1850"        => 0x4b
  "crc8-autosar"      => 0xdf
  "crc16-arc"         => 0xbb3d
  "crc16-modbus"      => 0x4b37
  "crc16-ccitt-false" => 0x29b1
  "crc16-xmodem"      => 0x31c3
  "crc16-kermit"      => 0x2189
  "crc16-x25"         => 0x906e
  "crc32"             => 0xcbf4_3926
  "crc32c"            => 0xe306_9283
  "crc32-mpeg2"       => 0x0376_e6e7
  "crc16"             => none
}

// Divides by the polynomial a bit at a time, as in the definition of a CRC.
fn plain_crc(model: Model, bytes: [u8]) -> u32 {
  bits = 8 * model.width
  var register = Int(model.init)
  for byte in bytes {
    for step in 0..8 {
      bit = (Int(byte) >> if model.is_reflected { step } else { 7 - step }) & 1
      top = register >> (bits - 1)
      register = register * 2 % (1 << bits)
      if top != bit { register ^= Int(model.poly) }
    }
  }

  var output = 0
  for bit in 0..bits {
    output |= ((register >> bit) & 1) << if model.is_reflected { bits - 1 - bit } else { bit }
  }

  u32(output) ^ model.xorout
}

test "any model agrees with division a bit at a time" (
  seed: u32,
  width: Width,
  is_reflected: Bool,
) {
  var rng = random.new(seed)
  limit = 1 << (8 * width)
  model = Model {
    width,
    poly: u32(rng.below(limit)),
    init: u32(rng.below(limit)),
    is_reflected,
    xorout: u32(rng.below(limit)),
  }

  block = List.filled_by(2 + rng.below(400), _ => u8(rng.below(256)))
  cut = 1 + rng.below(block.size - 1)
  inputs = [
    Input { range: Span { start: 0, end: cut } },
    Input { range: Span { start: cut, end: block.size } },
  ]
  expect Calculators().for_model(model).checksum(Covered(block, inputs)) == plain_crc(model, block)
}
