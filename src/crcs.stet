// Cyclic redundancy checks of one to four bytes, with parameters as the CRC catalogs give them.
import crc
import ./covered { Covered }

// The size of a CRC in bytes.
pub type Width = Int where 1 <= it <= 4

// A reflected CRC takes the low bit of each byte first, and reverses its result's bits.
pub data Model { width: Width, poly: u32, init: u32, is_reflected: Bool, xorout: u32 }

table Preset   | word: Str           | width: Width | poly: u32   | init: u32   | is_reflected: Bool | xorout: u32 {
  crc8_smbus   | "crc8-smbus"        | 1            | 0x07        | 0           | false              | 0
  crc8_maxim   | "crc8-maxim"        | 1            | 0x31        | 0           | true               | 0
  crc8_j1850   | "crc8-j1850"        | 1            | 0x1d        | 0xff        | false              | 0xff
  crc8_autosar | "crc8-autosar"      | 1            | 0x2f        | 0xff        | false              | 0xff
  crc16_arc    | "crc16-arc"         | 2            | 0x8005      | 0           | true               | 0
  crc16_modbus | "crc16-modbus"      | 2            | 0x8005      | 0xffff      | true               | 0
  crc16_ccitt  | "crc16-ccitt-false" | 2            | 0x1021      | 0xffff      | false              | 0
  crc16_xmodem | "crc16-xmodem"      | 2            | 0x1021      | 0           | false              | 0
  crc16_kermit | "crc16-kermit"      | 2            | 0x1021      | 0           | true               | 0
  crc16_x25    | "crc16-x25"         | 2            | 0x1021      | 0xffff      | true               | 0xffff
  crc32        | "crc32"             | 4            | 0x04c1_1db7 | 0xffff_ffff | true               | 0xffff_ffff
  crc32c       | "crc32c"            | 4            | 0x1edc_6f41 | 0xffff_ffff | true               | 0xffff_ffff
  crc32_mpeg2  | "crc32-mpeg2"       | 4            | 0x04c1_1db7 | 0xffff_ffff | false              | 0
}

pub fn preset_words() -> List<Str> { Preset.all.map(each => each.word) }

// Returns the model of a well-known CRC, such as "crc16-modbus".
pub fn preset(word: Str) -> Model? {
  found = try Preset.all.first_where(candidate => candidate.word == word)
  Model {
    width: found.width,
    poly: found.poly,
    init: found.init,
    is_reflected: found.is_reflected,
    xorout: found.xorout,
  }
}

// The part of a model that its lookup tables are made from.
data Divisor { width: Width, poly: u32, is_reflected: Bool }

type Tables = low_bit_first(crc.Crc) | high_bit_first(crc.HighCrc)

fn Divisor.tables(self) -> Tables {
  if @is_reflected {
    :low_bit_first(crc.Crc.of(reflect(@poly, @width)))
  } else {
    :high_bit_first(crc.HighCrc.of(@poly, 8 * @width))
  }
}

// A model and its lookup tables.
pub type Calculator { pub readonly model: Model, tables: Frozen<Tables> }

// Tables take kilobytes, so the calculators that have the same divisor share them.
pub type Calculators { tables: Map<Divisor, Frozen<Tables>> }

pub fn Calculators.new() -> Calculators { Calculators { tables: Map() } }

pub fn Calculators.for_model(edit self, model: Model) -> Calculator {
  divisor = Divisor { width: model.width, poly: model.poly, is_reflected: model.is_reflected }
  tables = @tables.get_or_insert_by(divisor, () => Frozen.of(divisor.tables()))
  Calculator { model, tables }
}

pub fn Calculator.checksum(self, covered: Covered) -> u32 {
  var register = if @model.is_reflected { reflect(@model.init, @model.width) } else { @model.init }
  covered.each_piece(piece => {
    register = match @tables.value {
      :low_bit_first(tables) => tables.update_raw(register, piece)
      :high_bit_first(tables) => tables.update_raw(register, piece)
    }
  })

  register ^ @model.xorout
}

fn reflect(bits: u32, width: Width) -> u32 { bits.reverse_bits() >> (32 - 8 * width) }
