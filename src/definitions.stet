// What a total, a sum, an xor and an Internet checksum mean, without the code that calculates them.
part of field

// The bytes of each input that isn't left out, with the field's own as zero if it reads them so.
pub spec fn input_bytes(field: Field, block: [u8], empties: RecordSet) -> [u8] {
  own: Span? = if field.is_self_zero { field.place } else { none }
  field.inputs.flat_map(input => bytes_read(block, input, empties, own))
}

// Whether a field's own bytes have the number that its method defines for these inputs. It says
// nothing of the other methods, or of the sizes that a layout refuses.
pub spec fn has_defined_number(field: Field, inputs: [u8], own: [u8]) -> Bool {
  match field.method {
    :total(items, is_signed) => inputs.size % items.size != 0
      or number_in(own, items.endian, is_signed) == total_of(inputs, items, is_signed)
    :sum(checksum) => inputs.size % checksum.items.size != 0
      or has_low_bytes(own, checksum, total_of(inputs, checksum.items, false) + checksum.init)
    :xor(checksum) => inputs.size % checksum.items.size != 0
      or has_low_bytes(own, checksum, xor_of(inputs, checksum.items) ^ checksum.init)
    :internet => own.size != 2 or big_endian(own) == internet_of(inputs)
    :mirror(_) | :crc(_, _) | :sha256 => true
  }
}

// Whether these are the low bytes of the number, or of its complement.
spec fn has_low_bytes(own: [u8], checksum: Checksum, number: Int) -> Bool {
  finished = match checksum.finish {
    :plain => number
    :invert => -number - 1
    :negate => -number
  }

  (finished - number_in(own, checksum.items.endian, false)) % pow256(own.size) == 0
}

// Whether a number can't be written in this many bytes.
pub spec fn is_out_of_range(number: Int, size: Int, is_signed: Bool) -> Bool {
  if is_signed {
    not (-pow256(size) <= 2 * number < pow256(size))
  } else {
    not (0 <= number < pow256(size))
  }
}

// A field that's right has the number that its method defines.
pub proof fn right_is_as_defined(field: Field, block: [u8], empties: RecordSet) {
  about is_right(field, block, empties), input_bytes(field, block, empties)
  claim if fits(field, block.size) and is_right(field, block, empties) {
    has_defined_number(field, input_bytes(field, block, empties), field.place.within(block))
  }

  if fits(field, block.size) {
    covered.has_the_blocks_bytes(block, field.inputs, empties, field.zeroed())
  }
}
