// Reads a field's method and options, and checks that they suit its size and its inputs.
import ./crcs
import ./field { Checksum, Finish, Method }
import ./input { Input }
import ./sums { Endian, ItemSize, Items }
import ./words { Mistake, mistake }

// The words after `with`. Each is removed as it's read, so any that are left don't apply.
pub type Options { unread: Map<Text, Text?> }

pub fn Options.new(option_words: [Str]) -> Options fails Mistake {
  var unread = Map<Text, Text?>()
  for word in option_words {
    (key, value) = word.cut('=')
    if unread.has(key) { fail mistake("the option '{key}' is given twice") }
    unread[key] = value
  }

  Options { unread }
}

fn Options.flag(edit self, key: Str) -> Bool fails Mistake {
  value = @unread.swap_remove(key) else return false
  if value is not none { fail mistake("the option '{key}' takes no value") }
  true
}

pub fn Options.value(edit self, key: Str) -> Text? fails Mistake {
  value = try @unread.swap_remove(key)
  if value is none {
    fail mistake("the option '{key}' needs a value, as in {key}=VALUE")
  }

  value
}

// Reads a number that has to fit in `size` bytes.
fn Options.number(edit self, key: Str, size: Size) -> u64? fails Mistake {
  word = try @value(key)
  number = words.number(word)
  if number.bit_width() > 8 * size { fail mistake("{key}={word} is wider than the field") }
  number
}

fn Options.endian(edit self, usual: Endian) -> Endian fails Mistake {
  words.endian(@value("endian") else return usual)
}

fn Options.items(edit self, usual: Endian) -> Items fails Mistake {
  size = if @value("item") is some(word) { words.offset(word) } else { 1 }
  Items {
    size: ItemSize.of(size) else fail mistake("an item has 1, 2, 4 or 8 bytes, not {size}"),
    endian: @endian(usual),
  }
}

fn Options.checksum(edit self, size: Size, usual: Endian) -> Checksum fails Mistake {
  finish: Finish = match (@flag("invert"), @flag("negate")) {
    (false, false) => :plain
    (true, false) => :invert
    (false, true) => :negate
    (true, true) => fail mistake("invert and negate can't be used together")
  }

  Checksum { items: @items(usual), init: @number("init", size) else 0, finish }
}

fn Options.crc_model(edit self, width: crcs.Width) -> crcs.Model fails Mistake {
  crcs.Model {
    width,
    poly: u32(@number("poly", width) else fail mistake("crc needs a polynomial, as in poly=0x07")),
    init: u32(@number("init", width) else 0),
    is_reflected: @flag("reflect"),
    xorout: u32(@number("xorout", width) else 0),
  }
}

pub fn Options.is_self_zero(edit self) -> Bool fails Mistake {
  value = @value("self") else return false
  if value != "zero" {
    fail mistake("the only value for self is zero, not '{value}'")
  }

  true
}

pub fn Options.check_all_read(self, owner: Str) fails Mistake {
  for key, _ in @unread { fail mistake("{owner} has no option '{key}'") }
}

// What all the fields of a layout share: the byte order, and the tables of their CRCs.
pub type Reader { endian: Endian, calculators: crcs.Calculators }

pub fn Reader.new(endian: Endian) -> Reader { Reader { endian, calculators: crcs.Calculators() } }

// Reads the method of a field that has `size` bytes.
pub fn Reader.method(edit self, word: Str, size: Size, edit options: Options) -> Method
    fails Mistake {
  match word {
    "mirror" => :mirror(options.flag("invert"))
    "total" => {
      check_size(word, size, 1, 8)
      :total(options.items(@endian), options.flag("signed"))
    }
    "sum" => {
      check_size(word, size, 1, 8)
      :sum(options.checksum(size, @endian))
    }
    "xor" => {
      checksum = options.checksum(size, @endian)
      check_size("xor with item={checksum.items.size}", size, checksum.items.size)
      :xor(checksum)
    }
    "internet" => {
      check_size(word, size, 2)
      :internet
    }
    "sha256" => {
      check_size(word, size, 32)
      :sha256
    }
    "crc" => {
      check_size(word, size, 1, 4)
      @crc(options.crc_model(size), edit options)
    }
    else => {
      model = crcs.preset(word) else fail mistake("'{word}' isn't a method. {method_list()}")
      check_size(word, size, model.width)
      @crc(model, edit options)
    }
  }
}

fn Reader.crc(edit self, model: crcs.Model, edit options: Options) -> Method fails Mistake {
  :crc(@calculators.for_model(model), options.endian(@endian))
}

fn method_list() -> Text {
  "The methods are mirror, total, sum, xor, internet, sha256, crc, {crcs.preset_words().join(", ")}"
}

fn check_size(what: Str, size: Size, least: Size, greatest: Size? = none) fails Mistake {
  if least <= size <= (greatest else least) { return }
  wanted = if greatest is some(most) {
    "{least} to {most} bytes"
  } else {
    least.with_noun("byte", "bytes")
  }

  fail mistake("{what} needs a field of {wanted}, but this one has {size}")
}

pub fn check_inputs(method: Method, size: Size, inputs: [Input]) fails Mistake {
  match method {
    :mirror(_) => {
      if inputs.any(input => input.record is not none) {
        fail mistake("a mirror can't have [used]")
      }

      [source] = inputs else fail mistake("a mirror copies just one range")
      check_size("a mirror of {source.range}", size, source.range.size())
    }
    :total(items, _) => check_whole_items(items, inputs)
    :sum(checksum) | :xor(checksum) => check_whole_items(checksum.items, inputs)
    :crc(_, _) | :internet | :sha256 => {}
  }
}

fn check_whole_items(items: Items, inputs: [Input]) fails Mistake {
  if inputs.first_where(input => input.range.size() % items.size != 0) is some(ragged) {
    fail mistake("{ragged.range} isn't a whole number of {items.size}-byte items")
  }
}
