// The model's layouts: random rules, and what each one's bytes should be, in the slow and obvious
// way. It shares no code with the program, apart from the library's SHA-256.
import random
import sha256

pub const block_size = 96

pub type Kind = mirror | total | sum | xor | crc | internet | sha256

// A record that can be empty, since its table has `blank`.
pub data Erasable { name: Text, start: Size, end: Size, blank: u8 }

pub fn Erasable.is_empty(self, block: [u8]) -> Bool {
  block[@start..@end].count(byte => byte == @blank) == @end - @start
}

// An option that its kind doesn't have is ignored.
pub data Rule {
  kind: Kind,
  start: Size,
  size: Size,
  inputs: List<(Size, Size)>,
  is_self_zero: Bool,
  item: Size,
  is_big: Bool,
  is_signed: Bool,
  is_inverted: Bool,
  is_negated: Bool,
  is_reflected: Bool,
  init: i128,
  poly: i128,
  xorout: i128,
  shown_name: Text? = none,  // How reports show it, if it wasn't written out by hand.
  shown_formula: Text? = none,
  record: Erasable? = none,
  input_records: List<Erasable?> = [],  // The record of each input that came from [used].
}

pub fn Rule.name(self) -> Text { @shown_name else "f{@start}" }

// Leaves out the rules of the block's empty records.
pub fn used_in(rules: [Rule], block: [u8]) -> List<Rule> {
  rules.filter(rule => rule.record?.is_empty(block) != true)
}

pub fn Rule.has(self, at: Int) -> Bool { @start <= at < @start + @size }

pub fn Rule.own(self, block: [u8]) -> [u8] { block[@start..@start + @size] }

pub fn Rule.covered(self, block: [u8]) -> List<u8> {
  var bytes = List<u8>()
  for index, (start, end) in @inputs {
    if @input_records.get(index) is some(some(record)) and record.is_empty(block) { continue }
    for at in start..end {
      bytes.push(if @has(at) { 0 } else { block[at] })
    }
  }

  bytes
}

// How many numbers `size` bytes can hold.
fn value_count(size: Size) -> i128 { i128(1) << (8 * size) }

fn decode(bytes: [u8], is_big: Bool) -> i128 {
  var number = i128(0)
  for byte in if is_big { copy bytes } else { bytes.reversed() } { number = number * 256 + byte }
  number
}

// Returns the number's low bytes, in two's complement.
fn encode(number: i128, size: Size, is_big: Bool) -> List<u8> {
  bytes = List.filled_by(size, index => u8.wrap(number >> (8 * index)))
  if is_big { bytes.reversed() } else { bytes }
}

fn Rule.items(self, block: [u8]) -> List<i128> {
  @covered(block).chunks(@item).map(item => decode(item, @is_big))
}

fn Rule.total(self, block: [u8]) -> i128 {
  var total = i128(0)
  for number in @items(block) {
    is_negative = @kind is :total and @is_signed and number >= value_count(@item) / 2
    total += if is_negative { number - value_count(@item) } else { number }
  }

  total
}

// Returns a total that's too large or too small for its bytes.
pub fn Rule.overflow(self, block: [u8]) -> i128? {
  if @kind is not :total { return none }
  (total, count) = (@total(block), value_count(@size))
  fits = if @is_signed { -count <= 2 * total < count } else { total < count }
  if fits { none } else { total }
}

fn Rule.finished(self, number: i128) -> List<u8> {
  encode(
    if @is_inverted { -number - 1 } else if @is_negated { -number } else { number },
    @size,
    @is_big,
  )
}

// Divides by the polynomial a bit at a time.
fn Rule.crc(self, block: [u8]) -> i128 {
  (bits, count) = (8 * @size, Int(value_count(@size)))
  var register = Int(@init)
  for byte in @covered(block) {
    for step in 0..8 {
      bit = (Int(byte) >> if @is_reflected { step } else { 7 - step }) & 1
      register = (register * 2 % count) ^ if register >> (bits - 1) == bit { 0 } else { Int(@poly) }
    }
  }

  var output = 0
  for bit in 0..bits {
    output |= ((register >> bit) & 1) << if @is_reflected { bits - 1 - bit } else { bit }
  }

  output ^ Int(@xorout)
}

// Adds each carry back in as it comes.
fn internet(bytes: [u8]) -> List<u8> {
  var sum = 0
  for at, byte in bytes {
    sum += Int(byte) * if at % 2 == 0 { 256 } else { 1 }
    if sum > 0xffff { sum -= 0xffff }
  }

  encode(0xffff - sum, 2, is_big: true)
}

// For a total that overflows, this is its low bytes.
pub fn Rule.expected(self, block: [u8]) -> List<u8> {
  match @kind {
    :mirror => @covered(block).map(byte => if @is_inverted { 255 - byte } else { byte })
    :total => encode(@total(block), @size, @is_big)
    :sum => @finished(@total(block) + @init)
    :xor => {
      var combined = u64(@init)
      for number in @items(block) { combined ^= u64(number) }
      @finished(combined)
    }
    :crc => encode(@crc(block), @size, @is_big)
    :internet => internet(@covered(block))
    :sha256 => copy sha256.sha256(@covered(block))[..]
  }
}

pub fn Rule.holds(self, block: [u8]) -> Bool {
  @own(block) == @expected(block)[..] and @overflow(block) is none
}

pub fn Rule.formula(self) -> Text { @shown_formula else @plain_formula() }

fn Rule.plain_formula(self) -> Text {
  "{@kind.name} of {@inputs.map(((start, end)) => "{start}..{end}").join(", ")}"
}

fn word_if(is_set: Bool, word: Str) -> Str {
  if is_set { word } else { "" }
}

pub fn Rule.options(self, is_usually_big: Bool) -> Text {
  endian = word_if(@is_big != is_usually_big, if @is_big { "endian=big" } else { "endian=little" })
  finish = if @is_inverted { "invert" } else { word_if(@is_negated, "negate") }
  options: Text = match @kind {
    :mirror => word_if(@is_inverted, "invert")
    :total => "item={@item} {endian} {word_if(@is_signed, "signed")}"
    :sum | :xor => "item={@item} {endian} init={@init} {finish}"
    :crc =>
      "poly={@poly} init={@init} xorout={@xorout} {endian} {word_if(@is_reflected, "reflect")}"
    :internet | :sha256 => ""
  }

  "{options} {word_if(@is_self_zero, "self=zero")}"
}

// Writes each rule out by hand.
pub fn layout_text(rules: [Rule], is_usually_big: Bool) -> Text {
  lines = List.filled_by(rules.size, index => {
    rule = rules[index]
    name: Text = if rule.shown_name is none { rule.name() } else { "g{index}" }
    "{name} at {rule.start}+{rule.size} = {rule.plain_formula()} with {rule.options(is_usually_big)}"
  })

  lines.join("\n") + word_if(is_usually_big, "\nendian big")
}

pub fn coin(edit rng: random.Rng) -> Bool { rng.below(2) == 0 }

// The bytes at which a number carries or changes sign.
const edges: [u8; 5] = [0, 1, 0x7f, 0x80, 0xff]

pub fn random_byte(edit rng: random.Rng) -> u8 {
  if coin(edit rng) { edges[rng.below(edges.size)] } else { u8(rng.below(256)) }
}

fn random_number(edit rng: random.Rng, size: Size) -> i128 {
  decode(List.filled_by(min(size, 8), _ => random_byte(edit rng)), is_big: false)
}

pub fn random_rule(edit rng: random.Rng) -> Rule {
  kind = Kind.all[rng.below(Kind.all.size)]
  item = if kind is :total | :sum | :xor { 1 << rng.below(4) } else { 1 }
  size = match kind {
    :mirror => 1 + rng.below(if coin(edit rng) { 4 } else { 20 })
    :total => max(min(item + rng.below(5), 8) - Int(rng.below(8) == 0), 1)  // Most totals fit.
    :sum => 1 + rng.below(8)
    :xor => item
    :crc => 1 + rng.below(4)
    :internet => 2
    :sha256 => 32
  }

  start = rng.below(block_size - size + 1)
  inputs = List.filled_by(if kind is :mirror { 1 } else { 1 + rng.below(3) }, _ => {
    length = if kind is :mirror { size } else { item * (1 + rng.below(16 / item)) }
    from = rng.below(block_size - length + 1)
    (Size(from), Size(from + length))
  })

  Rule {
    kind,
    start,
    size,
    inputs,
    is_self_zero: kind is not :mirror and coin(edit rng),
    item,
    is_big: coin(edit rng),
    is_signed: coin(edit rng),
    is_inverted: coin(edit rng),
    is_negated: coin(edit rng),
    is_reflected: coin(edit rng),
    init: random_number(edit rng, size),
    poly: random_number(edit rng, size),
    xorout: random_number(edit rng, size),
  }
}

pub fn Rule.covers(self, other: Rule) -> Bool {
  @inputs.any(((start, end)) => start < other.start + other.size and other.start < end)
}

pub fn Rule.used_records(self) -> List<Erasable> {
  @input_records.filter_map(record => copy record)
}

// Whether the other's bytes may decide which inputs this one leaves out.
pub fn Rule.watches(self, other: Rule) -> Bool {
  @used_records().any(record => other.record == record)
}

// Makes rules without a cycle, since none is placed where an earlier one reads. They're then
// shuffled.
pub fn random_rules(edit rng: random.Rng) -> List<Rule> {
  var rules = List<Rule>(), is_taken = List.filled(block_size, false)
  for _ in 0..60 {
    rule = random_rule(edit rng)
    if is_taken[rule.start..rule.start + rule.size].has(true) { continue }
    if rule.covers(rule) and not rule.is_self_zero { continue }
    is_taken[rule.start..rule.start + rule.size].fill(true)
    for (from, to) in rule.inputs { is_taken[from..to].fill(true) }
    rules.push(rule)
  }

  rng.shuffle(edit rules)
  rules
}

test "the model's CRC and Internet checksum give the published values" {
  var rng = random.new(0)
  modbus = Rule {
    ..random_rule(edit rng),
    kind: :crc,
    start: 9,
    size: 2,
    inputs: [(0, 9)],
    is_big: true,
    is_reflected: true,
    init: 0xffff,
    poly: 0x8005,
    xorout: 0,
  }

  expect modbus.expected("123456789??") == [0x4b, 0x37]
  expect internet([0, 1, 0xf2, 3, 0xf4, 0xf5, 0xf6, 0xf7]) == [0x22, 0x0d]
}
