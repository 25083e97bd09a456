// Compares repairs of random layouts with a model that shares no code with them. The model knows
// nothing about order: it recalculates every field until none changes.
import random
import ./explain
import ./mirrors { Conflicts }
import ./parse { parse_layout }
import ./repair { History }

const block_size = 48

table Kind | words: Str {
  mirror   | "mirror of INPUTS with"
  inverted | "mirror of INPUTS with invert"
  total    | "total of INPUTS with self=zero"
  sum      | "sum of INPUTS with self=zero negate endian=big"
  xor      | "xor of INPUTS with self=zero init=0x5a"
  crc      | "crc8-smbus of INPUTS with self=zero"
}

data Rule { kind: Kind, start: Size, size: Size, inputs: List<(Size, Size)> }

fn Rule.is_mirror(self) -> Bool { @kind is :mirror | :inverted }

fn Rule.own(self, block: [u8]) -> [u8] { block[@start..@start + @size] }

fn Rule.covered(self, block: [u8]) -> List<u8> {
  var bytes = List<u8>()
  for (start, end) in @inputs {
    for at in start..end {
      bytes.push(if @start <= at < @start + @size { 0 } else { block[at] })
    }
  }

  bytes
}

fn Rule.expected(self, block: [u8]) -> List<u8> {
  bytes = @covered(block)
  total = bytes.sum(byte => Int(byte))
  match @kind {
    :mirror => bytes
    :inverted => bytes.map(byte => 255 - byte)
    :total => [u8(total % 256), u8(total / 256)]
    :sum => [u8((-total).floor_mod(65536) / 256), u8((-total).floor_mod(256))]
    :xor => {
      var combined = u8(0x5a)
      for byte in bytes { combined ^= byte }
      [combined]
    }
    :crc => {
      var register = u8(0)
      for byte in bytes {
        register ^= byte
        for _ in 0..8 {
          register = (register <<% 1) ^ if register >= 128 { 7 } else { 0 }
        }
      }

      [register]
    }
  }
}

fn Rule.line(self) -> Text {
  inputs = @inputs.map(((start, end)) => "{start}..{end}").join(", ")
  "f{@start} at {@start}+{@size} = {@kind.words.replace("INPUTS", inputs)}"
}

// Makes rules without a cycle, since none is placed where an earlier one reads. They're then
// shuffled.
fn random_rules(edit rng: random.Rng) -> List<Rule> {
  var rules = List<Rule>(), is_taken = List.filled(block_size, false)
  for _ in 0..40 {
    kind = Kind.all[rng.below(Kind.all.size)]
    size = match kind {
      :mirror | :inverted => 1 + rng.below(4)
      :total | :sum => 2
      :xor | :crc => 1
    }

    start = rng.below(block_size - size + 1)
    var rule = Rule { kind, start, size, inputs: [] }
    for _ in 0..if rule.is_mirror() { 1 } else { 1 + rng.below(2) } {
      length = if rule.is_mirror() { size } else { 1 + rng.below(6) }
      from = rng.below(block_size - length + 1)
      rule.inputs.push((from, from + length))
    }

    if is_taken[start..start + size].has(true) { continue }
    if rule.is_mirror() and (rule.inputs[0].0 - start).abs() < size { continue }
    is_taken[start..start + size].fill(true)
    for (from, to) in rule.inputs { is_taken[from..to].fill(true) }
    rules.push(rule)
  }

  rng.shuffle(edit rules)
  rules
}

fn settled(rules: [Rule], take block: List<u8>) -> List<u8> {
  while rules.first_where(each => each.own(block) != each.expected(block)[..]) is some(rule) {
    for index, byte in rule.expected(block) { block[rule.start + index] = byte }
  }

  block
}

// Returns the addresses of the mirrors that stop the repair, in order.
fn disputed(rules: [Rule], history: History, edited: [u8]) -> List<Size> {
  mirrors = rules.filter(rule => rule.is_mirror()).sorted_by(rule => rule.start)
  differing = mirrors.filter(rule => rule.own(edited) != rule.expected(edited)[..])
  match history {
    :sources_are_right => []
    :unknown => differing.map(rule => rule.start)
    :original(original) => {
      touched = differing.filter(rule => rule.own(edited) != rule.own(original))
      both = touched.filter(rule => rule.covered(edited) != rule.covered(original))
      if not both.is_empty() { return both.map(rule => rule.start) }
      repaired = settled(rules, edited)
      touched.filter(rule => rule.own(repaired) != rule.own(edited)).map(rule => rule.start)
    }
  }
}

fn compare_with_model(seed: Int) {
  var rng = random.new(seed)
  rules = random_rules(edit rng)
  layout = parse_layout(rules.map(rule => rule.line()).join("\n"))
  original = settled(rules, List.filled_by(block_size, _ => u8(rng.below(256))))

  // Few values are used, so that two copies sometimes get the same edit.
  var edited = copy original
  for _ in 0..rng.below(6) { edited[rng.below(block_size)] = u8(rng.below(2)) }

  for history in [History.original(original), :unknown, :sources_are_right] {
    repaired = repair.repair(layout, edited, history) catch Conflicts(found) {
      starts = found.fields.map(index => layout.fields[index].place.start)
      expect not starts.is_empty() and starts == disputed(rules, history, edited)
      continue
    }

    expect disputed(rules, history, edited).is_empty()
    expect repaired == settled(rules, edited)
    expect repair.second_run_changes_nothing(layout, edited, history)

    explanation = explain.changes(layout, original, edited, repaired)
    for rule in rules {
      is_explained = explanation.text.contains("f{rule.start} at ")
      expect is_explained == (rule.own(repaired) != rule.own(edited))
    }
  }
}

test "a repair agrees with the model" (seed: u32) { compare_with_model(seed) }

test "a repair agrees with the model on a fixed set of layouts" {
  for seed in 0..300 { compare_with_model(seed) }
}
