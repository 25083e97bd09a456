// The model's layouts with tables. Each has its text, and the rules that it stands for.
import random
import ./rules { Rule, Erasable, block_size, coin, random_byte, random_rule }

pub data Grid { name: Text, start: Size, size: Size, count: Size, stride: Size, blank: u8? }

pub fn Grid.record(self, number: Size) -> (Size, Size) {
  (@start + number * @stride, @start + number * @stride + @size)
}

fn Grid.erasable(self, number: Size) -> Erasable? {
  (start, end) = @record(number)
  Erasable { name: "{@name}[{number}]", start, end, blank: try @blank }
}

// If it keeps zeros, its blank is 0, and so is each check of zeros. A repair can then empty a
// record.
pub data Draft {
  grids: List<Grid>,
  keeps_zeros: Bool,
  lines: List<Text> = [],
  rules: List<Rule> = [],
}

pub fn Draft.text(self) -> Text { @lines.join("\n") }

pub fn Draft.erasables(self) -> List<Erasable> {
  @grids.flat_map(
    grid => List.filled_by(grid.count, number => number).filter_map(number => grid.erasable(number))
  )
}

// Whether a rule has a byte of an erasable record that isn't its own, or mirrors one from outside
// its own.
pub fn Draft.breaks_blank_rules(self, rule: Rule) -> Bool {
  if rule.kind is :mirror and rule.record is some(own) {
    if rule.inputs[0].0 < own.start or rule.inputs[0].1 > own.end { return true }
  }

  @erasables().any(
    record => rule.record != record
      and rule.start < record.end
      and record.start < rule.start + rule.size
  )
}

// An input's word, and for each field of its line, how it's shown and which ranges it stands for.
data Input {
  word: Text,
  shown: List<Text>,
  ranges: List<List<(Size, Size)>>,
  records: List<Erasable?>? = none,
}

fn constant(word: Str, ranges: [(Size, Size)], count: Size) -> Input {
  Input { word, shown: List.filled(count, copy word), ranges: List.filled(count, copy ranges) }
}

fn in_each_record(grid: Grid, offset: Size, size: Size) -> List<(Size, Size)> {
  List.filled_by(grid.count, number => {
    start = grid.record(number).0 + offset
    (Size(start), Size(start + size))
  })
}

// Makes an input for a part of `own`, or else for an ordinary field. Most have the wanted size. It
// adds any line that declares the input.
fn random_input(
  edit rng: random.Rng,
  grids: [Grid],
  own: Grid?,
  wanted: Size,
  edit lines: List<Text>,
) -> Input {
  (count, name) = (own?.count else 1, "n{lines.size}")
  grid = if own is some(same) and rng.below(4) > 0 { same } else { grids[rng.below(grids.size)] }
  if rng.below(16) == 0 {
    return constant(grid.name, [(grid.start, grid.record(grid.count - 1).1)], count)
  }

  if rng.below(8) == 0 {
    start = rng.below(block_size - wanted + 1)
    lines.push("{name} at {start}+{wanted}")
    return constant(name, [(start, start + wanted)], count)
  }

  size = if rng.below(6) == 0 { grid.size } else { min(wanted, grid.size) }
  offset = rng.below(grid.size - size + 1)
  ranges = in_each_record(grid, offset, size)
  if own == grid and coin(edit rng) {
    shown = ranges.map(((start, end)) => "0x{start.hex(2)}..0x{end.hex(2)}")
    return Input { word: "{offset}+{size}", shown, ranges: ranges.map(range => [range]) }
  }

  part: Text = if size == grid.size { "" } else { ".{name}" }
  if size < grid.size { lines.push("{grid.name}[]{part} at {offset}+{size}") }
  if own?.count == grid.count and rng.below(4) > 0 {
    shown = List.filled_by(count, number => "{grid.name}[{number}]{part}")
    return Input { word: "{grid.name}[]{part}", shown, ranges: ranges.map(range => [range]) }
  }

  if own is none and grid.blank is not none and rng.below(4) > 0 {
    records = List.filled_by(grid.count, number => grid.erasable(number))
    return Input { ..constant("{grid.name}[used]{part}", ranges, count), records }
  }

  if own is none and coin(edit rng) { return constant("{grid.name}[*]{part}", ranges, count) }
  number = rng.below(grid.count)
  constant("{grid.name}[{number}]{part}", [ranges[number]], count)
}

// Returns the draft with one more derived line, or none if its sizes don't suit its method.
fn Draft.with_random_line(self, edit rng: random.Rng) -> Draft? {
  own: Grid? = if rng.below(4) == 0 { none } else { @grids[rng.below(@grids.size)] }
  var rule = random_rule(edit rng)
  if @keeps_zeros {
    if rule.kind is :internet | :sha256 { return none }
    (rule.init, rule.xorout, rule.is_inverted) = (0, 0, false)
  }

  room = own?.size else block_size
  if rule.size > room { return none }

  var lines = copy @lines, inputs = List<Input>()
  for (start, end) in rule.inputs {
    wanted = if rule.kind is :mirror { end - start } else { rule.item * (1 + rng.below(2)) }
    inputs.push(random_input(edit rng, @grids, own, wanted, edit lines))
  }

  sizes = inputs.flat_map(input => input.ranges[0].map(((start, end)) => end - start))
  if sizes.any(size => size % rule.item != 0) { return none }
  if rule.kind is :mirror and sizes != [rule.size] { return none }
  if rule.kind is :mirror and inputs[0].records is not none { return none }

  (offset, name) = (rng.below(room - rule.size + 1), "x{lines.size}")
  formula = "{rule.kind.name} of {inputs.map(input => copy input.word).join(", ")}"
  prefix: Text = if own is some(grid) { "{grid.name}[]." } else { "" }
  lines.push("{prefix}{name} at {offset}+{rule.size} = {formula} with {rule.options(false)}")

  added = List.filled_by(own?.count else 1, number => Rule {
    ..rule,
    start: offset + (own?.record(number).0 else 0),
    inputs: inputs.flat_map(input => copy input.ranges[number]),
    shown_name: if own is some(grid) { "{grid.name}[{number}].{name}" } else { name },
    shown_formula: "{rule.kind.name} of {inputs.map(input => copy input.shown[number]).join(", ")}",
    record: if own is some(grid) { grid.erasable(number) } else { none },
    input_records: inputs.flat_map(input => input.records else input.ranges[number].map(_ => none)),
  })

  Draft { grids: @grids, keeps_zeros: @keeps_zeros, lines, rules: @rules + added }
}

// Whether each rule from `first` on is placed where no earlier one reads or writes, or looks for an
// empty record.
fn are_in_order(rules: [Rule], first: Size) -> Bool {
  for index in first..rules.size {
    rule = rules[index]
    if rule.covers(rule) and not rule.is_self_zero { return false }
    if rules[..index].any(
      other => other.covers(rule)
        or other.watches(rule)
        or other.has(rule.start)
        or rule.has(other.start)
    ) {
      return false
    }
  }

  true
}

// The tables often have the same count. They may be in each other's gaps, or even overlap.
fn random_grids(edit rng: random.Rng, keeps_zeros: Bool) -> List<Grid> {
  usual_count = 1 + rng.below(3)
  List.filled_by(1 + rng.below(3), index => {
    count = if coin(edit rng) { usual_count } else { 1 + rng.below(3) }
    size = 2 + rng.below(if coin(edit rng) { 4 } else { 24 })
    stride = size + if coin(edit rng) { 0 } else { rng.below(8) }
    start = rng.below(block_size - (count - 1) * stride - size + 1)
    Grid {
      name: "t{index}",
      start,
      size,
      count,
      stride,
      blank: if keeps_zeros { 0 } else if coin(edit rng) { random_byte(edit rng) } else { none },
    }
  })
}

fn Grid.line(self) -> Text {
  stride: Text = if @stride == @size { "" } else { "stride={@stride}" }
  blank: Text = if @blank is some(byte) { "blank={byte}" } else { "" }
  "{@name} at {@start}+{@size} times {@count} with {stride} {blank}"
}

// Makes a layout that has no fault, apart from any that `wild_count` more lines bring.
pub fn random_draft(edit rng: random.Rng, wild_count: Size = 0) -> Draft {
  keeps_zeros = rng.below(4) == 0
  grids = random_grids(edit rng, keeps_zeros)
  var draft = Draft { grids, keeps_zeros, lines: grids.map(grid => grid.line()) }
  for _ in 0..40 {
    longer = draft.with_random_line(edit rng) else continue
    if longer.rules.any(rule => longer.breaks_blank_rules(rule)) { continue }
    if are_in_order(longer.rules, draft.rules.size) { draft = longer }
  }

  if draft.rules.is_empty() { return random_draft(edit rng, wild_count) }
  for _ in 0..wild_count { draft = draft.with_random_line(edit rng) else continue }
  rng.shuffle(edit draft.lines)
  draft
}
