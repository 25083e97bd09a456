// Reads a layout's text. A line is one of these, and lines may come in any order:
//
//     size NUMBER
//     endian big|little
//     NAME at RANGE
//     NAME at RANGE = METHOD of INPUT, ... [with OPTION ...]
//     NAME at RANGE times COUNT [with OPTION ...]
//
// A part of every record is declared like a field, by the name TABLE[].PART. An input is a range, a
// name, or records or their parts, as in TABLE[3].PART or TABLE[used]. # begins a comment.
import ./blanks
import ./field { Field, Method }
import ./input { Input }
import ./layout { Layout, Named }
import ./methods
import ./names { Names, Skippable }
import ./selection { Selection, Target }
import ./sums { Endian }
import ./tables { Count, Table, max_count }
import ./words { Mistake, mistake }

const separators = ascii_set(" \t,")

pub data InvalidLine { line_number: Int, message: Text }

// An empty layout would call every block sealed, so it's taken for a mistake.
pub data NoFields {}

// What the first pass over the lines finds, which a formula on any line may need.
type Declarations { names: Names = Names(), size: Size? = none, endian: Endian? = none }

pub fn parse_layout(text: Str) -> Layout {
  var declared = Declarations {}
  each_line(text, (_, line) => declared.add(line))

  // Each part is checked on its own line, before a line that uses it could be blamed.
  if not declared.names.parts.is_empty() {
    each_line(text, (_, line) => {
      if line is [name, "at", ..] and names.is_part(name) { _ = declared.names.target(name) }
    })
  }

  var reader = methods.Reader(declared.endian else :little), fields = List<Field>()
  var skippable = Skippable()
  var line_numbers = List<Int>()  // Where each field was declared.
  each_line(text, (line_number, line) => {
    [name, "at", _, "=", ..] = line else return
    formula = Formula(line[4..])
    target = declared.names.target(name)
    selections =
      formula.inputs.map(word => declared.names.selection(word, target.owner(), edit skippable))
    add_fields(edit fields, target, formula, selections, edit reader)
    line_numbers.grow_to(fields.size, line_number)
  })

  if fields.is_empty() { fail NoFields {} }
  all_tables = declared.names.tables.values()
  if blanks.first_intrusion(fields, all_tables) is some(found) {
    fail InvalidLine { line_number: line_numbers[found.index], message: found.message }
  }

  named = declared.names.places.map((name, place) => Named { name, place })
  Layout(fields, declared.size, all_tables, skippable.records, named)
}

// Passes on each line's number and words, and adds that number to any mistake in them.
fn each_line(text: Str, handle: fn(Int, [Str]) fails Mistake) fails InvalidLine {
  for index, line in text.lines() {
    handle(index + 1, words_of(line)) catch e {
      fail InvalidLine { line_number: index + 1, message: e.message }
    }
  }
}

fn words_of(line: Str) -> List<Str> fails Mistake {
  // An editor may show what follows one of these as a new line, though a comment would hide it.
  if line.chars.any(char => char is '\r' | '\u{b}' | '\u{c}' | '\u{85}' | '\u{2028}' | '\u{2029}') {
    fail mistake("it has a line break that isn't LF or CR LF")
  }

  var found = line.cut('#').0.split_in(separators)
  found.retain(word => not word.is_empty())
  found
}

fn Declarations.add(edit self, line: [Str]) fails Mistake {
  match line {
    [] => {}
    ["size", word] => {
      if @size is not none { fail mistake("the size is given twice") }
      @size = words.offset(word)
    }
    ["endian", word] => {
      if @endian is not none { fail mistake("the byte order is given twice") }
      @endian = words.endian(word)
    }
    [name, "at", range] | [name, "at", range, "=", ..] => @names.add(name, range)
    [name, "at", range, "times", count] | [name, "at", range, "times", count, "with", ..] =>
      @names.add_table(
        read_table(name, @names.tables.size, range, count, line[min(6, line.size)..])
      )
    [_, "at", _, "times", ..] => fail mistake("expected NAME at RANGE times COUNT")
    else => fail mistake("expected NAME at RANGE, or NAME at RANGE = METHOD of RANGE")
  }
}

fn read_table(name: Str, index: Size, range: Str, count_word: Str, option_words: [Str]) -> Table
    fails Mistake {
  first = words.range(range)
  count = Count.of(words.number(count_word))
    else fail mistake("a table has 1 to {max_count.with_commas()} records, not {count_word}")

  var options = methods.Options(option_words)
  stride = if options.value("stride") is some(word) { words.offset(word) } else { first.size() }
  blank: u8? = if options.value("blank") is some(word) { words.byte(word) } else { none }
  options.check_all_read("a table")
  if stride < first.size() {
    fail mistake(
      "the stride is {stride}, but a record has {first.size().with_noun("byte", "bytes")}"
    )
  }

  if Size.of(i128(stride) * (count - 1) + first.end) is none {
    fail mistake("the table is too large")
  }

  Table { name, index, first, count, stride, blank }
}

// The words after a field's equals sign.
data Formula { method: Str, inputs: [Str], options: [Str] }

fn Formula.new(line: [Str]) -> Formula fails Mistake {
  options_start = line.find("with") else line.size
  [method, "of", _, ..] =
    line[..options_start] else fail mistake("expected METHOD of RANGE after the =")

  Formula {
    method,
    inputs: line[2..options_start],
    options: line[min(options_start + 1, line.size)..],
  }
}

// Returns the method of a field of this size, and whether it reads itself as zero.
fn Formula.read_method(self, size: Size, edit reader: methods.Reader) -> (Method, Bool)
    fails Mistake {
  var options = methods.Options(@options)
  method = reader.method(@method, size, edit options)
  is_self_zero = method is not :mirror(_) and options.is_self_zero()
  options.check_all_read(@method)
  (method, is_self_zero)
}

// Adds an ordinary line's field, or a derived part's field in each record.
fn add_fields(
  edit fields: List<Field>,
  target: Target,
  formula: Formula,
  selections: [Selection],
  edit reader: methods.Reader,
) fails Mistake {
  size = target.place(0).size()
  (method, is_self_zero) = formula.read_method(size, edit reader)
  for number in 0..target.count() {
    var inputs = List<Input>(), shown: Text = "{formula.method} of "
    inputs.reserve(selections.size)
    for position, selection in selections {
      selection.add_inputs(number, edit inputs)
      if position > 0 { shown.add(", ") }
      selection.add_word(number, edit shown)
    }

    // The sizes are the same in every record, so a method that suits the first suits them all.
    if number == 0 { methods.check_inputs(method, size, inputs) }
    field = Field {
      name: target.name(number),
      place: target.place(number),
      method,
      inputs,
      is_self_zero,
      formula: shown,
      part_of: target.record(number),
    }

    if target.owner() is some(records) { blanks.check_mirror(records, number, field) }
    fields.push(field)
  }
}
