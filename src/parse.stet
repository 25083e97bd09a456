// Reads a layout's text. A line is one of these, and lines may come in any order:
//
//     size NUMBER
//     endian big|little
//     NAME at RANGE
//     NAME at RANGE = METHOD of INPUT, ... [with OPTION ...]
//     NAME at RANGE times COUNT [with OPTION ...]
//
// An input is a range, a name or some of a table's records, and # begins a comment.
import ./field { Field }
import ./layout { Layout }
import ./methods
import ./names { Names }
import ./span { Span }
import ./sums { Endian }
import ./tables { Count, Table, max_count }
import ./words { Mistake, mistake }

const separators = ascii_set(" \t,")

pub data InvalidLine { line_number: Int, message: Text }

// An empty layout would call every block sealed, so it's taken for a mistake.
pub data NoFields {}

// What the first pass over the lines finds, which a formula on any line may need.
type Declarations { names: Names = Names(), size: Size? = none, endian: Endian? = none }

pub fn parse_layout(text: Str) -> Layout {
  var declared = Declarations {}
  each_line(text, line => declared.add(line))

  var reader = methods.Reader(declared.endian else :little), fields = List<Field>()
  each_line(text, line => {
    if line is [name, "at", _, "=", ..] {
      fields.push(declared.read_field(name, line[4..], edit reader))
    }
  })

  if fields.is_empty() { fail NoFields {} }
  Layout(fields, declared.size, declared.names.tables.values())
}

// Passes on each line's words, and adds the line's number to any mistake in them.
fn each_line(text: Str, handle: fn([Str]) fails Mistake) fails InvalidLine {
  for index, line in text.lines() {
    handle(words_of(line)) catch e {
      fail InvalidLine { line_number: index + 1, message: e.message }
    }
  }
}

fn words_of(line: Str) -> List<Str> fails Mistake {
  // An editor may show what follows one of these as a new line, though a comment would hide it.
  if line.chars.any(char => char is '\r' | '\u{b}' | '\u{c}' | '\u{85}' | '\u{2028}' | '\u{2029}') {
    fail mistake("it has a line break that isn't LF or CR LF")
  }

  line.cut('#').0.split_in(separators).filter(word => not word.is_empty())
}

fn Declarations.add(edit self, line: [Str]) fails Mistake {
  match line {
    [] => {}
    ["size", word] => {
      if @size is not none { fail mistake("the size is given twice") }
      @size = words.offset(word)
    }
    ["endian", word] => {
      if @endian is not none { fail mistake("the byte order is given twice") }
      @endian = words.endian(word)
    }
    [name, "at", range] | [name, "at", range, "=", ..] => @names.add(name, range)
    [name, "at", range, "times", count] | [name, "at", range, "times", count, "with", ..] =>
      @names.add_table(read_table(name, range, count, line[min(6, line.size)..]))
    [_, "at", _, "times", ..] => fail mistake("expected NAME at RANGE times COUNT")
    else => fail mistake("expected NAME at RANGE, or NAME at RANGE = METHOD of RANGE")
  }
}

fn read_table(name: Str, range: Str, count_word: Str, option_words: [Str]) -> Table fails Mistake {
  first = words.range(range)
  count = Count.of(words.number(count_word))
    else fail mistake("a table has 1 to {max_count.with_commas()} records, not {count_word}")

  var options = methods.Options(option_words)
  stride = if options.value("stride") is some(word) { words.offset(word) } else { first.size() }
  options.check_all_read("a table")
  if stride < first.size() {
    fail mistake(
      "the stride is {stride}, but a record has {first.size().with_noun("byte", "bytes")}"
    )
  }

  if Size.of(i128(stride) * (count - 1) + first.end) is none {
    fail mistake("the table is too large")
  }

  Table { name, first, count, stride }
}

// Reads the words after a field's equals sign.
fn Declarations.read_field(self, name: Str, formula: [Str], edit reader: methods.Reader) -> Field
    fails Mistake {
  options_start = formula.find("with") else formula.size
  [method_word, "of", _, ..] =
    formula[..options_start] else fail mistake("expected METHOD of RANGE after the =")

  input_words = formula[2..options_start]
  var inputs = List<Span>()
  for word in input_words { @names.add_input(word, edit inputs) }

  place = @names.place(name)
  var options = methods.Options(formula[min(options_start + 1, formula.size)..])
  method = reader.method(method_word, place.size(), edit options)
  is_self_zero = method is not :mirror(_) and options.is_self_zero()
  options.check_all_read(method_word)
  methods.check_inputs(method, place.size(), inputs)

  Field {
    name,
    place,
    method,
    inputs,
    is_self_zero,
    formula: "{method_word} of {input_words.join(", ")}",
  }
}
