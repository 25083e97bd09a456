// The names that a layout declares, and the bytes that an input stands for.
import ./input { Input }
import ./span { Span }
import ./tables { Erasable, Table }
import ./words { Mistake, mistake }

pub type Names {
  pub readonly places: Map<Text, Span>,  // A table's place is its extent.
  pub readonly tables: Map<Text, Table>,
  pub readonly parts: Map<Text, Span>,  // By TABLE[].PART, and counted from a record's start.
  pub readonly skippable: List<Erasable> = [],  // The records of each table that has had `[used]`.
  skippable_starts: Map<Text, Size> = Map(),  // Where each of those tables begins among them.
}

// The same bytes of each of a table's records, counted from its start.
pub data Column { records: Table, range: Span }

pub fn Column.at(self, number: Size) -> Span { @records.part(number, @range) }

// An input on a part's line.
pub type PartInput =
  | own_range(Column)
  | current(word: Text, Column)  // Its word has [].
  | fixed(word: Text, Span)      // It's the same for every record.

pub fn PartInput.at(self, number: Size) -> Input {
  match self {
    :own_range(column) | :current(_, column) => Input { range: column.at(number) }
    :fixed(_, range) => Input { range }
  }
}

// How a record's reports show it.
pub fn PartInput.text(self, number: Size) -> Text {
  match self {
    :own_range(column) => "{column.at(number)}"
    :current(word, _) => numbered(word, number)
    :fixed(word, _) => word
  }
}

// Fills in a word's [].
pub fn numbered(word: Str, number: Size) -> Text { word.replace("[]", "[{number}]") }

// Returns the record of a derived part's field, such as slot[3] for slot[3].crc.
pub fn record_of(field_name: Str) -> Text { "{field_name.cut(']').0}]" }

pub fn is_part(name: Str) -> Bool { name.has('[') }

pub fn Names.new() -> Names { Names { places: Map(), tables: Map(), parts: Map() } }

pub fn Names.add(edit self, name: Str, range: Str) fails Mistake {
  if name.cut_text("[].") is (table_name, some(part))
      and is_allowed(table_name)
      and is_allowed(part) {
    if @parts.has(name) { fail mistake("the name '{name}' is given twice") }
    @parts[name] = words.range(range)
  } else {
    @check_new(name)
    @places[name] = words.range(range)
  }
}

pub fn Names.add_table(edit self, take records: Table) fails Mistake {
  @check_new(records.name)
  @places[records.name] = records.extent()
  @tables[records.name] = records
}

fn is_allowed(name: Str) -> Bool { words.is_name(name) and name != "with" }

fn Names.check_new(self, name: Str) fails Mistake {
  if not is_allowed(name) { fail mistake("'{name}' can't be a name") }
  if @places.has(name) { fail mistake("the name '{name}' is given twice") }
}

// Returns the bytes of an ordinary name, or of a whole table.
pub fn Names.place(self, name: Str) -> Span fails Mistake {
  @places.get(name) else fail mistake("nothing is named '{name}'")
}

// Reads TABLE[...] or TABLE[...].PART, whichever records it selects.
pub fn Names.column(self, word: Str) -> Column fails Mistake {
  (name, _, part) = split_reference(word)
  records = @tables.get(name) else fail mistake("no table is named '{name}'")
  if part is not some(part_name) { return Column { records, range: records.whole() } }

  range = @parts.get("{name}[].{part_name}") else fail mistake("{name} has no part '{part_name}'")
  column_of(records, range)
}

// Adds the ranges that an input stands for, on any line but a part's.
pub fn Names.add_input(edit self, word: Str, edit inputs: List<Input>) fails Mistake {
  if words.is_name(word) { return inputs.push(Input { range: @place(word) }) }
  if not word.has('[') { return inputs.push(Input { range: words.range(word) }) }

  column = @column(word)
  match split_reference(word).1 {
    "" => fail mistake("{word} can only be used on a part's line")
    "*" => for number in 0..column.records.count { inputs.push(Input { range: column.at(number) }) }
    "used" => {
      first = @first_skippable(column.records)
      for number in 0..column.records.count {
        inputs.push(Input { range: column.at(number), record: first + number })
      }
    }
    number => inputs.push(Input { range: column.at(record_number(column.records, number)) })
  }
}

// Returns where a table's records begin among the skippable ones, and adds them if they aren't
// there.
fn Names.first_skippable(edit self, records: Table) -> Size fails Mistake {
  if @skippable_starts.get(records.name) is some(known) { return known }
  first = @skippable.size
  for number in 0..records.count {
    @skippable.push(
      records.erasable(number)
        else fail mistake("{records.name} can't have [used], since it has no blank")
    )
  }

  @skippable_starts[records.name] = first
  first
}

// Reads an input on the line for one of this table's parts.
pub fn Names.part_input(self, word: Str, own: Table) -> PartInput fails Mistake {
  if words.is_name(word) { return :fixed(word, @place(word)) }
  if not word.has('[') { return :own_range(column_of(own, words.range(word))) }

  column = @column(word)
  match split_reference(word).1 {
    "" if column.records.count == own.count => :current(word, column)
    "" => fail mistake(
      "{word} needs a count of {own.count}, but its table has {column.records.count}"
    )
    "*" | "used" => fail mistake("{word} can't be used on a part's line")
    number => :fixed(word, column.at(record_number(column.records, number)))
  }
}

// Returns the table's name, what's between the brackets, and any part's name.
fn split_reference(word: Str) -> (Str, Str, Str?) fails Mistake {
  if word.cut('[') is (name, some(rest)) and rest.cut(']') is (selector, some(suffix)) {
    part = suffix.strip_prefix(".")
    if suffix.is_empty() or part is not none { return (name, selector, part) }
  }

  fail mistake("expected TABLE[NUMBER] or TABLE[NUMBER].PART, not '{word}'")
}

fn column_of(records: Table, range: Span) -> Column fails Mistake {
  if range.end > records.first.size() {
    fail mistake("{range} isn't inside a record of {records.name}, which is {records.whole()}")
  }

  Column { records, range }
}

fn record_number(records: Table, word: Str) -> Size fails Mistake {
  number = words.offset(word)
  if number >= records.count {
    fail mistake("{records.name} has no record {word}: its last is {records.count - 1}")
  }

  number
}
