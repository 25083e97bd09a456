// The names that a layout declares, and the bytes that an input stands for.
import ./span { Span }
import ./tables { Table }
import ./words { Mistake, mistake }

pub type Names {
  places: Map<Text, Span>,  // A table's place is its extent.
  pub readonly tables: Map<Text, Table>,
}

pub fn Names.new() -> Names { Names { places: Map(), tables: Map() } }

pub fn Names.add(edit self, name: Str, range: Str) fails Mistake {
  @check_new(name)
  @places[name] = words.range(range)
}

pub fn Names.add_table(edit self, take records: Table) fails Mistake {
  @check_new(records.name)
  @places[records.name] = records.extent()
  @tables[records.name] = records
}

fn Names.check_new(self, name: Str) fails Mistake {
  if not words.is_name(name) or name == "with" { fail mistake("'{name}' can't be a name") }
  if @places.has(name) { fail mistake("the name '{name}' is given twice") }
}

pub fn Names.place(self, name: Str) -> Span fails Mistake {
  @places.get(name) else fail mistake("nothing is named '{name}'")
}

// Adds the ranges that an input stands for.
pub fn Names.add_input(self, word: Str, edit inputs: List<Span>) fails Mistake {
  if words.is_name(word) { return inputs.push(@place(word)) }
  if not word.has('[') { return inputs.push(words.range(word)) }

  (name, some(index)) = word.cut('[') else panic("it has a bracket")
  records = @tables.get(name) else fail mistake("no table is named '{name}'")
  selector = index.strip_suffix("]") else fail mistake("expected NAME[NUMBER], not '{word}'")
  if selector == "*" {
    for number in 0..records.count { inputs.push(records.record(number)) }
  } else {
    inputs.push(records.record(record_number(records, selector)))
  }
}

fn record_number(records: Table, word: Str) -> Size fails Mistake {
  number = words.offset(word)
  if number >= records.count {
    fail mistake("{records.name} has no record {word}: its last is {records.count - 1}")
  }

  number
}
