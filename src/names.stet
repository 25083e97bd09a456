// The names that a layout declares, and what a word that uses them stands for.
import ./reference { Reference }
import ./selection { Column, Selection, Target }
import ./span { Span }
import ./tables { Erasable, Table }
import ./words { Mistake, mistake }

pub type Names {
  pub readonly places: Map<Text, Span>,  // A table's place is its extent.
  pub readonly tables: Map<Text, Table>,
  pub readonly parts: Map<Text, Span>,  // By TABLE[].PART, and counted from a record's start.
}

pub fn is_part(name: Str) -> Bool { name.has('[') }

pub fn Names.new() -> Names { Names { places: Map(), tables: Map(), parts: Map() } }

pub fn Names.add(edit self, name: Str, range: Str) fails Mistake {
  if Reference.of(name) is some(Reference { table_name, selector: :current, part: some(part) })
      and is_allowed(table_name)
      and is_allowed(part) {
    if @parts.has(name) { fail mistake("the name '{name}' is given twice") }
    @parts[name] = words.range(range)
  } else {
    @check_new(name)
    @places[name] = words.range(range)
  }
}

pub fn Names.add_table(edit self, take records: Table) fails Mistake {
  @check_new(records.name)
  @places[records.name] = records.extent()
  @tables[records.name] = records
}

fn is_allowed(name: Str) -> Bool { words.is_name(name) and name != "with" }

fn Names.check_new(self, name: Str) fails Mistake {
  if not is_allowed(name) { fail mistake("'{name}' can't be a name") }
  if @places.has(name) { fail mistake("the name '{name}' is given twice") }
}

// Looks up a name that was added.
pub fn Names.target(self, name: Str) -> Target fails Mistake {
  reference = Reference.of(name) else return :ordinary(name, @place(name))
  :part(reference, @column(reference))
}

// Looks up one of a line's inputs. `owner` is the table whose part the line declares, if any.
pub fn Names.selection(self, word: Str, owner: read Table?, edit skippable: Skippable) -> Selection
    fails Mistake {
  if words.is_name(word) { return :fixed(word, @place(word)) }
  if not word.has('[') {
    range = words.range(word)
    return if owner is some(own) { :own_range(column_of(own, range)) } else { :fixed(word, range) }
  }

  reference = Reference.of(word)
    else fail mistake("expected TABLE[NUMBER] or TABLE[NUMBER].PART, not '{word}'")
  column = @column(reference)
  match reference.selector {
    :number(digits) => :fixed(word, column.at(record_number(column.records, digits)))
    :current => {
      own = owner else fail mistake("{word} can only be used on a part's line")
      if column.records.count != own.count {
        fail mistake(
          "{word} needs a count of {own.count}, but its table has {column.records.count}"
        )
      }

      :current(reference, column)
    }
    :all | :used if owner is not none => fail mistake("{word} can't be used on a part's line")
    :all => :all(word, column)
    :used => :used(word, column, skippable.start_of(column.records))
  }
}

// Returns the bytes of an ordinary name, or of a whole table.
fn Names.place(self, name: Str) -> Span fails Mistake {
  @places.get(name) else fail mistake("nothing is named '{name}'")
}

// Returns the bytes of each record that a reference has, whichever records it selects.
fn Names.column(self, reference: Reference) -> Column fails Mistake {
  name = reference.table_name
  records = @tables.get(name) else fail mistake("no table is named '{name}'")
  part = reference.part else return Column { records, range: records.whole() }
  range = @parts.get("{name}[].{part}") else fail mistake("{name} has no part '{part}'")
  column_of(records, range)
}

fn column_of(records: Table, range: Span) -> Column fails Mistake {
  if range.end > records.first.size() {
    fail mistake("{range} isn't inside a record of {records.name}, which is {records.whole()}")
  }

  Column { records, range }
}

fn record_number(records: Table, word: Str) -> Size fails Mistake {
  number = words.offset(word)
  if number >= records.count {
    fail mistake("{records.name} has no record {word}: its last is {records.count - 1}")
  }

  number
}

// The records of each table that `[used]` has read so far.
pub type Skippable { pub readonly records: List<Erasable>, starts: Map<Text, Size> }

pub fn Skippable.new() -> Skippable { Skippable { records: [], starts: Map() } }

// Returns where a table's records begin, and adds them if they aren't there.
fn Skippable.start_of(edit self, records: Table) -> Size fails Mistake {
  if @starts.get(records.name) is some(known) { return known }
  start = @records.size
  for number in 0..records.count {
    record = records.erasable(number)
      else fail mistake("{records.name} can't have [used], since it has no blank")
    @records.push(record)
  }

  @starts[records.name] = start
  start
}
