// What the words on a derived line stand for, once their names have been looked up. An ordinary
// line makes one field, and a part's line makes one for each record. Either way, they're numbered
// from 0.
import ./input { Input }
import ./reference { Reference }
import ./span { Span }
import ./tables { RecordId, Table }

// The same bytes of each of a table's records, counted from its start.
pub data Column { records: read Table, range: Span }

pub fn Column.at(self, number: Size) -> Span { @records.part(number, @range) }

// The field or fields that a line declares.
pub type Target = ordinary(name: Str, Span) | part(Reference, Column)

// The table that it's a part of.
pub fn Target.owner(self) -> read Table? {
  if self is :part(_, column) { column.records } else { none }
}

pub fn Target.record(self, number: Size) -> RecordId? {
  if self is :part(_, column) {
    RecordId { table: u32(column.records.index), number: u32(number) }
  } else {
    none
  }
}

pub fn Target.count(self) -> Size { @owner()?.count else 1 }

pub fn Target.name(self, number: Size) -> Text {
  match self {
    :ordinary(name, _) => name
    :part(reference, _) => reference.numbered(number)
  }
}

pub fn Target.place(self, number: Size) -> Span {
  match self {
    :ordinary(_, place) => place
    :part(_, column) => column.at(number)
  }
}

// The bytes that one word among a line's inputs stands for.
pub type Selection =
  | fixed(word: Str, Span)  // They're the same for each of the line's fields.
  | own_range(Column)       // A range on a part's line.
  | current(Reference, Column)
  | all(word: Str, Column)
  // `first` is its first record's index among the skippable.
  | used(word: Str, Column, first: Size)

// Adds the inputs of the field that has this number.
pub fn Selection.add_inputs(self, number: Size, edit inputs: List<Input>) {
  match self {
    :fixed(_, range) => inputs.push(Input { range })
    :own_range(column) | :current(_, column) => inputs.push(Input { range: column.at(number) })
    :all(_, column) => for each in 0..column.records.count {
      inputs.push(Input { range: column.at(each) })
    }
    :used(_, column, first) => for each in 0..column.records.count {
      inputs.push(Input { range: column.at(each), record: first + each })
    }
  }
}

// Adds the word that reports show for the field that has this number.
pub fn Selection.add_word(self, number: Size, edit text: Text) {
  match self {
    :fixed(word, _) | :all(word, _) | :used(word, _, _) => text.add(word)
    :own_range(column) => text.add("{column.at(number)}")
    :current(reference, _) => text.add(reference.numbered(number))
  }
}
