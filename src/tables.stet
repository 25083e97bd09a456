// Tables: records of one size, whose starts are the same distance apart.
import ./span { Span }
import ./subset { Subset }

pub const max_count = 1_000_000

pub type Count = Int where 1 <= it <= max_count

pub data Table {
  name: Text,
  index: Size,  // Its place among the layout's tables.
  first: Span,  // The record whose number is 0.
  count: Count,
  stride: Size,       // The distance from one record's start to the next one's.
  blank: u8? = none,  // A record is empty if all of its bytes are this.
} where stride >= first.end - first.start

// Returns where a record has these bytes, which are counted from its start.
pub fn Table.part(self, number: Size, range: Span) -> Span {
  start = @first.start + number * @stride
  Span { start: start + range.start, end: start + range.end }
}

// All of a record's bytes, counted from its start.
pub fn Table.whole(self) -> Span { Span { start: 0, end: @first.size() } }

pub fn Table.record(self, number: Size) -> Span { @part(number, @whole()) }

// From the first record's start to the last one's end.
pub fn Table.extent(self) -> Span { Span { start: @first.start, end: @record(@count - 1).end } }

// A record, by its table's index among the layout's and its own number. It's kept small, since
// there may be millions of fields that have one.
pub data RecordId { table: u32, number: u32 }

// Returns how reports name a record, as in slot[3].
pub fn Table.record_name(self, number: Size) -> Text { "{@name}[{number}]" }

// A record that can be empty, since its table has `blank`.
pub data Erasable { place: Span, blank: u8 }

// Some of a layout's skippable records, which are those that `[used]` reads.
pub type RecordSet = Subset<Erasable>

// The empty records, for a field that has no `[used]` and so never asks about one.
pub const no_records = RecordSet { flags: [] }

pub fn Table.erasable(self, number: Size) -> Erasable? {
  Erasable { blank: try @blank, place: @record(number) }
}

pub fn Erasable.is_empty(self, block: [u8]) -> Bool {
  claim result == is_empty_in(self, block)

  @place.within(block).all(byte => byte == @blank)
}

spec fn is_all_blank(block: [u8], start: Int, end: Int, blank: u8) -> Bool {
  every at in start..end { block.get(at) == blank }
}

pub spec fn is_empty_in(record: Erasable, block: [u8]) -> Bool {
  is_all_blank(block, record.place.start, record.place.end, record.blank)
}

pub spec fn record_start(records: Table, number: Int) -> Int {
  records.first.start + number * records.stride
}

pub spec fn record_end(records: Table, number: Int) -> Int {
  records.first.end + number * records.stride
}

// The same for a table's record, whose place is worked out apart from the code.
pub spec fn is_empty_record(records: Table, number: Int, block: [u8]) -> Bool {
  records.blank is some(blank)
    and is_all_blank(block, record_start(records, number), record_end(records, number), blank)
}

// Whether any of these bytes are in an empty one of the table's first `count` records.
pub spec fn meets_empty_record(records: Table, count: Int, place: Span, block: [u8]) -> Bool {
  any number in 0..count {
    is_empty_record(records, number, block)
      and record_start(records, number) < place.end
      and place.start < record_end(records, number)
  }
}

test "a table has the gaps between its records, but none after the last" {
  spaced = Table { name: "slot", index: 0, first: Span { start: 8, end: 12 }, count: 3, stride: 6 }
  expect spaced.record(0) == spaced.first and spaced.record(2) == Span { start: 20, end: 24 }
  expect spaced.part(1, Span { start: 1, end: 3 }) == Span { start: 15, end: 17 }
  expect spaced.extent() == Span { start: 8, end: 24 }
}
