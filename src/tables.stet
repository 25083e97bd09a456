// Tables: records of one size, whose starts are the same distance apart.
import ./span { Span }

pub const max_count = 1_000_000

pub type Count = Int where 1 <= it <= max_count

pub data Table {
  name: Text,
  first: Span,  // The record whose number is 0.
  count: Count,
  stride: Size,       // The distance from one record's start to the next one's.
  blank: u8? = none,  // A record is empty if all of its bytes are this.
} where stride >= first.end - first.start

// Returns where a record has these bytes, which are counted from its start.
pub fn Table.part(self, number: Size, range: Span) -> Span {
  start = @first.start + number * @stride
  Span { start: start + range.start, end: start + range.end }
}

// All of a record's bytes, counted from its start.
pub fn Table.whole(self) -> Span { Span { start: 0, end: @first.size() } }

pub fn Table.record(self, number: Size) -> Span { @part(number, @whole()) }

// From the first record's start to the last one's end.
pub fn Table.extent(self) -> Span { Span { start: @first.start, end: @record(@count - 1).end } }

pub fn Table.is_empty(self, number: Size, block: [u8]) -> Bool {
  claim result == is_empty_record(self, number, block)

  @blank is some(blank) and @record(number).within(block).all(byte => byte == blank)
}

pub spec fn record_start(records: Table, number: Int) -> Int {
  records.first.start + number * records.stride
}

pub spec fn record_end(records: Table, number: Int) -> Int {
  records.first.end + number * records.stride
}

pub spec fn is_empty_record(records: Table, number: Int, block: [u8]) -> Bool {
  records.blank is some(blank)
    and every at in record_start(records, number)..record_end(records, number) {
      block.get(at) == blank
    }
}

// Whether any of these bytes are in an empty one of the table's first `count` records.
pub spec fn meets_empty_record(records: Table, count: Int, place: Span, block: [u8]) -> Bool {
  any number in 0..count {
    is_empty_record(records, number, block)
      and record_start(records, number) < place.end
      and place.start < record_end(records, number)
  }
}

// A record of a table that has `[used]`.
pub data Slot { place: Span, blank: u8 }

pub fn Slot.is_empty(self, block: [u8]) -> Bool {
  claim result == is_empty_slot(self, block)

  @place.within(block).all(byte => byte == @blank)
}

pub spec fn is_empty_slot(slot: Slot, block: [u8]) -> Bool {
  every at in slot.place.start..slot.place.end { block.get(at) == slot.blank }
}

test "a table has the gaps between its records, but none after the last" {
  slots = Table { name: "slot", first: Span { start: 8, end: 12 }, count: 3, stride: 6 }
  expect slots.record(0) == slots.first and slots.record(2) == Span { start: 20, end: 24 }
  expect slots.part(1, Span { start: 1, end: 3 }) == Span { start: 15, end: 17 }
  expect slots.extent() == Span { start: 8, end: 24 }
}
