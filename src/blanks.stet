// What a table with `blank` rules out, so that only an edit can fill a record, and erasing one
// loses no other field.
import ./field { Field }
import ./tables { Table }
import ./words { Mistake, mistake }

// Checks a part's field in the record that has this number.
pub fn check_mirror(records: Table, number: Size, part: Field) fails Mistake {
  if records.blank is none or not part.is_mirror() { return }
  (record, source) = (records.record(number), part.source())
  if source.start < record.start or source.end > record.end {
    fail mistake(
      "{part.name} can't mirror bytes outside its record, since {records.name} has blank"
    )
  }
}

// A field, by its index, that overlaps a record of a table that it's no part of.
pub data Intrusion { index: Size, message: Text }

// The fields may be in any order, and may overlap each other.
pub fn first_intrusion(fields: [Field], all_tables: [Table]) -> Intrusion? {
  if all_tables.all(records => records.blank is none) { return none }

  // Each field's index, with the furthest end of any field up to that one.
  var by_start = List.filled_by(fields.size, index => (index, fields[index].place.end))
  by_start.sort_by_int(((index, _)) => fields[index].place.start)
  for at in 1..by_start.size { by_start[at].1 = max(by_start[at].1, by_start[at - 1].1) }

  for records in all_tables {
    if records.blank is none { continue }
    for number in 0..records.count {
      record = records.record(number)
      for (index, _) in by_start[by_start.partition_point(((_, end)) => end <= record.start)..] {
        field = fields[index]
        if field.place.start >= record.end { break }
        if field.part_of is some(own) and own.table == records.index { continue }
        return Intrusion {
          index,
          message: "{field.name} can't overlap {records.record_name(number)}, since {records.name} has blank",
        }
      }
    }
  }

  none
}
