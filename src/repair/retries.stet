// Decides whether another pass could settle which records are empty.
part of repair

// A record that one pass was mistaken about, and all the records that the pass supposed empty.
data Watch { record: Size, supposed: RecordSet }

data Retries { count: Size = 0, watch: Watch? = none }

// Counts a retry, or gives up. The last pass supposed that some records were empty, but others came
// out so, and it was mistaken about this one.
fn Retries.add(edit self, layout: Layout, mistaken: Size, supposed: RecordSet, found: RecordSet)
    fails Unsettled {
  // The record that's watched or named is one that a pass was mistaken about.
  claim if @watch is some(watch) {
    watch.record == mistaken or watch.record == (old @watch)?.record
  }

  claim if fails stopped {
    stopped.record == layout.skippable.get(mistaken)?.place
      or (@watch is some(watch) and stopped.record == layout.skippable.get(watch.record)?.place)
  }

  // Each pass settles one more table, unless a record's emptiness depends on itself.
  if @count == layout.tables.size { fail unsettled(layout, mistaken, :out_of_passes) }
  @count += 1

  // A record is chosen afresh after 1, 2, 4, 8 … passes, so a circle of any length is noticed.
  if @count.is_power_of_two() { @watch = Watch { record: mistaken, supposed } }
  if @watch is some(watch) and watch.has_come_round(layout, found) {
    fail unsettled(layout, watch.record, :in_a_circle)
  }
}

// Whether the next pass would suppose what the watched one did, of its record and of every record
// that its fields depend on, however indirectly. It would then repeat the same mistakes forever.
fn Watch.has_come_round(self, layout: Layout, next: RecordSet) -> Bool {
  if @supposed.has(@record) != next.has(@record) { return false }

  var is_seen = List.filled(layout.fields.size, false)
  var ranges: List<Span> = [layout.skippable[@record].place]
  while ranges.pop() is some(range) {
    (start, end) = fields_in(layout.fields, range)
    for index in start..end {
      if replace(edit is_seen[index], true) { continue }
      for input in layout.fields[index].inputs {
        if input.is_skipped(@supposed) != input.is_skipped(next) { return false }

        // All of a record's fields have a say in whether `[used]` takes it.
        ranges.push(
          if input.record is some(other) { layout.skippable[other].place } else { input.range }
        )
      }
    }
  }

  true
}
