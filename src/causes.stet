// Finds which fields a repair changed, and why.
//
// The changes are found by comparing the blocks, so a report can't differ from what's saved.
import ./difference
import ./field { Field, depends, is_right, reads_only_inputs, reads_only_its_records }
import ./input { Input }
import ./layout { Layout, all_fit, empties_in, first_field_from }
import ./span { Span, is_changed }
import ./tables { Erasable, RecordSet, is_empty_in }

// A change among the bytes that a field covers. A number is another field's index.
pub type Cause = edited_bytes(Span) | edited_field(Size) | recalculated_field(Size)

// One repair's blocks.
pub type Comparison {
  pub readonly layout: read Layout,
  pub readonly earliest: [u8],  // The original, or else the edited block.
  pub readonly edited: [u8],
  pub readonly repaired: [u8],
  earliest_empties: RecordSet,
  repaired_empties: RecordSet,
}
  claim all_fit(@layout, @repaired.size) and @earliest.size == @edited.size == @repaired.size
  claim @earliest_empties == empties_in(@layout, @earliest)
  claim @repaired_empties == empties_in(@layout, @repaired)

pub fn Comparison.new(layout: Layout, earliest: [u8], edited: [u8], repaired: [u8]) -> Comparison {
  proved require all_fit(layout, repaired.size) and earliest.size == edited.size == repaired.size

  Comparison {
    layout,
    earliest,
    edited,
    repaired,
    earliest_empties: layout.empty_records(earliest),
    repaired_empties: layout.empty_records(repaired),
  }
}

// Returns the indexes of the fields that the repair changed, in the order of calculation.
pub fn Comparison.changed_fields(self) -> List<u32> {
  claim result
    == @layout.order.filter(index => is_changed(@layout.fields[index].place, @edited, @repaired))

  @layout.order.filter(index => @layout.fields[index].place.differs(@edited, @repaired))
}

// Returns the first few changes among the bytes that a field covers, and then in the other bytes of
// the records that `[used]` took in or left out.
pub fn Comparison.causes(self, index: Size, limit: Size) -> List<Cause> {
  proved require index < @layout.fields.size and limit > 0
  spec reader = @layout.fields[index]
  claim result.size <= limit and result.all_distinct(cause => cause)

  // Each is true.
  claim every cause in result { @is_cause(reader, cause) }

  // None is missing, unless there's no room for it.
  claim result.size == limit or every input in reader.inputs {
    @are_listed(reader, input.range.start, input.range.end, result)
  }

  // Nor is a record that `[used]` took in or left out.
  claim if result.size < limit and is_outside_its_records(@layout, reader) {
    every input in reader.inputs { @is_switch_listed(input, result) }
  }

  // If a change has no cause, then the field itself was edited, or was wrong from the start.
  claim if result.is_empty()
      and is_changed(reader.place, @edited, @repaired)
      and is_right(reader, @repaired, empties_in(@layout, @repaired))
      and is_outside_its_records(@layout, reader) {
    is_changed(reader.place, @earliest, @edited)
      or not is_right(reader, @earliest, empties_in(@layout, @earliest))
  }

  field = @layout.fields[index]
  var causes = List<Cause>()
  for number, input in field.inputs {
    invariant every done in field.inputs[..number] {
      @are_listed(field, done.range.start, done.range.end, causes)
    }

    @add_causes(edit causes, index, input.range, limit)
    if causes.size == limit { return causes }
  }

  // A record may be erased or filled with no change in the part that the field covers.
  for number, input in field.inputs {
    invariant every cause in causes { @is_cause(field, cause) }

    invariant if is_outside_its_records(@layout, field) {
      every done in field.inputs[..number] { @is_switch_listed(done, causes) }
    }

    record = @switched_place(input) else continue
    if causes.any(cause => @place_of(cause).overlaps(record)) { continue }
    @add_causes(edit causes, index, record, limit)
    if causes.size == limit { return causes }
  }

  proof if causes.is_empty() and is_outside_its_records(@layout, field) {
    reads_only_its_records(field, @earliest, @earliest_empties, @repaired_empties)
    reads_only_inputs(field, @earliest, @repaired, empties_in(@layout, @repaired))
  }

  causes
}

// Returns where the input's record is, if `[used]` leaves it out of just one of the first and last
// blocks.
fn Comparison.switched_place(self, input: Input) -> Span? {
  claim result == @switched_record(input)?.place

  index = try input.record
  if @earliest_empties.has(index) == @repaired_empties.has(index) { return none }
  @layout.skippable[index].place
}

// Adds the changes in a range that aren't the field's own, until there are `limit` causes.
fn Comparison.add_causes(self, edit causes: List<Cause>, index: Size, range: Span, limit: Size) {
  require range.end <= @repaired.size
  proved require index < @layout.fields.size
  proved require causes.size < limit and causes.all_distinct(cause => cause)
  spec reader = @layout.fields[index]
  claim causes.size <= limit and causes.all_distinct(cause => cause)
  claim (old causes).is_prefix_of(causes)
  claim every cause in causes {
    (old causes).has(cause) or @is_cause_in(reader, range, cause)
  }

  claim causes.size == limit or @are_listed(reader, range.start, range.end, causes)

  field = @layout.fields[index]
  var at = range.start
  while at < range.end {
    invariant causes.size < limit and causes.all_distinct(cause => cause)
    invariant at >= range.start and @are_listed(field, range.start, min(at, range.end), causes)

    start =
      difference.first_difference(@earliest[..range.end], @repaired[..range.end], at) else break
    cause = @change_at(start, range)
    at = @place_of(cause).end
    if field.place.has(start) or causes.has(cause) { continue }
    causes.push(cause)
    if causes.size == limit { return }
  }
}

// Returns the change that begins at `start`. That's a whole field, or a run of other bytes in
// `input`.
fn Comparison.change_at(self, start: Size, input: Span) -> Cause {
  proved require input.has(start) and input.end <= @repaired.size
  proved require @earliest[start] != @repaired[start]
  claim @is_true(result, input) and @has(result, start)
  claim if result is :edited_bytes(run) { start == run.start and run.end <= input.end }

  index = first_field_from(@layout.fields, start)
  var end = input.end
  if @layout.fields.get(index) is some(field) {
    if field.place.has(start) {
      covered = Span {
        start: max(field.place.start, input.start),
        end: min(field.place.end, input.end),
      }

      return if covered.differs(@edited, @repaired) {
        :recalculated_field(index)
      } else {
        :edited_field(index)
      }
    }

    end = min(end, field.place.start)
  }

  :edited_bytes(difference.next_run(@earliest[..end], @repaired[..end], start) else {
    panic("the blocks differ at the start of a change")
  })
}

fn Comparison.place_of(self, cause: Cause) -> Span {
  match cause {
    :edited_bytes(run) => run
    :edited_field(index) | :recalculated_field(index) => @layout.fields[index].place
  }
}

// Whether the bytes were changed, and by whom the cause says. Of a field, only those in `input`
// count.
spec fn Comparison.is_true(self, cause: Cause, input: Span) -> Bool {
  is_rewritten = any at in input.start..input.end {
    @has(cause, at) and @edited.get(at) != @repaired.get(at)
  }

  match cause {
    :edited_bytes(run) => run.end <= @repaired.size and every at in run.start..run.end {
      @earliest[at] != @repaired[at] and every field in @layout.fields { not field.place.has(at) }
    }
    :edited_field(_) => not is_rewritten and any at in input.start..input.end {
      @has(cause, at) and @earliest.get(at) != @edited.get(at)
    }
    :recalculated_field(_) => is_rewritten
  }
}

spec fn Comparison.has(self, cause: Cause, at: Int) -> Bool {
  match cause {
    :edited_bytes(run) => run.has(at)
    :edited_field(index) | :recalculated_field(index) =>
      @layout.fields.get(index) is some(field) and field.place.has(at)
  }
}

// Whether this byte is outside the field, and ends up other than it began.
spec fn Comparison.differs_outside(self, field: Field, at: Int) -> Bool {
  @earliest.get(at) != @repaired.get(at) and not field.place.has(at)
}

// The cause changed a byte that the field covers, or one of a record that it took in or left out.
pub spec fn Comparison.is_cause(self, field: Field, cause: Cause) -> Bool {
  any input in field.inputs {
    @is_cause_in(field, input.range, cause)
      or (@switched_record(input) is some(record) and @is_cause_in(field, record.place, cause))
  }
}

// The cause is true, and changed a byte of the range that isn't the field's own.
spec fn Comparison.is_cause_in(self, field: Field, range: Span, cause: Cause) -> Bool {
  @is_true(cause, range)
    and any at in range.start..range.end { @has(cause, at) and @differs_outside(field, at) }
}

// The input's record, if that was empty at first or is at last, but not both.
spec fn Comparison.switched_record(self, input: Input) -> Erasable? {
  record = try @layout.skippable.get(try input.record)
  if is_empty_in(record, @earliest) == is_empty_in(record, @repaired) { none } else { record }
}

// If the input's record was filled or emptied, one of the causes has a byte of it.
spec fn Comparison.is_switch_listed(self, input: Input, causes: [Cause]) -> Bool {
  if @switched_record(input) is some(record) {
    any cause in causes {
      any at in record.place.start..record.place.end { @has(cause, at) }
    }
  }
}

// A layout is refused if a field that has `[used]` overlaps a record that it reads so.
spec fn is_outside_its_records(layout: Layout, field: Field) -> Bool {
  every input in field.inputs {
    if input.record is some(index) and layout.skippable.get(index) is some(record) {
      not record.place.overlaps(field.place)
    }
  }
}

// Each changed byte in a range is the field's own, or is in one of the causes.
spec fn Comparison.are_listed(self, field: Field, start: Int, end: Int, causes: [Cause]) -> Bool {
  every at in start..end {
    if @differs_outside(field, at) {
      any cause in causes { @has(cause, at) }
    }
  }
}
