// A range that a field covers, which `[used]` may leave out.
import ./span { Span }
import ./subset { is_member }
import ./tables { RecordSet }

// An input that came from `[used]` has the index of its record among the layout's skippable ones.
pub data Input { range: Span, record: Size? = none }

pub fn Input.is_skipped(self, empties: RecordSet) -> Bool {
  claim result == is_left_out(self, empties)

  @record is some(index) and empties.has(index)
}

pub spec fn is_left_out(input: Input, empties: RecordSet) -> Bool {
  input.record is some(index) and is_member(index, empties)
}

pub spec fn leave_out_the_same(inputs: [Input], first: RecordSet, second: RecordSet) -> Bool {
  every input in inputs { is_left_out(input, first) == is_left_out(input, second) }
}
