// A range that a field covers, which `[used]` may leave out.
import ./span { Span }

// An input that came from `[used]` has the index of its record among the layout's skippable ones.
pub data Input { range: Span, record: Size? = none }

// `empties` says whether each of the layout's skippable records is empty.
pub fn Input.is_skipped(self, empties: [Bool]) -> Bool {
  claim result == is_left_out(self, empties)

  @record is some(index) and empties[index]
}

pub spec fn is_left_out(input: Input, empties: [Bool]) -> Bool {
  input.record is some(index) and empties.get(index) == true
}

pub spec fn leave_out_the_same(inputs: [Input], first: [Bool], second: [Bool]) -> Bool {
  every input in inputs { is_left_out(input, first) == is_left_out(input, second) }
}
