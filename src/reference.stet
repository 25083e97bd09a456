// A word that stands for a table's records, or for a part of them: TABLE[...] or TABLE[...].PART.

pub data Reference { table_name: Str, selector: Selector, part: Str? }

// What's between the brackets.
pub type Selector =
  | current      // []
  | all          // [*]
  | used         // [used]
  | number(Str)  // Anything else should be a record's number.

pub fn Reference.of(word: Str) -> Reference? {
  (table_name, some(rest)) = word.cut('[') else return none
  (between, some(suffix)) = rest.cut(']') else return none
  part: Str? = if suffix.is_empty() { none } else { try suffix.strip_prefix(".") }
  selector: Selector = match between {
    "" => :current
    "*" => :all
    "used" => :used
    else => :number(between)
  }

  Reference { table_name, selector, part }
}

// Writes the word for the record that has this number.
pub fn Reference.numbered(self, number: Size) -> Text {
  if @part is some(part) { "{@table_name}[{number}].{part}" } else { "{@table_name}[{number}]" }
}

expect Reference.of("t[used].a.b") == Reference { table_name: "t", selector: :used, part: "a.b" }
expect Reference.of("t[]")?.numbered(3) == "t[3]" and Reference.of("t[].a")?.numbered(3) == "t[3].a"

test "a word without both brackets, or with more after them than a part, is no reference" {
  expect Reference.of(each("t", "t[", "t]", "t[1]a", "t[][]")) is none
}
