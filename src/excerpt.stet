// Chooses which of a field's bytes a report has room for, and shows them.
import ./difference
import ./span { Span }

// A field of up to this many bytes is shown whole, and a longer one only in part.
pub const max_whole_size = 8
const max_runs_shown = 8
const max_bytes_shown = 32

// The bytes that are shown, counted from the field's start.
pub type Excerpt =
  | whole(Span)
  | partial(runs: List<Span>, rest: Size)  // The first few runs, and how many bytes are left out.

// Chooses where two versions of a field differ, or all of a short one.
pub fn Excerpt.of_differences(first: [u8], second: [u8]) -> Excerpt {
  if first.size <= max_whole_size { return :whole(Span { start: 0, end: first.size }) }

  var runs = List<Span>(), at: Size = 0
  for _ in 0..max_runs_shown {
    run = difference.next_run(first, second, at) else return :partial(runs, 0)
    runs.push(run)
    at = run.end
  }

  var rest = 0
  for offset in at..first.size { rest += Int(first[offset] != second[offset]) }
  :partial(runs, rest)
}

// Chooses the bytes whose flags are set.
pub fn Excerpt.of_flagged(is_wanted: [Bool]) -> Excerpt {
  var runs = List<Span>(), at: Size = 0
  for _ in 0..max_runs_shown {
    start = at + (is_wanted[at..].find(true) else return :partial(runs, 0))
    at = start + (is_wanted[start..].find(false) else is_wanted.size - start)
    runs.push(Span { start, end: at })
  }

  :partial(runs, is_wanted[at..].count(flag => flag))
}

// Joins a description of each run.
pub fn Excerpt.show(self, describe: fn(Span) -> Text) -> Text {
  match self {
    :whole(all) => describe(all)
    :partial(runs, rest) => {
      var output = ""
      for run in runs { output.add(describe(run)) }
      if rest > 0 {
        output.add("  and {rest.with_noun("more byte", "more bytes")}\n")
      }

      output
    }
  }
}

pub fn hex(bytes: [u8]) -> Text {
  shown = bytes.first_items(max_bytes_shown).map(byte => Int(byte).hex(2)).join(" ")
  if bytes.size > max_bytes_shown { "{shown} ... ({bytes.size} bytes)" } else { shown }
}

test "a long field is shown by its first differences, and the rest are counted" {
  striped = List.filled_by(21, offset => u8(offset % 2))
  expect Excerpt.of_differences(List.filled(21, u8(0)), striped).show(part => "{part.start} ")
    == "1 3 5 7 9 11 13 15   and 2 more bytes\n"
  expect hex(List.filled(33, u8(0xab))) == "{"ab ".repeat(32)}... (33 bytes)"
}

test "both ways of choosing agree on a long field" (flags: List<Bool>) {
  bytes = (flags + flags + flags).map(flag => u8(flag)) + List.filled(max_whole_size + 1, u8(1))
  expect Excerpt.of_flagged(bytes.map(byte => byte != 0))
    == Excerpt.of_differences(bytes, List.filled(bytes.size, u8(0)))
}
