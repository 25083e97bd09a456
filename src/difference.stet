// Finds where two blocks of the same size differ.
import ./span { Span }

const chunk_size = 256

// Returns the first offset from `start` on at which they differ.
pub fn first_difference(first: [u8], second: [u8], start: Size) -> Size? {
  require first.size == second.size
  claim if result is some(found) {
    start <= found < first.size and first[found] != second[found]
  }

  claim every offset in start..(result else first.size) { first[offset] == second[offset] }

  // Comparing whole chunks is much faster than comparing their bytes.
  var at = start
  while at + chunk_size <= first.size
      and first[at..at + chunk_size] == second[at..at + chunk_size] {
    at += chunk_size
  }

  for offset in at..first.size {
    if first[offset] != second[offset] { return offset }
  }

  none
}

// Returns the first run of bytes from `start` on that all differ.
pub fn next_run(first: [u8], second: [u8], start: Size) -> Span? {
  require first.size == second.size
  claim every offset in start..(result?.start else first.size) { first[offset] == second[offset] }
  claim if result is some(run) {
    start <= run.start
      and run.end <= first.size
      and (every offset in run.start..run.end { first[offset] != second[offset] })
      and (run.end == first.size or first[run.end] == second[run.end])
  }

  run_start = try first_difference(first, second, start)
  var end = run_start + 1
  while end < first.size and first[end] != second[end] { end += 1 }
  Span { start: run_start, end }
}

test "a run is found on either side of a chunk's edge" {
  start = each(0, 254, 255, 256, 511, 598)
  before = List.filled(600, u8(0))
  var after = copy before
  after[start..start + 2].fill(1)
  expect next_run(before, after, 0) == Span { start, end: start + 2 }
  expect next_run(before, after, start + 2) is none
}
