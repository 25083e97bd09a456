// Tests of half-erased records, in tables whose checks cover fields that have `[used]`.
import random
import ./field { Overflow }
import ./layout { Layout }
import ./parse { parse_layout }
import ./repair { Unsettled, UnsettledReason, patiently_settled, repair }
import ./span { Span }

type Method = total | sum | xor

// A table whose records each have a byte of data and then a check, which is an xor. Its summary is
// a byte called all_NAME, which reads the data by `[used]`.
data Tangled {
  name: Text,
  summary_at: Size,
  summary: Method,
  start: Size,
  count: Size = 2,
  blank: u8,
  covers: Text,  // The check's inputs.
  init: u8 = 0,
}

fn Tangled.text(self) -> Text {
  """
    all_{@name} at {@summary_at}+1 = {@summary.name} of {@name}[used].data
    {@name} at {@start}+2 times {@count} with blank={@blank}
    {@name}[].data at 0+1
    {@name}[].check at 1+1 = xor of {@covers} with init={@init}

    """
}

fn layout_of(tables: [Tangled], more: Str = "") -> Layout {
  parse_layout(tables.map(each => each.text()).join("") + more)
}

// One of the two tables a and b, which come after their two summaries.
fn one_of_two(number: Size, summary: Method, blank: u8, covers: Str, init: u8 = 0) -> Tangled {
  Tangled {
    name: ["a", "b"][number],
    summary_at: number,
    summary,
    start: 2 + 4 * number,
    blank,
    covers,
    init,
  }
}

// One of two tables whose checks often come out blank. They cover the summary of the table that has
// the number `summary_covered`, or else their own data.
data Knot { summary: Method, summary_covered: Size?, init: u8 }

fn random_knot(edit rng: random.Rng) -> Knot {
  choices: List<Size?> = [none, 0, 1]
  Knot {
    summary_covered: choices[rng.below(3)],
    summary: [Method.sum, :xor][rng.below(2)],
    init: u8(rng.below(2)),
  }
}

fn Knot.table(self, number: Size) -> Tangled {
  covers = if @summary_covered is some(other) { ["all_a", "all_b"][other] } else { "0+1" }
  one_of_two(number, @summary, blank: 1, covers: covers, init: @init)
}

// Whether the block is the edited one, sealed. It shares no code with the program.
fn is_sealed_by(knots: [Knot], edited: [u8], block: [u8]) -> Bool {
  for number, knot in knots {
    var summary = u8(0)
    for at in [2 + 4 * number, 4 + 4 * number] {
      if block[at..at + 2] != [1, 1] {
        summary = if knot.summary is :sum { summary + block[at] } else { summary ^ block[at] }
      }

      covered = block[knot.summary_covered else at]
      check = if edited[at..at + 2] == [1, 1] { 1 } else { covered ^ knot.init }
      if block[at..at + 2] != [edited[at], check] { return false }
    }

    if block[number] != summary { return false }
  }

  true
}

// Two tables with a total each. Their checks are the same in every record, and come from `seeds`.
fn seeded(seeds: (Str, Str), more: Str = "") -> Layout {
  layout_of(
    [
      one_of_two(0, :total, blank: 0xff, covers: seeds.0),
      one_of_two(1, :total, blank: 0xff, covers: seeds.1),
    ],
    "spare at 10+1 = mirror of all_b\nconstant at 11+1\n{more}",
  )
}

// Returns the total that doesn't fit, or the record that's named.
fn blamed(layout: Layout, edited: [u8]) -> Text {
  _ = repair(layout, edited, :sources_are_right) catch e {
    return match e {
      Overflow(found) => found.name
      Unsettled(found) => "{found.record}"
      else => panic("{e}")
    }
  }

  ""
}

// Each table's second record is half erased. Only the total of b is too large, unless that one
// comes out empty.
fn blamed_by_seeds(seed_a: Str, seed_b: Str) -> Text {
  blamed(seeded((seed_a, seed_b)), [0, 0, 0, 0, 0xff, 1, 5, 0, 0xff, 1, 7, 1])
}

// Lines for tables that have no fields, and so only allow more passes.
fn idle_tables(count: Size) -> Text {
  List.filled_by(count, number => "idle{number} at 0+1 times 1\n").join("")
}

// Makes small tables whose checks often come out blank, and cover the next table's xor or a copy of
// it, and sometimes another's.
fn webbed(edit rng: random.Rng, count: Size) -> Layout {
  var tables = List<Tangled>(), copies = ""
  for number in 0..count {
    var covers: Text = "{["all", "copy"][rng.below(2)]}_t{(number + 1) % count}"
    if rng.below(3) == 0 { covers.add(", all_t{rng.below(count)}") }
    tables.push(Tangled {
      name: "t{number}",
      summary_at: 6 * number,
      summary: :xor,
      start: 6 * number + 2,
      count: 1 + rng.below(2),
      blank: 1,
      covers,
      init: u8(rng.below(2)),
    })

    copies.add("copy_t{number} at {6 * number + 1}+1 = xor of all_t{number}\n")
  }

  layout_of(tables, copies + idle_tables(rng.below(12)))
}

// Returns why the repair gives up on a half-erased record, whose check is its table's summary.
fn reason_for_giving_up(summary: Method, other_data: u8, idle_count: Size) -> UnsettledReason? {
  only = Tangled { name: "t", summary_at: 0, summary, start: 1, blank: 0xff, covers: "all_t" }
  layout = layout_of([only], idle_tables(idle_count))
  _ = repair(layout, [0, other_data, 0, 0xff, 1], :unknown) catch Unsettled(found) {
    return found.reason
  }

  none
}

test reason_for_giving_up {
  :sum, 0, 0   => :out_of_passes
  :sum, 0, 2   => :in_a_circle
  :total, 5, 0 => :total_in_doubt
  :sum, 5, 0   => none
}

test "if checks cover the sums of the used records, a repair seals the block or has cause to stop" {
  var counts = Map<Text, Int>()
  for seed in 0..2000 {
    var rng = random.new(seed)
    (a, b) = (random_knot(edit rng), random_knot(edit rng))
    edited = List.filled_by(10, _ => u8(rng.below(3)))
    layout = layout_of([a.table(0), b.table(1)])
    repaired = repair(layout, edited, :unknown) catch Unsettled(found) {
      expect a.summary_covered == 0
        or b.summary_covered == 1
        or (a.summary_covered == 1 and b.summary_covered == 0)
      expect edited[found.record.start] == 1 and edited[found.record.start + 1] != 1
      counts.increment("stopped")
      continue
    }

    expect is_sealed_by([a, b], edited, repaired)
    expect repair(layout, repaired, :unknown) == repaired
    counts.increment("emptied {layout.empty_records(edited) != layout.empty_records(repaired)}")
  }

  expect counts.size == 3 and counts.all((_, count) => count >= 50)
}

test "a repair only gives up on a block that a pass for each table wouldn't settle" {
  var counts = Map<Int, Int>()
  for seed in 0..3000 {
    var rng = random.new(seed)
    count = 1 + rng.below(9)
    layout = webbed(edit rng, count)
    edited = List.filled_by(6 * count, at => u8(rng.below(4) < if at % 2 == 0 { 3 } else { 1 }))
    if patiently_settled(layout, edited) is some((block, passes)) {
      expect repair(layout, edited, :unknown) == block
      counts.increment(min(passes, 6))
    } else {
      expect repair(layout, edited, :unknown) fails Unsettled { .. }
      counts.increment(0)
    }
  }

  expect counts.size == 7 and counts.all((_, count) => count >= 20)
}

test blamed_by_seeds {
  "constant", "constant"     => "all_b"
  "all_a, 0+1", "constant"   => "all_b"
  "constant", "all_b"        => "0x08..0x0a"
  "all_a, 0+1", "all_b"      => "0x08..0x0a"
  "constant", "spare"        => "0x08..0x0a"
  "all_b", "all_a, constant" => "0x08..0x0a"
  "all_b", "all_a"           => ""
}

test "only a half-erased record whose check depends on [used] is named" {
  sources = ["constant", "0+1", "all_a", "all_b", "spare"]
  var counts = Map<Text, Int>()
  for seed in 0..1000 {
    var rng = random.new(seed)
    picks = [rng.below(sources.size), rng.below(sources.size)]
    edited = List.filled_by(12, _ => [u8(0), 1, 200, 0xff, 0xff][rng.below(5)])
    suspects = [2, 4, 6, 8][..].filter(
      at => edited[at] == 0xff and edited[at + 1] != 0xff and picks[at / 6] >= 2
    )
    answer = blamed(seeded((sources[picks[0]], sources[picks[1]])), edited)
    is_record = answer.starts_with("0x")
    expect not is_record or suspects.any(at => answer == "{Span { start: at, end: at + 2 }}")
    counts.increment(if is_record { "a record" } else { answer })
  }

  expect counts.size == 4 and counts.all((_, count) => count >= 50)
}

test "a total is in doubt by way of the fields that it covers, and by no others" {
  (inputs, expected) = each(("spare, constant", "0x08..0x0a"), ("all_a, constant", "outer"))
  layout = seeded(("constant", "all_b, 0+1"), "outer at 12+1 = total of {inputs}")
  expect blamed(layout, [0, 0, 2, 0, 3, 0, 0, 0, 0xff, 1, 0, 0xff, 0]) == expected
}

test "a record leaves no doubt if it's empty, or has a check that's sure not to be blank" {
  expect blamed(seeded(("all_b", "all_b")), [0, 0, 0xff, 0xff, 0xff, 0xff, 200, 0, 200, 0, 0, 0])
    == "all_b"

  layout = parse_layout("""
    all at 0+1 = total of t[used].count
    t at 1+3 times 2 with blank=0xff
    t[].count at 0+1
    t[].check at 1+1 = xor of all
    t[].own at 2+1 = xor of 0+1 with invert
    """)
  expect blamed(layout, [0, 5, 0, 0, 0xff, 0, 0]) == "all"
}
