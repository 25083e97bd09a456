// Compares repairs of random layouts with the slow model in model/, which shares no code with them.
import random
import ./explain
import ./field { Overflow }
import ./history { History }
import ./layout { Cycle, Layout, Overlap }
import ./mirrors { Conflicts }
import ./model/drafts { random_draft }
import ./model/outcome {
  Outcome, addresses, edited_only_in_copy, may_be_in_doubt, model_outcome, settled,
}
import ./model/rules {
  Erasable, Kind, Rule, block_size, coin, layout_text, random_byte, random_rules, used_in,
}
import ./model/wording
import ./parse { InvalidLine, parse_layout }
import ./repair { BrokenOriginal, Unsettled }
import ./report
import ./stops

fn starts(layout: Layout, indexes: [Size]) -> List<Size> {
  indexes.map(index => layout.fields[index].place.start)
}

fn real_outcome(rules: [Rule], layout: Layout, history: History, edited: [u8]) -> Outcome {
  :repaired(repair.repair(layout, edited, history) catch e {
    return match e {
      BrokenOriginal(found) => :broken_original(starts(layout, found.fields))
      Conflicts(found) => match found.reason {
        :both_edited => :both_edited(starts(layout, found.fields))
        :copy_edited => :copy_edited(starts(layout, found.fields))
        :unknown => :copies_differ(starts(layout, found.fields))
      }
      Unsettled(found) => :unsettled(found.record.start, found.record.end)
      Overflow(found) => {
        block = settled(rules, edited)
        expect used_in(rules, edited).any(rule => {
          rule.name() == found.name
            and rule.size == found.size
            and rule.overflow(block) == found.total
        })

        :overflow
      }
    }
  })
}

// No record's emptiness depends on itself in these layouts. So a record is only named in place of a
// total that doesn't fit, and otherwise the repair ends just as the model says.
fn compare_outcome(
  rules: [Rule],
  layout: Layout,
  history: History,
  edited: [u8],
  expected: Outcome,
) {
  match real_outcome(rules, layout, history, edited) {
    :unsettled(start, end) =>
      expect expected is :overflow and may_be_in_doubt(rules, edited, start, end)
    actual => expect actual == expected
  }
}

// Edits any byte, or one of a field, or both copies of a mirror.
fn random_edit(edit rng: random.Rng, rules: [Rule], edit block: [u8]) {
  rule = rules[rng.below(rules.size)]
  offset = rng.below(rule.size)
  byte = random_byte(edit rng)
  if rule.kind is :mirror and coin(edit rng) {
    block[rule.inputs[0].0 + offset] = byte
    is_alike = coin(edit rng)
    block[rule.start + offset] = if is_alike {
      rule.expected(block)[offset]
    } else {
      random_byte(edit rng)
    }
  } else {
    block[if rng.below(4) == 0 { rule.start + offset } else { rng.below(block_size) }] = byte
  }
}

fn rules_at(rules: [Rule], starts: [Size]) -> List<Rule> {
  rules.filter(rule => starts.has(rule.start)).sorted_by(rule => rule.start)
}

fn compare_check(rules: [Rule], layout: Layout, block: [u8]) {
  wrong = rules_at(rules, addresses(used_in(rules, block), rule => not rule.holds(block)))
  expect report.broken(layout, layout.broken_fields(block), block)
    == wrong.map(rule => wording.fault(rule, block)).join("")
}

// Expects both copies of each mirror that stopped the repair, and then of any other whose copy was
// edited, between the first line and the last.
fn compare_refusal(
  rules: [Rule],
  stopping: [Size],
  layout: Layout,
  history: History,
  edited: [u8],
) {
  original = original_of(history)
  others = addresses(
    edited_only_in_copy(used_in(rules, edited), original else edited, edited),
    rule => not stopping.has(rule.start),
  )

  _ = repair.repair(layout, edited, history) catch Conflicts(found) {
    var expected = wording.conflicts(rules_at(rules, stopping), original, edited)
    if found.reason is :both_edited and not others.is_empty() {
      expected.add("These copies were edited too, but their sources weren't:\n")
      expected.add(wording.conflicts(rules_at(rules, others), original, edited))
    }

    lines = stops.conflicts(layout, found, history, edited).lines()
    expect lines[1..lines.size - 1].join("\n") + "\n" == expected
    return
  }

  panic("the same repair stopped before")
}

// If a refusal advises trusting the sources, expects it to show each edited copy that this would
// overwrite, unless the source has the same edit. Returns how many there are.
fn check_advice(
  rules: [Rule],
  layout: Layout,
  history: History,
  before: [u8],
  edited: [u8],
) -> Int {
  _ = repair.repair(layout, edited, history) catch e {
    Conflicts(found) = e else return 0
    text = stops.conflicts(layout, found, history, edited)
    if not text.contains("--trust-sources") { return 0 }

    trusted = settled(rules, edited)
    lost = rules.filter(rule => {
      rule.kind is :mirror
        and not rule.holds(edited)
        and rule.own(edited) != rule.own(before)
        and rule.own(edited) != rule.own(trusted)
    })

    expect lost.all(rule => text.contains(wording.conflict(rule, original_of(history), edited)))
    return lost.size
  }

  0
}

// Expects each changed field's bytes and causes, after those of the fields that it covers, and
// nothing else. Returns the explanation.
fn compare_explanation(rules: [Rule], layout: Layout, history: History, edited: [u8]) -> Text {
  original = original_of(history)
  repaired = settled(rules, edited)
  explanation = explain.changes(layout, history, edited, repaired)
  changed = rules
    .filter(rule => rule.own(repaired) != rule.own(edited))
    .sorted_by(rule => explanation.text.find_bytes("{rule.name()} at ") else 0)
  expect explanation.changed_count == changed.size
  expect explanation.text
    == changed.map(rule => wording.change(rules, rule, original, edited, repaired)).join("")
  for position, rule in changed {
    expect not changed[position + 1..].any(later => rule.covers(later))
  }

  explanation.text
}

fn original_of(history: History) -> [u8]? {
  if history is :original(block) { block } else { none }
}

const phrases: List<Text> = [
  "was recalculated", "was edited,", "edited itself", "didn't match", "and more", "more bytes",
]

// Returns the names of the cases that this seed reached.
fn compare_with_model(seed: Int) -> List<Text> {
  var rng = random.new(seed)
  rules = random_rules(edit rng)
  layout = parse_layout(layout_text(rules, is_usually_big: coin(edit rng)))
  (original, edited) = random_blocks(edit rng, rules, records: [])
  compare_repairs(rules, layout, original, edited)
}

fn compare_tables_with_model(seed: Int) -> List<Text> {
  var rng = random.new(seed)
  draft = random_draft(edit rng)
  (original, edited) = random_blocks(edit rng, draft.rules, draft.erasables())
  layout = parse_layout(draft.text())
  var reached = compare_repairs(draft.rules, layout, original, edited)
  repaired = repair.repair(layout, edited, :original(original)) catch _ { return reached }

  expect layout.broken_fields(repaired).is_empty()
  for record in draft.erasables() {
    expect record.is_empty(repaired) or not record.is_empty(edited)
    if draft.rules.any(rule => rule.record == record) {
      reached.push("empty {record.is_empty(original)}, and then {record.is_empty(edited)}")
    }

    if draft.rules.any(rule => rule.used_records().has(record)) {
      reached.push(
        "[used] {record.is_empty(original)} {record.is_empty(edited)} {record.is_empty(repaired)}"
      )
    }
  }

  reached
}

// Returns an original, which is nearly always sealed, and an edit of it.
fn random_blocks(edit rng: random.Rng, rules: [Rule], records: [Erasable]) -> (List<u8>, List<u8>) {
  var original = List.filled_by(block_size, _ => random_byte(edit rng))
  for record in records {
    if coin(edit rng) { original[record.start..record.end].fill(record.blank) }
  }

  original = settled(rules, original)
  if rng.below(16) == 0 { random_edit(edit rng, rules, edit original) }
  var edited = copy original
  for _ in 0..rng.below(6) { random_edit(edit rng, rules, edit edited) }

  // Every other byte of a range makes many short runs.
  if rng.below(8) == 0 {
    for at in rng.below(block_size)..block_size by 2 { edited[at] = ~edited[at] }
  }

  // Some records are erased, and some get a byte, which adds them if they were empty.
  for record in records {
    if rng.below(3) == 0 { edited[record.start..record.end].fill(record.blank) }
    if rng.below(3) == 0 {
      edited[record.start + rng.below(record.end - record.start)] = random_byte(edit rng)
    }

    // Some are erased apart from a field, which the repair may leave blank too.
    if rules.first_where(rule => rule.record == record) is some(kept) and rng.below(4) == 0 {
      edited[record.start..record.end].fill(record.blank)
      edited[kept.start..kept.start + kept.size].fill(random_byte(edit rng))
    }
  }

  (original, edited)
}

fn compare_repairs(rules: [Rule], layout: Layout, original: [u8], edited: [u8]) -> List<Text> {
  var reached = List<Text>()
  compare_check(rules, layout, edited)
  for history in [History.original(original), :unknown, :sources_are_right] {
    outcome = model_outcome(rules, history, edited)
    compare_outcome(rules, layout, history, edited, outcome)
    expect repair.second_run_changes_nothing(layout, edited, history)
    reached.push("{outcome}".cut('(').0)
    if check_advice(rules, layout, history, original, edited) > 1 { reached.push("several lost") }

    match outcome {
      :repaired(repaired) => {
        text = compare_explanation(rules, layout, history, edited)
        reached.extend(phrases.filter(phrase => text.contains(phrase)))
        if text.contains("is no longer empty") { reached.push("no longer empty") }
        for rule in rules.filter(each => each.own(repaired) != each.own(edited)) {
          reached.push("{rule.kind.name} with self=zero {rule.is_self_zero}")
        }
      }
      :both_edited(found) | :copy_edited(found) | :copies_differ(found) => {
        compare_refusal(rules, found, layout, history, edited)
      }
      :broken_original(_) | :overflow | :unsettled(_, _) => {}
    }
  }

  reached
}

// Returns the places of the fields in their order, or in their cycle. Which overlap is shown
// depends on the order of the lines, so those are left out.
fn arrangement(text: Str) -> (Str, List<Text>) {
  layout = parse_layout(text) catch e {
    match e {
      Cycle(cycle) => return ("cycle", cycle.fields.map(field => "{field.place}"))
      Overlap(_) => return ("overlap", [])
      else => panic("{e}")
    }
  }

  ("order", layout.order.map(index => "{layout.fields[index].place}"))
}

fn refused_line(text: Str) -> Str {
  _ = parse_layout(text) catch InvalidLine(found) { return text.lines()[found.line_number - 1] }
  panic("the layout was accepted")
}

test "a repair agrees with the model" (seed: u32) { _ = compare_with_model(seed) }

test "a repair agrees with the model on a fixed set of layouts, which reach every case" {
  var counts = Map<Text, Int>()
  for seed in 0..1000 {
    for case in compare_with_model(seed) { counts.increment(case) }
  }

  // The model has six outcomes, and advice that would lose several edits. Each kind but a mirror is
  // written with and without self=zero.
  expect counts.size == 6 + 1 + 2 * Kind.all.size - 1 + phrases.size
  expect counts.all((_, count) => count >= 5)
}

test "a repair of tables agrees with the model" (seed: u32) { _ = compare_tables_with_model(seed) }

test "a repair of tables agrees with the model on a fixed set, which adds and deletes records" {
  var counts = Map<Text, Int>()
  for seed in 0..1000 {
    for case in compare_tables_with_model(seed) { counts.increment(case) }
  }

  for case in [
    "both_edited",
    "copy_edited",
    "copies_differ",
    "broken_original",
    "overflow",
    "no longer empty",
    "empty true, and then true",
    "empty true, and then false",
    "empty false, and then true",
    "[used] true true true",
    "[used] true false false",
    "[used] false true true",
    "[used] false false true",
    "[used] true false true",
  ] {
    expect counts.any((name, count) => name.ends_with(case) and count >= 5)
  }
}

test "tables have the same order, cycles and overlaps as by hand, unless blank refuses them" {
  var counts = Map<Text, Int>()
  for seed in 0..800 {
    var rng = random.new(seed)
    draft = random_draft(edit rng, wild_count: 2)

    intruders = draft.rules.filter(rule => draft.breaks_blank_rules(rule))
    if not intruders.is_empty() {
      // The line that's blamed declares one of them.
      blamed = refused_line(draft.text()).cut(' ').0.cut_last('x').1
      expect intruders.any(rule => rule.name().cut_last('x').1 == blamed)
      counts.increment("refused")
      continue
    }

    found = arrangement(draft.text())
    expect found == arrangement(layout_text(draft.rules, is_usually_big: false))
    counts.increment(found.0)
  }

  expect counts.size == 4 and counts.all((_, count) => count >= 20)
}
