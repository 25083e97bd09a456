// What the reports about the model's layouts should say, worked out a byte at a time.
import ./rules { Rule }

fn address(at: Int) -> Text { "0x{at.hex(2)}" }

fn hex(bytes: [u8]) -> Text { bytes.map(byte => Int(byte).hex(2)).join(" ") }

fn heading(rule: Rule) -> Text {
  "{rule.name()} at {address(rule.start)}..{address(rule.start + rule.size)} = {rule.formula()}\n"
}

// Joins each offset to the one before it, if they're neighbors.
fn runs(offsets: [Int]) -> List<(Int, Int)> {
  var found = List<(Int, Int)>()
  for at in offsets {
    if found.last()?.1 == at { found[found.size - 1].1 += 1 } else { found.push((at, at + 1)) }
  }

  found
}

fn differing_offsets(first: [u8], second: [u8]) -> List<Int> {
  List.filled_by(first.size, at => at).filter(at => first[at] != second[at])
}

// Describes a short field whole, and a long one by its first eight runs of differing bytes.
fn parts(first: [u8], second: [u8], describe: fn(Int, Int) -> Text) -> Text {
  if first.size <= 8 { return describe(0, first.size) }
  first_runs(differing_offsets(first, second), describe)
}

fn first_runs(offsets: [Int], describe: fn(Int, Int) -> Text) -> Text {
  differing = runs(offsets)
  shown = differing.first_items(8)
  rest = differing[shown.size..].sum(((start, end)) => end - start)
  more = if rest == 0 { "" } else { "  and {rest} more byte{if rest == 1 { "" } else { "s" }}\n" }
  shown.map(((start, end)) => describe(start, end)).join("") + more
}

// Lists every change among the bytes that a rule covers, and then in any record of its [used] that
// was filled or emptied, and has none of those.
fn causes(rules: [Rule], rule: Rule, earliest: [u8], edited: [u8], repaired: [u8]) -> List<Text> {
  var ranges = copy rule.inputs
  changed = differing_offsets(earliest, repaired)
  for record in rule.used_records() {
    is_explained = changed.any(
      at => record.start <= at < record.end and ranges.any(((start, end)) => start <= at < end)
    )
    if record.is_empty(earliest) != record.is_empty(repaired) and not is_explained {
      ranges.push((record.start, record.end))
    }
  }

  changes_in(ranges, rules, rule, earliest, edited, repaired)
}

fn changes_in(
  ranges: [(Size, Size)],
  rules: [Rule],
  rule: Rule,
  earliest: [u8],
  edited: [u8],
  repaired: [u8],
) -> List<Text> {
  var found = List<Text>()
  for (start, end) in ranges {
    changed = List
      .filled_by(end - start, at => start + at)
      .filter(at => earliest[at] != repaired[at] and not rule.has(at))
    edits = runs(changed.filter(at => not rules.any(other => other.has(at))))
    for at in changed {
      if rules.first_where(each => each.has(at)) is some(other) {
        rewritten = differing_offsets(edited, repaired).filter(byte => start <= byte < end)
        verb = if rewritten.any(byte => other.has(byte)) { "recalculated" } else { "edited" }
        found.push_unique("{other.name()} was {verb}")
      } else if edits.first_where(run => run.0 == at) is some((_, to)) {
        found.push_unique(
          "{address(at)}{if to == at + 1 { "" } else { "..{address(to)}" }} was edited"
        )
      }
    }
  }

  found
}

// Explains the change of one rule's bytes.
pub fn change(rules: [Rule], rule: Rule, original: [u8]?, edited: [u8], repaired: [u8]) -> Text {
  (before, after) = (rule.own(edited), rule.own(repaired))
  bytes = parts(before, after, (start, end) => {
    "  {address(rule.start + start)}: {hex(before[start..end])} -> {hex(after[start..end])}\n"
  })

  all = causes(rules, rule, original else edited, edited, repaired)
  reason: Text = if not all.is_empty() {
    all.first_items(3).join(", ") + if all.size > 3 { ", and more" } else { "" }
  } else if original is some(block) and rule.record is some(record) and record.is_empty(block) {
    "{record.name} is no longer empty"
  } else if original is some(block) {
    expect rule.own(block) != before
    "it was edited itself"
  } else {
    expect not rule.holds(edited)
    "it didn't match its inputs"
  }

  "{heading(rule)}{bytes}  because {reason}\n"
}

pub fn conflicts(mirrors: [Rule], original: [u8]?, edited: [u8]) -> Text {
  mirrors.map(mirror => conflict(mirror, original, edited)).join("")
}

// Shows both copies of a mirror. A long one has the bytes that were edited in both, then those in
// just the copy, those in just the source, and those in neither. If its copies agree, it has
// the bytes that were edited in the copy.
pub fn conflict(mirror: Rule, original: [u8]?, edited: [u8]) -> Text {
  if mirror.size <= 8 {
    return heading(mirror) + both_copies(mirror, 0, mirror.size, original, edited)
  }

  before = original else edited
  in_source = differing_offsets(mirror.covered(before), mirror.covered(edited))
  in_copy = differing_offsets(mirror.own(before), mirror.own(edited))
  differing = if mirror.holds(edited) {
    in_copy
  } else {
    differing_offsets(mirror.own(edited), mirror.expected(edited))
  }

  var text = heading(mirror)
  for kind in [(true, true), (false, true), (true, false), (false, false)] {
    offsets = differing.filter(at => (in_source.has(at), in_copy.has(at)) == kind)
    text.add(first_runs(offsets, (start, end) => both_copies(mirror, start, end, original, edited)))
  }

  text
}

fn both_copies(mirror: Rule, start: Int, end: Int, original: [u8]?, edited: [u8]) -> Text {
  source = one_copy(mirror.inputs[0].0 + start, end - start, original, edited)
  "  source {source}\n  copy   {one_copy(mirror.start + start, end - start, original, edited)}\n"
}

fn one_copy(at: Int, size: Int, original: [u8]?, edited: [u8]) -> Text {
  now = hex(edited[at..at + size])
  block = original else return "{address(at)}: {now}"
  was = hex(block[at..at + size])
  "{address(at)}: {now} ({if was == now { "not edited" } else { "was {was}" }})"
}

// Shows a rule that doesn't hold.
pub fn fault(rule: Rule, block: [u8]) -> Text {
  if rule.overflow(block) is some(total) {
    room = "{rule.size} byte{if rule.size == 1 { "" } else { "s" }}"
    return "{heading(rule)}  the total {total} doesn't fit in {room}\n"
  }

  (actual, expected) = (rule.own(block), rule.expected(block))
  heading(rule) + parts(actual, expected, (start, end) => {
    at = address(rule.start + start)
    "  {at}: has {hex(actual[start..end])}, but its inputs give {hex(expected[start..end])}\n"
  })
}
