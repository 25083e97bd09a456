// Compares repairs of random layouts with a model that shares no code with them. The model knows
// nothing about order: it recalculates every field until none changes.
import random
import ./explain
import ./field { Overflow }
import ./layout { Layout }
import ./mirrors { Conflicts }
import ./parse { parse_layout }
import ./repair { BrokenOriginal, History }
import ./rules { Kind, Rule, block_size, coin, layout_text, random_byte, random_rules }

// How a repair ends. Fields are named by their addresses, in order.
type Outcome =
  | repaired(List<u8>)
  | broken_original(List<Size>)
  | both_edited(List<Size>)
  | copy_edited(List<Size>)
  | copies_differ(List<Size>)
  | overflow

fn settled(rules: [Rule], take block: List<u8>) -> List<u8> {
  while rules.first_where(each => each.own(block) != each.expected(block)[..]) is some(rule) {
    for index, byte in rule.expected(block) { block[rule.start + index] = byte }
  }

  block
}

fn addresses(rules: [Rule], passes: fn(Rule) -> Bool) -> List<Size> {
  rules.filter(passes).map(rule => rule.start).sorted()
}

fn model_outcome(rules: [Rule], history: History, edited: [u8]) -> Outcome {
  differing = rules.filter(rule => rule.kind is :mirror and not rule.holds(edited))
  repaired = settled(rules, edited)
  var undone = List<Size>()
  match history {
    :sources_are_right => {}
    :unknown => if not differing.is_empty() {
      return :copies_differ(addresses(differing, _ => true))
    }
    :original(original) => {
      broken = addresses(rules, rule => not rule.holds(original))
      if not broken.is_empty() { return :broken_original(broken) }
      touched = differing.filter(rule => rule.own(edited) != rule.own(original))
      both = addresses(touched, rule => rule.covered(edited) != rule.covered(original))
      if not both.is_empty() { return :both_edited(both) }
      undone = addresses(touched, rule => rule.own(repaired) != rule.own(edited))
    }
  }

  if rules.any(rule => rule.overflow(repaired) is not none) { return :overflow }
  if undone.is_empty() { :repaired(repaired) } else { :copy_edited(undone) }
}

fn starts(layout: Layout, indexes: [Size]) -> List<Size> {
  indexes.map(index => layout.fields[index].place.start)
}

fn real_outcome(rules: [Rule], layout: Layout, history: History, edited: [u8]) -> Outcome {
  :repaired(repair.repair(layout, edited, history) catch e {
    return match e {
      BrokenOriginal(found) => :broken_original(starts(layout, found.fields))
      Conflicts(found) => match found.reason {
        :both_edited => :both_edited(starts(layout, found.fields))
        :copy_edited => :copy_edited(starts(layout, found.fields))
        :unknown => :copies_differ(starts(layout, found.fields))
      }
      Overflow(found) => {
        block = settled(rules, edited)
        expect rules.any(rule => {
          rule.name() == found.name
            and rule.size == found.size
            and rule.overflow(block) == found.total
        })

        :overflow
      }
    }
  })
}

// Edits any byte, or one of a field, or both copies of a mirror.
fn random_edit(edit rng: random.Rng, rules: [Rule], edit block: [u8]) {
  rule = rules[rng.below(rules.size)]
  offset = rng.below(rule.size)
  byte = random_byte(edit rng)
  if rule.kind is :mirror and coin(edit rng) {
    block[rule.inputs[0].0 + offset] = byte
    is_alike = coin(edit rng)
    block[rule.start + offset] = if is_alike {
      rule.expected(block)[offset]
    } else {
      random_byte(edit rng)
    }
  } else {
    block[if rng.below(4) == 0 { rule.start + offset } else { rng.below(block_size) }] = byte
  }
}

// Returns the names of the cases that this seed reached.
fn compare_with_model(seed: Int) -> List<Text> {
  var rng = random.new(seed), reached = List<Text>()
  rules = random_rules(edit rng)
  layout = parse_layout(layout_text(rules, is_usually_big: coin(edit rng)))

  var original = settled(rules, List.filled_by(block_size, _ => random_byte(edit rng)))
  if rng.below(16) == 0 { random_edit(edit rng, rules, edit original) }
  var edited = copy original
  for _ in 0..rng.below(6) { random_edit(edit rng, rules, edit edited) }

  expect starts(layout, layout.broken_fields(edited))
    == addresses(rules, rule => not rule.holds(edited))

  for history in [History.original(original), :unknown, :sources_are_right] {
    outcome = real_outcome(rules, layout, history, edited)
    expect outcome == model_outcome(rules, history, edited)
    expect repair.second_run_changes_nothing(layout, edited, history)

    :repaired(repaired) = outcome else {
      reached.push("{outcome}".cut('(').0)
      continue
    }

    explanation = explain.changes(layout, original, edited, repaired)
    for rule in rules {
      is_changed = rule.own(repaired) != rule.own(edited)
      expect explanation.text.contains("{rule.name()} at ") == is_changed
      if is_changed {
        reached.push("{rule.kind.name} with self=zero {rule.is_self_zero}")
      }
    }
  }

  reached
}

test "a repair agrees with the model" (seed: u32) { _ = compare_with_model(seed) }

test "a repair agrees with the model on a fixed set of layouts, which reach every case" {
  var counts = Map<Text, Int>()
  for seed in 0..600 {
    for case in compare_with_model(seed) { counts.increment(case) }
  }

  // There are five ways to stop, and each kind but a mirror is written with and without self=zero.
  expect counts.size == 5 + 2 * Kind.all.size - 1
  expect counts.all((_, count) => count >= 5)
}
