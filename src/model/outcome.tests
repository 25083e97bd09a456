// How the model says that a repair ends. It knows nothing about order: it recalculates every field
// until none changes.
import ../history { History }
import ./rules { Rule, used_in }

// How a repair ends. Fields are named by their addresses, in order.
pub type Outcome =
  | repaired(List<u8>)
  | broken_original(List<Size>)
  | both_edited(List<Size>)
  | copy_edited(List<Size>)
  | copies_differ(List<Size>)
  | overflow
  | unsettled(start: Size, end: Size)  // The model never says this itself. See `may_be_in_doubt`.

// A total that doesn't fit keeps the bytes that it was given.
fn wanted(rule: Rule, given: [u8], block: [u8]) -> List<u8> {
  if rule.overflow(block) is none { rule.expected(block) } else { copy rule.own(given) }
}

pub fn settled(rules: [Rule], given: [u8]) -> List<u8> {
  used = used_in(rules, given)
  var block = copy given
  while used.first_where(each => each.own(block) != wanted(each, given, block)[..]) is some(rule) {
    for index, byte in wanted(rule, given, block) { block[rule.start + index] = byte }
  }

  block
}

pub fn addresses(rules: [Rule], passes: fn(Rule) -> Bool) -> List<Size> {
  rules.filter(passes).map(rule => rule.start).sorted()
}

pub fn edited_only_in_copy(rules: [Rule], original: [u8], edited: [u8]) -> List<Rule> {
  rules.filter(rule => {
    rule.kind is :mirror
      and rule.own(edited) != rule.own(original)
      and rule.covered(edited) == rule.covered(original)
  })
}

pub fn model_outcome(rules: [Rule], history: History, edited: [u8]) -> Outcome {
  used = used_in(rules, edited)
  differing = used.filter(rule => rule.kind is :mirror and not rule.holds(edited))
  repaired = settled(rules, edited)
  var undone = List<Size>()
  match history {
    :sources_are_right => {}
    :unknown => if not differing.is_empty() {
      return :copies_differ(addresses(differing, _ => true))
    }
    :original(original) => {
      broken = addresses(used_in(rules, original), rule => not rule.holds(original))
      if not broken.is_empty() { return :broken_original(broken) }
      touched = differing.filter(rule => rule.own(edited) != rule.own(original))
      both = addresses(touched, rule => rule.covered(edited) != rule.covered(original))
      if not both.is_empty() { return :both_edited(both) }
      undone = addresses(
        edited_only_in_copy(used, original, edited),
        rule => rule.own(repaired) != rule.own(edited),
      )
    }
  }

  if used.any(rule => rule.overflow(repaired) is not none) { return :overflow }
  if undone.is_empty() { :repaired(repaired) } else { :copy_edited(undone) }
}

fn depends_on_used(rules: [Rule], rule: Rule) -> Bool {
  not rule.used_records().is_empty()
    or rules.any(
      other => other.start != rule.start and rule.covers(other) and depends_on_used(rules, other)
    )
}

// Whether this record may be named in place of a total that doesn't fit. It has to be blank apart
// from its derived parts, and one of those has to depend on `[used]`.
pub fn may_be_in_doubt(rules: [Rule], edited: [u8], start: Size, end: Size) -> Bool {
  parts = used_in(rules, edited).filter(rule => rule.record?.start == start)
  for at in start..end {
    if not parts.any(part => part.has(at) or edited[at] == part.record?.blank) { return false }
  }

  parts.any(part => depends_on_used(rules, part))
}
