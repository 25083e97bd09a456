import random
import ./field { Checksum }
import ./input { Input }
import ./span { Span }
import ./sums { Items }

fn span(start: Size, end: Size) -> Span { Span { start, end } }

fn sum(name: Str, place: Span, ranges: [Span], is_self_zero: Bool = false) -> Field {
  inputs = ranges.map(range => Input { range })
  Field { name, place, method: :sum(Checksum { items: Items {} }), inputs, is_self_zero }
}

// Returns the names in the order of calculation, or those in the cycle.
fn outcome(take fields: List<Field>) -> Text {
  layout = Layout(fields) catch Cycle(cycle) {
    return "cycle: {cycle.fields.map(field => copy field.name).sorted().join(" ")}"
  }

  layout.order.map(index => copy layout.fields[index].name).join(" ")
}

test "an inner check comes before the one around it, wherever they are" {
  outer = sum("outer", span(0, 1), [span(1, 8)])
  middle = sum("middle", span(1, 2), [span(2, 8)])
  inner = sum("inner", span(7, 8), [span(4, 7)])
  expect outcome([middle, outer, inner]) == "inner middle outer"
  expect outcome([]) == ""
}

test "one shared byte is a dependency, and a range that only touches isn't" {
  second = sum("second", span(4, 6), [span(0, 1)])
  expect outcome([sum("first", span(0, 1), [span(5, 8)]), second]) == "cycle: first second"
  expect outcome([sum("first", span(0, 1), [span(1, 4), span(6, 8)]), second]) == "first second"
}

test "a check may cover itself only if it reads itself as zero" {
  expect outcome([sum("a", span(1, 2), [span(0, 4)])]) == "cycle: a"
  expect outcome([sum("a", span(1, 2), [span(0, 4)], is_self_zero: true)]) == "a"
}

test "two fields can't share a byte" {
  fields = [sum("a", span(0, 4), [span(8, 9)]), sum("b", span(3, 5), [span(8, 9)])]
  expect outcome(copy fields[..]) fails Overlap { .. }
}

test "a block has to hold every range, and have any size that's given" {
  fields: List<Field> = [sum("a", span(0, 1), [span(1, 8), span(1, 2)])]
  expect Layout(fields).misfit(7) == :too_short(8, "a")
  expect Layout(fields).misfit(each(8, 9)) is none
  expect Layout(fields, 10).misfit(each(9, 11)) == :wrong_size(10)
}

// Compares byte by byte.
fn plainly_depends(field: Field, other: Field) -> Bool {
  if field.name == other.name and field.is_self_zero { return false }
  for offset in other.place.start..other.place.end {
    if field.inputs.any(input => input.range.start <= offset < input.range.end) { return true }
  }

  false
}

// Small ranges keep cycles rare enough for both outcomes to be common.
fn random_fields(seed: u32, count: Size) -> List<Field> {
  var rng = random.new(seed), fields = List<Field>()
  for index in 0..count {
    var inputs = List<Span>()
    for _ in 0..=rng.below(2) {
      start = rng.below(3 * index + 6)
      limit = if rng.below(count) == 0 { 3 * count } else { max(3 * index - start, 1) }
      inputs.push(span(start, start + 1 + rng.below(limit)))
    }

    place = span(3 * index, 3 * index + 1 + rng.below(3))
    fields.push(sum("f{index}", place, inputs, is_self_zero: rng.below(8) > 0))
  }

  fields
}

test "the result is a true order or a true cycle" (seed: u32, count: u8) {
  fields = random_fields(seed, count % 40)
  layout = Layout(fields) catch Cycle(cycle) {
    ring = cycle.fields
    expect not ring.is_empty() and Set.of(ring.map(field => copy field.name)).size == ring.size
    for index, field in ring { expect plainly_depends(field, ring[(index + 1) % ring.size]) }
    return
  }

  expect layout.order.sorted() == List.filled_by(fields.size, index => u32(index))
  for position, index in layout.order {
    for later in layout.order[position..] {
      expect not plainly_depends(layout.fields[index], layout.fields[later])
    }
  }
}
