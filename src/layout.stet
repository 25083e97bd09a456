// A block's derived fields, and the order in which they can be calculated.
//
// A field depends on each field that lies in the bytes it covers, even partly.
//
// An empty record matters in two ways. Its own fields aren't in use, so they're never checked or
// written (`fields_in_use`). And if it's one that `[used]` reads, it's skipped (`empty_records`).
part proofs/layout

import graph
import ./field { Field, FieldSet, depends, fits, is_right }
import ./span { Span }
import ./subset { is_member, is_subset_of }
import ./tables { Erasable, RecordSet, Table, is_empty_in, meets_empty_record, record_end }

pub type Layout {
  pub readonly fields: List<Field>,  // In order of address. No two overlap.
  pub readonly order: List<u32>,  // Indexes of all the fields, each after those it depends on.
  pub readonly block_size: Size?,  // The block's exact size, if the layout gives one.
  pub readonly tables: List<Table>,  // Their derived parts are among the fields.
  pub readonly skippable: List<Erasable>,  // The records that `[used]` reads, unless they're empty.
  pub readonly named: List<Named>,  // Every name but a part's, in the order of their lines.
}
  claim are_apart(@fields)
  claim is_order(@fields, @order)

pub data Named { name: Text, place: Span }

// Each field ends before the next begins.
pub spec fn are_apart(fields: [Field]) -> Bool {
  every later in 0..fields.size {
    every earlier in 0..later { fields[earlier].place.end <= fields[later].place.start }
  }
}

// The order has each field's index once, and no field depends on itself or on a later one.
pub spec fn is_order(fields: [Field], order: [u32]) -> Bool {
  (every index in order { index < fields.size })
    and (every index in 0..fields.size {
      any listed in order { listed == index }
    })
    and order.all_distinct(index => index)
    and every later in 0..order.size {
      every position in 0..=later { not depends(fields[order[position]], fields[order[later]]) }
    }
}

// Two fields that would both write the same byte.
pub data Overlap { first: Field, second: Field }

pub type Cycle { pub readonly fields: List<Field> }
  claim is_cycle(@fields)

// Each field depends on the next, and the last depends on the first.
pub spec fn is_cycle(ring: [Field]) -> Bool {
  ring.size > 0
    and depends(ring[ring.size - 1], ring[0])
    and every next in 1..ring.size { depends(ring[next - 1], ring[next]) }
}

spec fn are_among(some_fields: [Field], fields: [Field]) -> Bool {
  every wanted in some_fields {
    any field in fields { identical(field, wanted) }
  }
}

// Why a block can't have this layout.
pub type Misfit =
  | wrong_size(expected: Size)
  | too_short(needed: Size, name: Text)
  | unlike_original(original_size: Size)

pub fn Layout.new(
  take fields: List<Field>,
  block_size: Size? = none,
  take tables: List<Table> = [],
  take skippable: List<Erasable> = [],
  take named: List<Named> = [],
) -> Layout fails Overlap | Cycle {
  // No field is lost, changed or made up.
  claim if succeeds {
    is_permutation(result.fields, old fields)
      and result.block_size == block_size
      and result.tables == old tables
      and result.skippable == old skippable
      and result.named == old named
  }

  // A cycle or an overlap that's reported is among these fields, and is a real one.
  claim if fails Cycle(cycle) {
    is_cycle(cycle.fields) and are_among(cycle.fields, old fields)
  }

  claim if fails Overlap(found) {
    found.first.place.overlaps(found.second.place) and any index in 0..(old fields).size {
      any other in 0..(old fields).size {
        index != other
          and identical((old fields)[index], found.first)
          and identical((old fields)[other], found.second)
      }
    }
  }

  // Fields that have a cycle are always refused.
  claim every ring: List<Field> {
    if is_cycle(ring) and are_among(ring, old fields) { fails }
  }

  fields.sort_by_int(field => field.place.start)
  for index in 1..fields.size {
    if fields[index - 1].place.overlaps(fields[index].place) {
      fail Overlap { first: fields[index - 1], second: fields[index] }
    }
  }

  order = dependency_order(fields)
  prove every ring: List<Field> {
    if are_among(ring, fields) { not is_cycle(ring) }
  } by {
    order_rules_out_cycle(fields, order, ring)
  }

  Layout { fields, order, block_size, tables, skippable, named }
}

pub fn Layout.misfit(self, size: Size, original_size: Size? = none) -> Misfit? {
  claim (result is none)
    == (all_fit(self, size)
      and (@block_size else size) == size
      and (original_size else size) == size)

  if @block_size is some(expected) and size != expected { return :wrong_size(expected) }
  if @tables.first_where(each => each.extent().end > size) is some(cut) {
    return :too_short(cut.extent().end, cut.name)
  }

  if @fields.max_by(field => field.end()) is some(furthest) and furthest.end() > size {
    return :too_short(furthest.end(), furthest.name)
  }

  if original_size is some(other) and size != other { return :unlike_original(other) }
  last = try @named.max_by(each => each.place.end)
  if last.place.end > size { :too_short(last.place.end, last.name) } else { none }
}

// A block of this size has every byte that the layout names, reads or writes.
pub spec fn all_fit(layout: Layout, size: Int) -> Bool {
  (every field in layout.fields { fits(field, size) })
    and (every each in layout.named { each.place.end <= size })
    and every each in layout.tables { record_end(each, each.count - 1) <= size }
}

// A field is in use unless it's in one of the block's empty records.
pub spec fn is_in_use(layout: Layout, field: Field, block: [u8]) -> Bool {
  every each in layout.tables { not meets_empty_record(each, each.count, field.place, block) }
}

// A record is read just once, however many fields it has.
pub fn Layout.fields_in_use(self, block: [u8]) -> FieldSet {
  claim is_subset_of(result, @fields)
  claim every index, field in @fields { is_member(index, result) == is_in_use(self, field, block) }

  var in_use = FieldSet { flags: List.filled(@fields.size, true) }
  for each in @tables {
    if each.blank is not none { @remove_empty_records(each, block, edit in_use) }
  }

  in_use
}

fn Layout.remove_empty_records(self, records: Table, block: [u8], edit in_use: FieldSet) {
  proved require is_subset_of(in_use, @fields)
  claim is_subset_of(in_use, @fields)
  claim every index, field in @fields {
    is_member(index, in_use)
      == (is_member(index, old in_use)
        and not meets_empty_record(records, records.count, field.place, block))
  }

  for number in 0..records.count {
    invariant is_subset_of(in_use, @fields) and every index, field in @fields {
      is_member(index, in_use)
        == (is_member(index, old in_use)
          and not meets_empty_record(records, number, field.place, block))
    }

    if records.erasable(number) is some(record) and record.is_empty(block) {
      (first, end) = fields_in(@fields, record.place)
      in_use.remove_range(first, end)
    }
  }
}

// Returns the skippable records that are empty. Each is read just once, however many inputs it has.
pub fn Layout.empty_records(self, block: [u8]) -> RecordSet {
  claim result == empties_in(self, block)

  RecordSet { flags: @skippable.map(record => record.is_empty(block)) }
}

pub spec fn empties_in(layout: Layout, block: [u8]) -> RecordSet {
  RecordSet { flags: layout.skippable.map(record => is_empty_in(record, block)) }
}

// Every relationship holds in this block, apart from those of its empty records.
pub spec fn is_sealed(layout: Layout, block: [u8]) -> Bool {
  every field in layout.fields {
    if is_in_use(layout, field, block) { is_right(field, block, empties_in(layout, block)) }
  }
}

// Returns the indexes of the fields that are in use in this block, but don't hold.
pub fn Layout.broken_fields(self, block: [u8]) -> List<Size> {
  claim result.is_empty() == is_sealed(self, block)
  claim lists(
    self,
    result,
    field => is_in_use(self, field, block) and not is_right(field, block, empties_in(self, block)),
  )

  empties = @empty_records(block)
  @used_fields_where(block, field => not field.holds(block, empties))
}

// Returns the indexes of the fields that are in use in this block, and pass a test.
pub fn Layout.used_fields_where(self, block: [u8], passes: fn(Field) -> Bool) -> List<Size> {
  in_use = @fields_in_use(block)
  var indexes = List<Size>()
  for index, field in @fields {
    if in_use.has(index) and passes(field) { indexes.push(index) }
  }

  indexes
}

// The indexes are those of all the fields that pass a test, and of no others.
pub spec fn lists(layout: Layout, indexes: [Size], passes: fn(Field) -> Bool) -> Bool {
  (every index in indexes { index < layout.fields.size and passes(layout.fields[index]) })
    and every index, field in layout.fields {
      if passes(field) { indexes.has(index) }
    }
}

// Returns the index of the field that has this byte, or else of the next one, if there is one.
pub fn first_field_from(fields: [Field], offset: Size) -> Size {
  fields.partition_point(field => field.place.end <= offset)
}

// Returns the range of the indexes of the fields that have any of these bytes.
pub fn fields_in(fields: [Field], range: Span) -> (Size, Size) {
  proved require are_apart(fields)
  claim result.1 <= fields.size and every index, field in fields {
    (result.0 <= index < result.1) == field.place.overlaps(range)
  }

  (
    first_field_from(fields, range.start),
    fields.partition_point(field => field.place.start < range.end),
  )
}

// A field may cover thousands of others, so an edge for each could take quadratic memory. But the
// fields in a range are neighbors. So the fields are made the leaves of a binary tree, in which
// node n depends on nodes 2n and 2n + 1, and a field depends on a few whole subtrees.
fn dependency_order(fields: [Field]) -> List<u32> fails Cycle {
  proved require are_apart(fields)
  claim if succeeds { is_order(fields, result) }
  claim if fails cycle { are_among(cycle.fields, fields) }

  var leaf_count = 1
  while leaf_count < fields.size { leaf_count *= 2 }

  needs = dependency_graph(fields, leaf_count)
  nodes = needs.reverse_toposort() catch cycle {
    fail checked_cycle(leaves(cycle.nodes, leaf_count).map(index => copy fields[index]))
  }

  proof leaves_are_in_order(fields, leaf_count, needs, nodes)
  prove every index in 0..fields.size { nodes.has(u32(leaf_count + index)) }
  leaves(nodes, leaf_count)
}

// The graph library proves its orders, but not its cycles.
fn checked_cycle(take ring: List<Field>) -> Cycle {
  if ring.is_empty() { panic("a cycle has a field") }
  for index, field in ring {
    next = if index + 1 < ring.size { index + 1 } else { 0 }
    if not field.depends_on(ring[next]) { panic("each field in a cycle depends on the next") }
  }

  Cycle { fields: ring }
}

fn dependency_graph(fields: [Field], leaf_count: Size) -> graph.Graph {
  proved require are_apart(fields) and fields.size <= leaf_count
  claim result.node_count == leaf_count + fields.size
  claim every node in 0..result.node_count {
    has_edges(fields, leaf_count, node, result.successors(node))
  }

  var edges = graph.Graph.new()
  for node in 0..leaf_count + fields.size {
    invariant edges.node_count == node and edges.first_edge(node) == edges.targets.size

    // A later node's edges don't disturb an earlier one's.
    invariant every done in 0..node { has_edges(fields, leaf_count, done, edges.successors(done)) }

    if node >= leaf_count {
      add_dependencies(edit edges, fields, leaf_count, node - leaf_count)
    } else if node > 0 {
      for child in 2 * node..min(2 * node + 2, leaf_count + fields.size) { edges.add(child) }
    }

    edges.end_node()
  }

  edges
}

// Adds edges that lead to each field that the one at `index` depends on.
fn add_dependencies(edit edges: graph.Graph, fields: [Field], leaf_count: Size, index: Size) {
  proved require are_apart(fields) and index < fields.size <= leaf_count
  claim (old edges).targets.is_prefix_of(edges.targets)
  claim every other in 0..fields.size {
    if depends(fields[index], fields[other]) {
      leads_to(edges.targets[old edges.targets.size..], leaf_count + other)
    }
  }

  for input in fields[index].inputs {
    (first, end) = fields_in(fields, input.range)
    if fields[index].is_self_zero and first <= index < end {
      add_subtrees(edit edges, leaf_count + first, leaf_count + index)
      add_subtrees(edit edges, leaf_count + index + 1, leaf_count + end)
    } else {
      add_subtrees(edit edges, leaf_count + first, leaf_count + end)
    }
  }
}

// Adds an edge to each of the largest subtrees whose leaves are all in `first..end`.
fn add_subtrees(edit edges: graph.Graph, first: Size, end: Size) {
  proved require first > 0
  claim (old edges).targets.is_prefix_of(edges.targets)
  claim every leaf in first..end { leads_to(edges.targets[old edges.targets.size..], leaf) }

  var leaf = first
  while leaf < end {
    height = min(u64(leaf).trailing_zeros(), u64(end - leaf).bit_width() - 1)
    proof subtree_has_leaves(leaf, height)
    edges.add(leaf >> height)
    leaf += 1 << height
  }
}

// Returns the indexes of the fields among these nodes.
fn leaves(nodes: [u32], leaf_count: Size) -> List<u32> {
  claim every node in nodes {
    node < leaf_count or any index in result { index == node - leaf_count }
  }

  nodes.filter(node => node >= leaf_count).map(node => u32(node - leaf_count))
}
