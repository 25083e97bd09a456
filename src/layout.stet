// A block's derived fields, and the order in which they can be calculated.
//
// A field depends on each field that lies in the bytes it covers, even partly.
import graph
import ./field { Field }

pub type Layout {
  pub readonly fields: List<Field>,  // In order of address. No two overlap.
  pub readonly order: List<u32>,     // Indexes of all the fields, each after those it depends on.
  pub readonly block_size: Size?,    // The block's exact size, if the layout gives one.
}

// Two fields that would both write the same byte.
pub data Overlap { first: Field, second: Field }

// Each field depends on the next, and the last depends on the first.
pub data Cycle { fields: List<Field> }

// Why a block can't have this layout.
pub type Misfit = wrong_size(expected: Size) | too_short(needed: Size, name: Text)

pub fn Layout.new(take fields: List<Field>, block_size: Size? = none) -> Layout
    fails Overlap | Cycle {
  fields.sort_by_int(field => field.place.start)
  for index in 1..fields.size {
    if fields[index - 1].place.overlaps(fields[index].place) {
      fail Overlap { first: fields[index - 1], second: fields[index] }
    }
  }

  order = dependency_order(fields)
  Layout { fields, order, block_size }
}

pub fn Layout.misfit(self, size: Size) -> Misfit? {
  if @block_size is some(expected) and size != expected { return :wrong_size(expected) }
  furthest = try @fields.max_by(field => field.end())
  if furthest.end() > size { :too_short(furthest.end(), furthest.name) } else { none }
}

// Returns the indexes of the fields that don't hold in this block.
pub fn Layout.broken_fields(self, block: [u8]) -> List<Size> {
  claim result.is_empty() == every field in @fields { field.holds(block) }

  @fields_where(field => not field.holds(block))
}

// Returns the indexes of the fields that pass a test.
pub fn Layout.fields_where(self, passes: fn(Field) -> Bool) -> List<Size> {
  var indexes = List<Size>()
  for index, field in @fields {
    if passes(field) { indexes.push(index) }
  }

  indexes
}

// Returns the index of the field that has this byte, or else of the next one, if there is one.
pub fn first_field_from(fields: [Field], offset: Size) -> Size {
  fields.partition_point(field => field.place.end <= offset)
}

// A field may cover thousands of others, so an edge for each could take quadratic memory. But the
// fields in a range are neighbors. So the fields are made the leaves of a binary tree, in which
// node n depends on nodes 2n and 2n + 1, and a field depends on a few whole subtrees.
fn dependency_order(fields: [Field]) -> List<u32> fails Cycle {
  var leaf_count = 1
  while leaf_count < fields.size { leaf_count *= 2 }

  needs = graph.Graph.filled_by(leaf_count + fields.size, (edit edges, node) => {
    if node >= leaf_count {
      each_dependency_run(fields, node - leaf_count, (first, end) => {
        add_subtrees(edit edges, leaf_count + first, leaf_count + end)
      })
    } else if node > 0 {
      for child in 2 * node..min(2 * node + 2, leaf_count + fields.size) { edges.add(child) }
    }
  })

  nodes = needs.reverse_toposort() catch cycle {
    fail Cycle { fields: leaves(cycle.nodes, leaf_count).map(index => copy fields[index]) }
  }

  leaves(nodes, leaf_count)
}

// Passes on the fields that one depends on, as half-open ranges of indexes, which may be empty.
fn each_dependency_run(fields: [Field], index: Size, handle: fn(Size, Size)) {
  for input in fields[index].inputs {
    first = first_field_from(fields, input.start)
    end = fields.partition_point(field => field.place.start < input.end)
    if fields[index].is_self_zero and first <= index < end {
      handle(first, index)
      handle(index + 1, end)
    } else {
      handle(first, end)
    }
  }
}

// Adds an edge to each of the largest subtrees whose leaves are all in `first..end`.
fn add_subtrees(edit edges: graph.Graph, first: Size, end: Size) {
  var leaf = first
  while leaf < end {
    height = min(u64(leaf).trailing_zeros(), u64(end - leaf).bit_width() - 1)
    edges.add(leaf >> height)
    leaf += 1 << height
  }
}

// Returns the indexes of the fields among these nodes.
fn leaves(nodes: [u32], leaf_count: Size) -> List<u32> {
  nodes.filter(node => node >= leaf_count).map(node => u32(node - leaf_count))
}
