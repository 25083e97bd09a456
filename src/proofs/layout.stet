// Why a topological order of the tree's nodes has the fields in order, and why no cycle can.
part of layout

// Whether `node` is `root`, or is somewhere below it.
spec fn is_under(node: Int, root: Int) -> Bool {
  decreases max(node, 0)

  root > 0 and (node == root or (node > root and is_under(node / 2, root)))
}

// Whether one of these edges goes to a subtree that has the leaf.
spec fn leads_to(targets: [u32], leaf: Int) -> Bool {
  any target in targets { is_under(leaf, target) }
}

// Whether a node has the edges that it needs.
spec fn has_edges(fields: [Field], leaf_count: Int, node: Int, targets: [u32]) -> Bool {
  if leaf_count <= node < leaf_count + fields.size {
    every other in 0..fields.size {
      if depends(fields[node - leaf_count], fields[other]) { leads_to(targets, leaf_count + other) }
    }
  } else {
    node <= 0 or every child in 2 * node..min(2 * node + 2, leaf_count + fields.size) {
      any target in targets { target == child }
    }
  }
}

proof fn shifted_is_above(node: Int, height: Int) {
  require 0 <= height <= 56 and node >> height > 0
  decreases height
  claim is_under(node, node >> height)

  if height > 0 { shifted_is_above(node / 2, height - 1) }
}

proof fn subtree_has_leaves(first: Size, height: Int) {
  require first > 0 and 0 <= height <= u64(first).trailing_zeros()
  claim every leaf in first..first + (1 << height) { is_under(leaf, first >> height) }

  prove every leaf in first..first + (1 << height) { is_under(leaf, first >> height) } by {
    shifted_is_above(leaf, height)
  }
}

// The graph has its edges, and each of `nodes` comes after its successors.
spec fn is_sorted(fields: [Field], leaf_count: Int, needs: graph.Graph, nodes: [u32]) -> Bool {
  fields.size <= leaf_count
    and needs.node_count == leaf_count + fields.size
    and (every node in nodes { node < needs.node_count })
    and (every node in 0..needs.node_count {
      has_edges(fields, leaf_count, node, needs.successors(node))
    })
    and every position in 0..nodes.size {
      every target in needs.successors(nodes[position]) { nodes[..position].has(target) }
    }
}

// All of a subtree comes before its root.
proof fn comes_before_root(
  fields: [Field],
  leaf_count: Int,
  needs: graph.Graph,
  nodes: [u32],
  position: Int,
  node: Int,
) {
  require is_sorted(fields, leaf_count, needs, nodes)
  require 0 <= position < nodes.size and node < needs.node_count and is_under(node, nodes[position])
  decreases max(node, 0)
  claim any earlier in 0..=position { nodes[earlier] == node }

  if node != nodes[position] {
    comes_before_root(fields, leaf_count, needs, nodes, position, node / 2)
  }
}

// No leaf depends on itself or on a later one.
spec fn has_leaves_in_order(fields: [Field], leaf_count: Int, nodes: [u32]) -> Bool {
  (every node in nodes { node < leaf_count + fields.size }) and every later in 0..nodes.size {
    every position in 0..=later {
      nodes[position] < leaf_count
        or nodes[later] < leaf_count
        or not depends(fields[nodes[position] - leaf_count], fields[nodes[later] - leaf_count])
    }
  }
}

proof fn dependency_comes_first(
  fields: [Field],
  leaf_count: Int,
  needs: graph.Graph,
  nodes: [u32],
  position: Int,
  other: Int,
) {
  require is_sorted(fields, leaf_count, needs, nodes)
  require 0 <= position < nodes.size and nodes[position] >= leaf_count and 0 <= other < fields.size
  require depends(fields[nodes[position] - leaf_count], fields[other])
  claim any earlier in 0..position { nodes[earlier] == leaf_count + other }

  prove every root in 0..position {
    if is_under(leaf_count + other, nodes[root]) {
      any earlier in 0..position { nodes[earlier] == leaf_count + other }
    }
  } by {
    comes_before_root(fields, leaf_count, needs, nodes, root, leaf_count + other)
  }
}

proof fn leaves_are_in_order(fields: [Field], leaf_count: Size, needs: graph.Graph, nodes: [u32]) {
  require is_sorted(fields, leaf_count, needs, nodes)
  require nodes.size == needs.node_count
  require every node in 0..needs.node_count { nodes.has(u32(node)) }
  claim nodes.all_distinct(node => node) and has_leaves_in_order(fields, leaf_count, nodes)

  pigeonhole(range_list(0, nodes.size), node => u32.wrap(node), nodes)
  prove every later in 0..nodes.size {
    every position in 0..=later {
      if nodes[position] >= leaf_count and nodes[later] >= leaf_count {
        not depends(fields[nodes[position] - leaf_count], fields[nodes[later] - leaf_count])
      }
    }
  } by {
    if depends(fields[nodes[position] - leaf_count], fields[nodes[later] - leaf_count]) {
      dependency_comes_first(fields, leaf_count, needs, nodes, position, nodes[later] - leaf_count)
    }
  }
}

// Each step along a ring goes to a field that's earlier in the order, so it can't come back.
proof fn order_rules_out_cycle(fields: [Field], order: [u32], ring: [Field]) {
  require is_order(fields, order) and are_among(ring, fields)
  claim not is_cycle(ring)

  if is_cycle(ring) { none_is_before(fields, order, ring, order.size) }
}

proof fn none_is_before(fields: [Field], order: [u32], ring: [Field], count: Int) {
  require is_order(fields, order) and are_among(ring, fields) and is_cycle(ring)
  require 0 <= count <= order.size
  decreases count
  claim every position in 0..count {
    every index in 0..ring.size { not identical(fields[order[position]], ring[index]) }
  }

  if count > 0 {
    none_is_before(fields, order, ring, count - 1)
    prove every index in 0..ring.size { not identical(fields[order[count - 1]], ring[index]) } by {
      next = if index + 1 < ring.size { index + 1 } else { 0 }
      prove depends(ring[index], ring[next])
    }
  }
}
