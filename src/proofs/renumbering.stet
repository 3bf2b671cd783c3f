// Why renumbering a graph's nodes doesn't change their true scores.

part of truth

spec fn node_at(order: [u32], at: Int) -> u32 {
  if 0 <= at < order.size { order[at] } else { 0 }
}

// The same scores, with each node numbered by its position in the order.
pub spec fn Truth.renumbered(self, order: [u32]) -> Truth {
  Truth { numerators: order.map(a => order.map(b => @at(a, b))), denominator: @denominator }
}

spec fn nodes_at(order: [u32], numbers: [u32]) -> [u32] { numbers.map(at => node_at(order, at)) }

proof fn sources_are_reordered(graph: Graph, other: Graph, order: [u32], a: Int) {
  require other.renumbers(graph, order), 0 <= a < order.size

  spec nodes = nodes_at(order, other.sources[a])
  claim is_permutation(nodes, graph.sources[order[a]])
  claim other.sources[a].size == graph.sources[order[a]].size

  pigeonhole_in_range(order, node => Int(node), 0, order.size)
  prove every node in graph.sources[order[a]] { nodes.has(node) } by {
    spec at = order.find(node) else 0
    prove other.sources[a].has(u32.wrap(at))
  }

  same_nodes_are_reordered(nodes, graph.sources[order[a]])
}

proof fn same_nodes_are_reordered(firsts: [u32], seconds: [u32]) {
  require firsts.all_distinct(node => node), seconds.all_distinct(node => node)
  require every node: u32 { firsts.has(node) == seconds.has(node) }
  claim is_permutation(firsts, seconds)
}

proof fn renumbered_total(
  truth: Truth,
  moved: Truth,
  graph: Graph,
  other: Graph,
  order: [u32],
  a: Int,
  b: Int,
) {
  require other.renumbers(graph, order), 0 <= a < order.size, 0 <= b < order.size
  require every i in 0..order.size {
    every j in 0..order.size { moved.at(i, j) == truth.at(order[i], order[j]) }
  }

  spec to_a = graph.sources[order[a]]
  spec to_b = graph.sources[order[b]]
  claim other.sources[a].size == to_a.size, other.sources[b].size == to_b.size
  claim moved.total(other.sources[a], other.sources[b]) == truth.total(to_a, to_b)

  sources_are_reordered(graph, other, order, a)
  sources_are_reordered(graph, other, order, b)
  total_is_renamed(truth, moved, order, other.sources[a], other.sources[b])
}

proof fn total_is_renamed(truth: Truth, moved: Truth, order: [u32], firsts: [u32], seconds: [u32]) {
  require every i in firsts {
    every j in seconds {
      moved.at(i, j) == truth.at(node_at(order, i), node_at(order, j))
    }
  }

  claim moved.total(firsts, seconds)
    == truth.total(nodes_at(order, firsts), nodes_at(order, seconds))

  if seconds.last() is some(last) {
    total_is_renamed(truth, moved, order, firsts, seconds[..seconds.size - 1])
  }
}

pub proof fn renumbered_solves(
  truth: Truth,
  moved: Truth,
  graph: Graph,
  other: Graph,
  order: [u32],
  decay: Decay,
) {
  require other.renumbers(graph, order),
    truth.solves(graph, decay),
    moved == truth.renumbered(order)
  claim moved.solves(other, decay)
  claim every a in 0..order.size {
    every b in 0..order.size { moved.at(a, b) == truth.at(order[a], order[b]) }
  }

  prove every a in 0..order.size {
    every b in 0..order.size {
      0 <= moved.at(a, b) <= scale * moved.denominator and moved.holds_at(other, decay, a, b)
    }
  } by {
    renumbered_total(truth, moved, graph, other, order, a, b)
  }
}

// Bounds that were worked out under another numbering are right for the original one.
pub proof fn renumbered_is_right(
  graph: Graph,
  other: Graph,
  order: [u32],
  decay: Decay,
  a: Int,
  b: Int,
  bounds: Bounds,
) {
  require other.renumbers(graph, order), 0 <= a < order.size, 0 <= b < order.size
  claim if is_right(other, decay, a, b, bounds) {
    is_right(graph, decay, order[a], order[b], bounds)
  }

  if not is_right(other, decay, a, b, bounds) { return }
  prove every truth: Truth {
    if truth.solves(graph, decay) { truth.is_within(order[a], order[b], bounds) }
  } by {
    renumbered_solves(truth, truth.renumbered(order), graph, other, order, decay)
  }

  one_way_encloses(graph, decay, order[a], order[b], bounds)
  sources_are_reordered(graph, other, order, a)
  sources_are_reordered(graph, other, order, b)
}
