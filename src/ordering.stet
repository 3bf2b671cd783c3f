// Puts a graph's nodes in the order that evidence flows through them, whatever their numbers.
//
// A poor order can make scoring all pairs slow, but can't make it wrong.

part proofs/ordering

import ./digraph { Graph, are_below, is_order }

// Lists each node after those that point to it, apart from some that go early to break the cycles.
// Its time grows with the square of the number of nodes, so it's only for a small graph.
pub fn sources_first(graph: Graph) -> List<u32> {
  claim is_order(result) and result.size == graph.sources.size

  // The sources that each node is still waiting for, and the nodes that wait for it.
  var awaited = other_sources(graph)
  targets = targets_of(graph)

  var order = List<u32>(), left = all_nodes(graph)
  while not left.is_empty() {
    decreases left.size
    invariant is_order(order + left) and order.size + left.size == graph.sources.size

    // A node only waits for nodes that are left.
    invariant are_awaited(awaited, graph, left)

    spec (earlier, were_left) = (awaited, left)
    next = left.remove(find_next(graph, awaited, left))
    order.push(next)
    stop_awaiting(edit awaited, next, targets[next])
    proof listing_keeps_awaited(graph, earlier, awaited, were_left, left, next, targets[next])
  }

  order
}

fn all_nodes(graph: Graph) -> List<u32> {
  claim is_order(result) and result.size == graph.sources.size
  claim every node: u32 { result.has(node) == graph.has(node) }

  nodes = List.filled_by(graph.sources.size, node => u32(node))
  nodes
}

// Each node's sources apart from itself, since no order puts a node before itself.
fn other_sources(graph: Graph) -> List<List<u32>> {
  claim result.size == graph.sources.size and every node, sources in result {
    every source in sources { graph.sources[node].has(source) }
  }

  List.filled_by(graph.sources.size, node => graph.sources[node].filter(source => source != node))
}

fn stop_awaiting(edit awaited: List<List<u32>>, listed: u32, targets: [u32]) {
  proved require are_below(targets, awaited.size)
  claim have_dropped(old awaited, awaited, listed, targets)

  for target in targets { awaited[target].retain(source => source != listed) }
}

// The nodes that each node points to.
fn targets_of(graph: Graph) -> List<List<u32>> {
  claim result.size == graph.sources.size
  claim every nodes in result { are_below(nodes, graph.sources.size) }
  claim every node, sources in graph.sources {
    every source in sources { result[source].has(u32(node)) }
  }

  var targets = List.filled(graph.sources.size, List<u32>())
  for node, sources in graph.sources {
    for source in sources { targets[source].push(u32(node)) }
  }

  targets
}

// Chooses the first node that isn't waiting for any other, or else one to go early.
//
// If all are waiting, a walk from node to awaited source has to go round the cycles that hold up
// the rest, and it keeps coming back to the nodes that close them. Of those, the best has few of
// its sources to wait for. A depth-first search won't do: if an old article cites a new one, it
// scrambles all those between.
fn find_next(graph: Graph, awaited: [List<u32>], left: [u32]) -> Size {
  proved require awaited.size == graph.sources.size, left.size > 0, are_below(left, awaited.size)
  proved require are_awaited(awaited, graph, left)
  claim never panics
  claim result < left.size

  if left.find_where(node => awaited[node].is_empty()) is some(at) { return at }

  visits = count_visits(awaited, left)
  merits =
    left.map(node => F64(visits[node]) * F64(graph.sources[node].size) / F64(awaited[node].size))
  merits.find_max_by(merit => merit) else never
}

// The walk takes each of a node's sources in turn, and is long enough to go twice round any cycle.
fn count_visits(awaited: [List<u32>], left: [u32]) -> List<Int> {
  proved require left.size > 0, are_below(left, awaited.size)
  proved require every node in left {
    awaited[node].size > 0 and every source in awaited[node] { left.has(source) }
  }

  claim never panics
  claim result.size == awaited.size

  var visits = List.filled(awaited.size, 0), node = left[0]
  for step in 0..2 * left.size {
    invariant left.has(node) and visits.size == awaited.size
    invariant every count in visits { 0 <= count <= step }

    visits[node] += 1
    node = awaited[node][visits[node] % awaited[node].size]
  }

  visits
}
