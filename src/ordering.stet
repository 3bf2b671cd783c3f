// Puts a graph's nodes in the order that evidence flows through them, whatever their numbers.
//
// A poor order can make scoring all pairs slow, but can't make it wrong.

import ./digraph { Graph, are_below, is_order }

// Lists each node after those that point to it, apart from some that go early to break the cycles.
// Its time grows with the square of the number of nodes, so it's only for a small graph.
pub fn sources_first(graph: Graph) -> List<u32> {
  claim is_order(result) and result.size == graph.sources.size

  // The sources that each node is still waiting for, and the nodes that wait for it.
  var awaited =
    List.filled_by(graph.sources.size, node => graph.sources[node].filter(source => source != node))
  targets = targets_of(graph)

  var order = List<u32>(), left = List.filled_by(graph.sources.size, node => u32(node))
  proof pigeonhole_in_range(left, node => Int(node), 0, left.size)
  while not left.is_empty() {
    decreases left.size
    invariant is_order(order + left) and order.size + left.size == graph.sources.size
    invariant awaited.size == graph.sources.size and every node, sources in awaited {
      every source in sources { graph.sources[node].has(source) and left.has(source) }
    }

    at = left.find_where(node => awaited[node].is_empty())
      else find_cycle_breaker(graph, awaited, left)
    next = left.remove(at)
    order.push(next)
    stop_awaiting(edit awaited, next, targets[next])
  }

  order
}

fn stop_awaiting(edit awaited: List<List<u32>>, listed: u32, targets: [u32]) {
  proved require are_below(targets, awaited.size)
  claim have_dropped(old awaited, awaited, listed, targets)

  for target in targets { awaited[target].retain(source => source != listed) }
}

// Whether no list has gained a source, and those of the targets don't have this one.
spec fn have_dropped(before: [List<u32>], after: [List<u32>], listed: u32, targets: [u32]) -> Bool {
  after.size == before.size
    and (every node, sources in after {
      every source in sources { before[node].has(source) }
    })
    and every target in targets { target < after.size and not after[target].has(listed) }
}

// The nodes that each node points to.
fn targets_of(graph: Graph) -> List<List<u32>> {
  claim result.size == graph.sources.size
  claim every nodes in result { are_below(nodes, graph.sources.size) }
  claim every node, sources in graph.sources {
    every source in sources { result[source].has(u32(node)) }
  }

  var targets = List.filled(graph.sources.size, List<u32>())
  for node, sources in graph.sources {
    for source in sources { targets[source].push(u32(node)) }
  }

  targets
}

// Chooses which of the nodes that are left goes early, when each is waiting for another.
//
// A walk from node to awaited source has to go round the cycles that hold up the rest, and it keeps
// coming back to the nodes that close them. Of those, the best has few of its sources to wait for.
// A depth-first search won't do: if an old article cites a new one, it scrambles all those between.
fn find_cycle_breaker(graph: Graph, awaited: [List<u32>], left: [u32]) -> Size {
  proved require awaited.size == graph.sources.size, left.size > 0, are_below(left, awaited.size)
  proved require every node in left {
    awaited[node].size > 0 and every source in awaited[node] { left.has(source) }
  }

  claim result < left.size

  // A walk takes each source in turn, and is long enough to go twice round any cycle.
  var visits = List.filled(awaited.size, 0), node = left[0]
  for step in 0..2 * left.size {
    invariant left.has(node) and visits.size == awaited.size
    invariant every count in visits { 0 <= count <= step }

    visits[node] += 1
    node = awaited[node][visits[node] % awaited[node].size]
  }

  merits = left.map(
    other => F64(visits[other]) * F64(graph.sources[other].size) / F64(awaited[other].size)
  )
  merits.find_max_by(merit => merit) else never
}
