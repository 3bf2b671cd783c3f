// Why a node only waits for nodes that are left, so that a walk among those never runs out.

part of ordering

spec fn are_awaited(awaited: [List<u32>], graph: Graph, left: [u32]) -> Bool {
  opaque
  awaited.size == graph.sources.size and every node, sources in awaited {
    every source in sources { graph.sources[node].has(source) and left.has(source) }
  }
}

// Whether no list has gained a source, and those of the targets don't have this one.
spec fn have_dropped(before: [List<u32>], after: [List<u32>], listed: u32, targets: [u32]) -> Bool {
  after.size == before.size
    and (every node, sources in after {
      every source in sources { before[node].has(source) }
    })
    and every target in targets { target < after.size and not after[target].has(listed) }
}

proof fn listing_keeps_awaited(
  graph: Graph,
  before: [List<u32>],
  after: [List<u32>],
  were_left: [u32],
  left: [u32],
  listed: u32,
  targets: [u32],
) {
  require are_awaited(before, graph, were_left), have_dropped(before, after, listed, targets)
  require every node in were_left { node == listed or left.has(node) }
  require every node, sources in graph.sources {
    if sources.has(listed) { targets.has(u32(node)) }
  }

  claim are_awaited(after, graph, left)
}
