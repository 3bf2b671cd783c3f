// Why a frontier that isn't cut short ends with every pair that its targets lead to.

part of frontier

// Whether the pair has been offered, or needs no search.
pub spec fn Frontier.has_seen(self, pair: Pair) -> Bool {
  not @graph.is_open(pair.low, pair.high) or @seen.has(pair)
}

pub spec fn Frontier.has_seen_all_of(self, earlier: Frontier) -> Bool {
  every pair: Pair {
    if earlier.seen.has(pair) { @seen.has(pair) }
  }
}

spec fn Frontier.has_seen_pairs(self, firsts: [u32], seconds: [u32]) -> Bool {
  every i in firsts {
    every j in seconds { @has_seen(Pair.of(i, j)) }
  }
}

spec fn Frontier.has_seen_neighbors(self, pair: Pair) -> Bool {
  @graph.has(pair.high) and @has_seen_pairs(@graph.sources[pair.low], @graph.sources[pair.high])
}

spec fn Frontier.is_marked(self, pair: Pair) -> Bool { @seen.get(pair) is some(:expanded) }

spec fn Frontier.has_queued_all(self) -> Bool {
  @is_cut_short or every pair: Pair {
    if @seen.get(pair) is some(:waiting(_)) {
      any offer in @queue.items() { offer.pair == pair }
    }
  }
}

// Whether no pair has been forgotten.
pub spec fn Frontier.is_thorough(self) -> Bool {
  opaque
  @has_queued_all()
    and (every pair: Pair {
      if @is_marked(pair) { @expanded.has(pair) }
    })
    and every pair in @expanded { @has_seen_neighbors(pair) }
}

// Whether each pair that was offered has been expanded, and has offered its neighbor pairs.
pub spec fn Frontier.is_exhausted(self) -> Bool {
  opaque
  every pair: Pair {
    if @seen.has(pair) { @expanded.has(pair) and @has_seen_neighbors(pair) }
  }
}

spec fn degree(graph: Graph, node: u32) -> Int {
  if node < graph.sources.size { graph.sources[node].size } else { 0 }
}

spec fn unspent(graph: Graph, pairs: [Pair], i: u32, j: u32) -> Int {
  claim result >= 0

  if i <= j and pairs.has(Pair.of(i, j)) { 0 } else { degree(graph, i) * degree(graph, j) }
}

proof fn costs_and_rest(graph: Graph, pairs: [Pair], nodes: [u32]) {
  require pairs.all_distinct(pair => pair)
  require every node: u32 {
    if node < graph.sources.size { nodes.has(node) }
  }

  spec edges = nodes.sum(node => degree(graph, node))
  claim pairs.sum(pair => cost_of(graph, pair))
      + nodes.sum(j => nodes.sum(i => unspent(graph, pairs, i, j)))
    <= edges * edges

  if pairs.last() is some(last) {
    spec earlier = pairs[..pairs.size - 1]
    costs_and_rest(graph, earlier, nodes)
    prove not earlier.has(last)
    if graph.has(last.high) {
      total_gains(
        nodes,
        nodes,
        (i, j) => unspent(graph, pairs, i, j),
        (i, j) => unspent(graph, earlier, i, j),
        last.low,
        last.high,
      )
    } else {
      total_le(
        nodes,
        nodes,
        (i, j) => unspent(graph, pairs, i, j),
        (i, j) => unspent(graph, earlier, i, j),
      )
    }
  } else {
    prove every j in nodes {
      nodes.sum(i => unspent(graph, pairs, i, j)) == edges * degree(graph, j)
    } by {
      sum_scaled(nodes, degree(graph, j), i => degree(graph, i), i => unspent(graph, pairs, i, j))
    }

    sum_scaled(
      nodes,
      edges,
      j => degree(graph, j),
      j => nodes.sum(i => unspent(graph, pairs, i, j)),
    )
  }
}

proof fn costs_fit(graph: Graph, pairs: [Pair]) {
  require pairs.all_distinct(pair => pair)
  claim pairs.sum(pair => cost_of(graph, pair)) <= graph.edge_count() * graph.edge_count()

  spec nodes = range_list(0, graph.sources.size).map(node => u32.wrap(node))

  costs_and_rest(graph, pairs, nodes)
  degrees_add_up(graph, nodes)
}

proof fn degrees_add_up(graph: Graph, nodes: [u32]) {
  require nodes.size <= graph.sources.size, every at, node in nodes { node == at }
  claim nodes.sum(node => degree(graph, node))
    == graph.sources[..nodes.size].sum(sources => sources.size)

  if nodes.size > 0 { degrees_add_up(graph, nodes[..nodes.size - 1]) }
}
