import ../tests/graphs { Case }

test "a pair that needs no search takes in no more pairs than the graph's size" (seed: u32) {
  case = Case.random(seed, 40, each(80, 200, 600), 0.6)
  graph = case.graph()
  tolerance: Score = each(0.01, 0.1)
  for node in 1..6 {
    pair = Pair.of(0, u32(node))
    if score(graph, case.decay, pair, Effort { tolerance, max_pairs: 0 }).ending == :precise {
      expanded = search_pair(graph, case.decay, pair, Effort { tolerance }).frontier.expanded
      taken_in = expanded.sum(done => graph.neighbor_pair_count(done.low, done.high))
      expect taken_in <= case.size + case.edges.size
    }
  }
}
