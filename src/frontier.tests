// (0, 1) leads to the cheap (2, 3) and the dear (2, 4), and nothing leads to (8, 9).
const edges = [(2, 0), (3, 1), (4, 1), (5, 2), (5, 3), (5, 4), (6, 4), (7, 4), (7, 8), (7, 9)]

fn grown(graph: Graph, budget: PairCount) -> Frontier {
  var frontier = Frontier.new(graph, budget)
  frontier.offer(Pair.of(1, 0), 1.0)
  while frontier.grow(0.8, pause_at: budget) {}
  frontier
}

test "only pairs that the question leads to are expanded, and the cheaper one first" {
  graph = Graph.from_edges(10, edges)
  frontier = grown(graph, each(6, 1000))
  expect frontier.expanded == [Pair.of(0, 1), Pair.of(2, 3), Pair.of(2, 4)]
  expect frontier.spent == 6 and not frontier.is_cut_short
}

test "the budget is never passed" {
  budget = each(0..6)
  graph = Graph.from_edges(10, edges)
  frontier = grown(graph, budget)
  expect frontier.spent <= budget and frontier.is_cut_short
}

test "a pause loses no pair" {
  pause_at = each(0..6)
  graph = Graph.from_edges(10, edges)
  var frontier = Frontier.new(graph, 1000)
  frontier.offer(Pair.of(1, 0), 1.0)
  while frontier.grow(0.8, pause_at) {}
  expect frontier.spent <= pause_at and frontier.has_loose_ends() and not frontier.is_cut_short

  while frontier.grow(0.8, pause_at: 1000) {}
  expect frontier.expanded == grown(graph, 1000).expanded and not frontier.has_loose_ends()
}

test "a pair on a cycle is expanded once" {
  graph = Graph.from_edges(2, [(0, 1), (1, 0)])
  var frontier = Frontier.new(graph, 1000)
  frontier.offer(Pair.of(0, 1), 1.0)
  expect frontier.grow(0.8, pause_at: 1000)
  expect not frontier.grow(0.8, pause_at: 1000)
}
