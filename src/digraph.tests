test "a repeated edge counts once, and the order of edges doesn't matter" {
  graph = Graph.from_edges(3, [(2, 1), (0, 1), (2, 1), (2, 2)])
  expect graph.sources == [[], [0, 2], [2]]
}

test "renumbering gives each node its position in the order" {
  order: List<u32> = [2, 0, 1]
  graph = Graph.from_edges(3, [(0, 1), (2, 1), (2, 2)])
  expect positions_in(order) == [1, 2, 0]
  expect graph.renumbered(order, positions_in(order))
    == Graph.from_edges(3, [(1, 2), (0, 2), (0, 0)])
}

test "both ends of an edge have to be nodes" {
  node = each(-1, 3, 1 << 32, Int.min_value())
  edge = each((0, node), (node, 0))
  expect Graph.from_edges(3, [(0, 1), edge]) fails UnknownNode { node_count: 3, .. }
}

expect Graph.from_edges(0, []).node_count() == 0
expect "{UnknownNode { node: 7, node_count: 3 }}" == "there's no node 7 in a graph of 3 nodes"

test "only different nodes that both have incoming edges start in doubt" {
  graph = Graph.from_edges(3, [(0, 1), (0, 2)])
  expect initial_bounds(graph, 0.8, 0, 0) == Bounds.exactly(1)
  expect initial_bounds(graph, 0.8, 0, 1) == Bounds.exactly(0)
  expect initial_bounds(graph, 0.8, 1, 0) == Bounds.exactly(0)
  expect initial_bounds(graph, 0.8, 1, 2) == Bounds { lower: 0, upper: 0.8 }
}
