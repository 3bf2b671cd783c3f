// The calls that fail, and what they say.

import ../simrank {
  Decay, Fraction, Graph, TooManyNodes, UnknownNode, Weights, WrongWeightCount, all_pairs, closest,
  closest_by_weight, explain, score,
}
import ./graphs { Case }

test "a question about a node outside the graph is refused" {
  graph = Case.university().graph()
  expect score(graph, 0.8, 5, 5) fails UnknownNode { node: 5, node_count: 5 }
  expect closest(graph, 0.8, 5, 1) fails UnknownNode { node: 5, node_count: 5 }
  expect explain(graph, 0.8, 0, 5, 1) fails UnknownNode { node: 5, node_count: 5 }
  expect score(graph, 0.8, 0, -1) fails UnknownNode { node: -1, node_count: 5 }
}

test "after all pairs, a node outside the graph is refused" {
  pairs = all_pairs(Case.university().graph(), 0.8)
  expect pairs.score(5, 5) fails UnknownNode { node: 5, node_count: 5 }
  expect pairs.score(0, -1) fails UnknownNode { node: -1, node_count: 5 }
  expect pairs.explain(0, 5, 1) fails UnknownNode { node: 5, node_count: 5 }
  expect pairs.closest(5, 1) fails UnknownNode { node: 5, node_count: 5 }
}

test "a graph is refused only if it's over max_nodes" {
  expect all_pairs(Graph.from_edges(10_001, []), 0.8) fails TooManyNodes {
    node_count: 10_001,
    max_nodes: 10_000,
  }

  expect all_pairs(Graph.from_edges(each(0, 3), []), 0.8, max_nodes: 3).max_width() == 0
}

test "an unknown node is refused, and so are weights for another number of nodes" {
  graph = Case.stray_citation().graph()
  pairs = all_pairs(graph, 0.8)
  weight_count = each(0, 7, 9)
  weights = Weights.from_list(List.filled(weight_count, 1))
  expect pairs.closest_by_weight(0, 10, weights) fails WrongWeightCount {
    weight_count,
    node_count: 8,
  }

  expect pairs.closest_by_weight(8, 10, weights) fails UnknownNode { node: 8, node_count: 8 }
  expect closest_by_weight(graph, 0.8, 0, 10, weights) fails WrongWeightCount {
    weight_count,
    node_count: 8,
  }

  expect closest_by_weight(graph, 0.8, -1, 10, weights) fails UnknownNode {
    node: -1,
    node_count: 8,
  }
}

expect "{WrongWeightCount { weight_count: 7, node_count: 8 }}"
  == "can't use 7 weights in a graph of 8 nodes"

fn refusal<E: Shown>(call: fn() fails E) -> Text {
  call() catch e { return "{e}" }
  "no refusal"
}

test "a refusal says what was wrong" {
  (one, two, four) = (Graph.from_edges(1, []), Graph.from_edges(2, []), Graph.from_edges(4, []))
  expect refusal(() => { _ = score(one, 0.8, 0, 1) }) == "there's no node 1 in a graph of 1 node"
  expect refusal(() => {
    _ = closest_by_weight(two, 0.8, 0, 10, Weights.from_list([1]))
  }) == "can't use 1 weight in a graph of 2 nodes"

  expect refusal(() => { _ = all_pairs(four, 0.8, max_nodes: 3) })
    == "can't score all pairs of 4 nodes, since max_nodes is 3"
}

test "a decay of 0 or 1 is refused" { expect Decay.of(Fraction(each(0, 1))) is none }
