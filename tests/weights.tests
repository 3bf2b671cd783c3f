// Making, reading and replacing weights.

import ../simrank { Fraction, Graph, Power, UnknownNode, Weight, Weights }
import ./graphs { Case }

fn read_back(weights: Weights) -> List<Weight> {
  List.filled_by(weights.node_count(), node => weights.get(node))
}

test "weights come from a list, or are the same for every node" {
  expect read_back(Weights.from_list([0, 0.000000001, 1_000_000])) == [0, 0.000000001, 1_000_000]
  expect read_back(Weights.uniform(3, 2.5)) == [2.5, 2.5, 2.5]
  expect read_back(Weights.from_list([])) == [] and read_back(Weights.uniform(0, 1)) == []
}

test "a weight is from 0 to a million" {
  expect Weight.of(Fraction(each(-0.000000001, 1_000_000.000000001))) is none
  expect Weight.of(Fraction(each(0, 1_000_000))) is not none
}

test "a replacement changes just the nodes that it names, and the last one counts" {
  var weights = Weights.uniform(4, 1)
  weights.replace([(1, 0), (3, 2), (1, 5)])
  expect read_back(weights) == [1, 5, 1, 2]
}

test "an unknown node's weight can't be read or replaced, and the others stay as they were" {
  var weights = Weights.uniform(8, 1)
  node = each(8, -1)
  expect weights.get(node) fails UnknownNode { node, node_count: 8 }
  expect weights.replace([(0, 2), (node, 2)]) fails UnknownNode { node, node_count: 8 }
  expect read_back(weights) == read_back(Weights.uniform(8, 1))
}

test "a power is from 0 to 1" {
  expect Power.of(Fraction(each(-0.000000001, 1.000000001))) is none
  expect Power.of(Fraction(each(0, 1))) is not none
}

test "popularity is the number of sources raised to a power, and 0 if there are none" {
  graph = Case.stray_citation().graph()
  expect read_back(Weights.by_popularity(graph)) == [2, 1, 2, 0, 0, 0, 0, 0]
  expect read_back(Weights.by_popularity(graph, 0.75)) == [2.828, 1, 2.828, 0, 0, 0, 0, 0]
  expect read_back(Weights.by_popularity(graph, 1)) == [4, 1, 4, 0, 0, 0, 0, 0]
  expect read_back(Weights.by_popularity(graph, 0)) == [1, 1, 1, 0, 0, 0, 0, 0]
}

test "popularity counts a repeated edge once, and a node that points to itself" {
  graph = Graph.from_edges(2, [(0, 1), (0, 1), (1, 1)])
  expect read_back(Weights.by_popularity(graph, 1)) == [0, 2]
}
