// Making, reading and replacing weights.

import ../simrank { Fraction, UnknownNode, Weight, Weights }

fn listed(weights: Weights) -> List<Weight> {
  List.filled_by(weights.node_count(), node => weights.get(node))
}

test "weights come from a list, or are the same for every node" {
  expect listed(Weights.from_list([0, 0.000000001, 1_000_000])) == [0, 0.000000001, 1_000_000]
  expect listed(Weights.uniform(3, 2.5)) == [2.5, 2.5, 2.5]
  expect listed(Weights.from_list([])) == [] and listed(Weights.uniform(0, 1)) == []
}

test "a weight is from 0 to a million" {
  expect Weight.of(Fraction(each(-0.000000001, 1_000_000.000000001))) is none
  expect Weight.of(Fraction(each(0, 1_000_000))) is not none
}

test "a replacement changes just the nodes that it names, and the last one counts" {
  var weights = Weights.uniform(4, 1)
  weights.replace([(1, 0), (3, 2), (1, 5)])
  expect listed(weights) == [1, 5, 1, 2]
}

test "an unknown node's weight can't be read or replaced, and the others stay as they were" {
  var weights = Weights.uniform(8, 1)
  node = each(8, -1)
  expect weights.get(node) fails UnknownNode { node, node_count: 8 }
  expect weights.replace([(0, 2), (node, 2)]) fails UnknownNode { node, node_count: 8 }
  expect listed(weights) == listed(Weights.uniform(8, 1))
}
