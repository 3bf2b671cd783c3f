// How much each node counts for in a ranking.

import ./bounds { Fraction }
import ./digraph { NodeCount, UnknownNode }

pub type Weight = Fraction where 0 <= it <= 1_000_000

// A weight for each node of a graph.
pub type Weights { internal readonly values: List<Weight> }

// The list has each node's weight, in the order of their numbers.
pub fn Weights.from_list(values: [Weight]) -> Weights {
  claim result.values == values

  Weights { values: copy values }
}

// Gives every node the same weight.
pub fn Weights.uniform(node_count: NodeCount, weight: Weight) -> Weights {
  claim result.values.size == node_count and every value in result.values { value == weight }

  Weights { values: List.filled(node_count, weight) }
}

pub fn Weights.node_count(self) -> Size { @values.size }

pub fn Weights.get(self, node: Int) -> Weight fails UnknownNode {
  claim succeeds == (0 <= node < @values.size)
  claim if succeeds { result == @values[node] }

  @values.get(node) else fail UnknownNode { node, node_count: @values.size }
}

// Takes (node, weight) pairs. If a node is named twice, the last one counts, and if one is unknown,
// nothing changes.
pub fn Weights.replace(edit self, changes: [(Int, Weight)]) fails UnknownNode {
  claim succeeds == every change in changes { 0 <= change.0 < old @values.size }
  claim if succeeds { are_replaced(old @values, changes, @values) } else { @values == old @values }

  for (node, _) in changes { _ = @get(node) }
  for at, (node, weight) in changes {
    invariant are_replaced(old @values, changes[..at], @values)

    @values[node] = weight
  }
}

// Whether each node has the last weight that the changes give it, or else the one that it had.
spec fn are_replaced(before: [Weight], changes: [(Int, Weight)], after: [Weight]) -> Bool {
  after.size == before.size
    and every node, weight in after { weight == last_given(changes, node, before[node]) }
}

spec fn last_given(changes: [(Int, Weight)], node: Int, otherwise: Weight) -> Weight {
  last = changes.last() else return otherwise
  if last.0 == node { last.1 } else { last_given(changes[..changes.size - 1], node, otherwise) }
}
