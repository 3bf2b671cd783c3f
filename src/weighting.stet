// How much each node counts for in a ranking.

import ./bounds { Bounds, Fraction }
import ./digraph { Graph, NodeCount, UnknownNode }
import ./weighted_bounds { WeightedBounds, weigh, weigh_by_one }

pub const max_weight = 1_000_000

pub type Weight = Fraction where 0 <= it <= max_weight

// How much popularity counts for, from not at all to in full.
pub type Power = Fraction where 0 <= it <= 1

// A weight for each node of a graph.
pub type Weights { pub readonly values: List<Weight> }

// The list has each node's weight, in the order of their numbers.
pub fn Weights.from_list(values: [Weight]) -> Weights {
  claim result.values == values

  Weights { values: copy values }
}

// Gives every node the same weight.
pub fn Weights.uniform(node_count: NodeCount, weight: Weight) -> Weights {
  claim result.values.size == node_count and every value in result.values { value == weight }

  Weights { values: List.filled(node_count, weight) }
}

// Weighs each node by its number of sources, raised to the power and rounded to the nearest
// thousandth. A node that has none weighs 0, and no node weighs over a million.
pub fn Weights.by_popularity(graph: Graph, power: Power = 0.5) -> Weights {
  claim result.values.size == graph.sources.size
  claim every node, sources in graph.sources {
    if sources.size == 0 { result.values[node] == 0 }
  }

  Weights { values: graph.sources.map(sources => popularity(sources.size, power)) }
}

fn popularity(source_count: Size, power: Power) -> Weight {
  if source_count == 0 { return 0 }
  thousandths = (F64(source_count).pow(F64(power)) * 1000.0).round()
  Fraction(0.001) * thousandths.to_int_clamped(0, max_weight * 1000)
}

pub fn Weights.node_count(self) -> Size { @values.size }

pub fn Weights.get(self, node: Int) -> Weight fails UnknownNode {
  claim succeeds == (0 <= node < @values.size)
  claim if succeeds { result == @values[node] }

  @values.get(node) else fail UnknownNode { node, node_count: @values.size }
}

// Takes (node, weight) pairs. If a node is named twice, the last one counts, and if one is unknown,
// nothing changes.
pub fn Weights.replace(edit self, changes: [(Int, Weight)]) fails UnknownNode {
  claim succeeds == every change in changes { 0 <= change.0 < old @values.size }
  claim if succeeds { are_replaced(old @values, changes, @values) } else { @values == old @values }

  for (node, _) in changes { _ = @get(node) }
  for at, (node, weight) in changes {
    invariant are_replaced(old @values, changes[..at], @values)

    @values[node] = weight
  }
}

// Whether each node has the last weight that the changes give it, or else the one that it had.
spec fn are_replaced(before: [Weight], changes: [(Int, Weight)], after: [Weight]) -> Bool {
  after.size == before.size
    and every node, weight in after { weight == last_given(changes, node, before[node]) }
}

spec fn last_given(changes: [(Int, Weight)], node: Int, otherwise: Weight) -> Weight {
  last = changes.last() else return otherwise
  if last.0 == node { last.1 } else { last_given(changes[..changes.size - 1], node, otherwise) }
}

pub data WrongWeightCount { weight_count: Int, node_count: Int }

pub WrongWeightCount is Shown {
  fn text(self) -> Text {
    weights = @weight_count.with_noun("weight", "weights")
    "can't use {weights} in a graph of {@node_count.with_noun("node", "nodes")}"
  }
}

// What a ranking goes by. If it's `unweighted`, every node weighs 1.
pub type Weighting = unweighted | by_node([Weight])

// Weights that are all 1 give `unweighted`, so that they get the very same answer as none, and as
// quickly.
pub fn Weighting.checked(weights: Weights, graph: Graph) -> Weighting fails WrongWeightCount {
  from weights
  claim if succeeds { result.covers(graph.sources.size) }
  claim if succeeds {
    every node: Int {
      weight_of(result.given(), node) == weight_of(weights.values, node)
    }
  }

  (weight_count, node_count) = (weights.node_count(), graph.node_count())
  if weight_count != node_count { fail WrongWeightCount { weight_count, node_count } }
  if weights.values.all(weight => weight == 1) { :unweighted } else { :by_node(weights.values) }
}

// Whether it can weigh that many nodes.
pub fn Weighting.covers(self, node_count: Int) -> Bool {
  match self {
    :unweighted => true
    :by_node(weights) => node_count <= weights.size
  }
}

// Multiplies a node's score by its weight, at next to no cost if there are no weights.
pub inline fn Weighting.apply(self, node: Size, score: Bounds) -> WeightedBounds {
  require @covers(node + 1)

  claim result == weigh(score, weight_of(@given(), node))

  match self {
    :unweighted => weigh_by_one(score)
    :by_node(weights) => weigh(score, weights[node])
  }
}

// The highest weight of any node but the subject.
pub fn Weighting.heaviest_other(self, subject: Int) -> Weight {
  claim every node, weight in @given() { node == subject or weight <= result }
  claim self is :unweighted
    or result == 0
    or any node, weight in @given() { node != subject and weight == result }

  :by_node(weights) = self else return 1
  var heaviest: Weight = 0
  for node, weight in weights {
    if node != subject { heaviest = max(heaviest, weight) }
  }

  heaviest
}

// The weights that the caller gave, if any. Claims speak of that list, and not of a Weighting.
pub spec fn Weighting.given(self) -> [Weight] {
  match self {
    :unweighted => []
    :by_node(weights) => weights
  }
}

// A node that was given no weight weighs 1.
pub spec fn weight_of(given: [Weight], node: Int) -> Weight {
  if 0 <= node < given.size { given[node] } else { 1 }
}
