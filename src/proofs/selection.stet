// Why a ranking has the best nodes, and says of the graph what its scores do.

part of selection

spec fn lower_of(scores: [Bounds], weights: [Weight], node: Int) -> WeightedScore {
  opaque
  if 0 <= node < scores.size { weighted_at(scores, weights, node).lower } else { 0 }
}

spec fn goes_before(scores: [Bounds], weights: [Weight], first: Int, second: Int) -> Bool {
  lower_of(scores, weights, first) > lower_of(scores, weights, second)
    or (lower_of(scores, weights, first) == lower_of(scores, weights, second) and first < second)
}

// The sort is stable, so it keeps this.
spec fn has_ties_in_order(scores: [Bounds], weights: [Weight], nodes: [Int]) -> Bool {
  every at, node in nodes {
    every earlier in 0..at {
      lower_of(scores, weights, nodes[earlier]) != lower_of(scores, weights, node)
        or nodes[earlier] < node
    }
  }
}

// Whether this node is among the best, or else doesn't belong there.
spec fn was_considered(
  scores: [Bounds],
  weights: [Weight],
  node: Int,
  best: [Int],
  count: Int,
) -> Bool {
  opaque
  lower_of(scores, weights, node) == 0
    or best.has(node)
    or best.count(other => goes_before(scores, weights, other, node)) >= count
}

// A node that's cut from a sorted list, or comes after one that is, comes after all that are kept.
proof fn cutting_forgets_none(
  scores: [Bounds],
  weights: [Weight],
  node: Int,
  before: [Int],
  sorted: [Int],
  count: Size,
) {
  require is_permutation(sorted, before)
  require every at, other in sorted {
    every earlier in 0..at { goes_before(scores, weights, sorted[earlier], other) }
  }

  spec kept = sorted[..min(count, sorted.size)]
  claim if was_considered(scores, weights, node, before, count) {
    was_considered(scores, weights, node, kept, count)
  }

  prove sorted.count(other => goes_before(scores, weights, other, node))
    == before.count(other => goes_before(scores, weights, other, node))
  if sorted.size <= count or kept.has(node) { return }
  if every other in kept { goes_before(scores, weights, other, node) } { return }
  prove sorted[count..].count(other => goes_before(scores, weights, other, node)) == 0
}

pub proof fn unweighted_is_right(
  ranking: WeightedRanking,
  graph: Graph,
  decay: Decay,
  subject: Int,
) {
  require graph.has(subject), ranking.others_at_most <= 1
  require ranking.is_right_about(graph, decay, no_weights, subject)
  claim unweighted(ranking).is_right_about(graph, decay, subject)

  spec rest = Bounds.at_most(ranking.others_at_most)
  prove every node in 0..graph.sources.size {
    if node != subject and not ranking.lists(node) { encloses(graph, decay, subject, node, rest) }
  } by {
    one_way_encloses(graph, decay, subject, node, rest)
  }
}
