// Why a ranking has the best nodes, and says of the graph what its scores do.

part of ranking

spec fn lower_of(scores: [Bounds], weights: [Weight], node: Int) -> WeightedScore {
  if 0 <= node < scores.size { weighted_at(scores, weights, node).lower } else { 0 }
}

spec fn goes_before(scores: [Bounds], weights: [Weight], first: Int, second: Int) -> Bool {
  lower_of(scores, weights, first) > lower_of(scores, weights, second)
    or (lower_of(scores, weights, first) == lower_of(scores, weights, second) and first < second)
}

// The sort is stable, so it keeps this.
spec fn has_ties_in_order(scores: [Bounds], weights: [Weight], nodes: [Int]) -> Bool {
  every at, node in nodes {
    every earlier in 0..at {
      lower_of(scores, weights, nodes[earlier]) != lower_of(scores, weights, node)
        or nodes[earlier] < node
    }
  }
}

// Whether this node is among the best, or else doesn't belong there.
spec fn was_considered(
  scores: [Bounds],
  weights: [Weight],
  node: Int,
  best: [Int],
  count: Int,
) -> Bool {
  opaque
  lower_of(scores, weights, node) == 0
    or best.has(node)
    or best.count(other => goes_before(scores, weights, other, node)) >= count
}

pub proof fn ranking_is_right(
  ranking: Ranking,
  scores: [Bounds],
  graph: Graph,
  decay: Decay,
  subject: Int,
) {
  require ranking.reports(scores, subject), scores.size == graph.sources.size
  require every node, score in scores { is_right(graph, decay, subject, node, score) }
  claim ranking.is_right_about(graph, decay, subject)
}

pub proof fn ranking_covers_shared_sources(
  ranking: Ranking,
  scores: [Bounds],
  graph: Graph,
  decay: Decay,
  subject: Int,
  count: Int,
) {
  require ranking.reports(scores, subject), scores.size == graph.sources.size
  require ranking.has_best_of(scores, subject, count)
  require every node, score in scores {
    score.lower.units >= shared_figure(graph, decay, subject, node)
  }

  claim ranking.covers_shared_sources(graph, decay, subject, count)
}
