// Why a ranking by weight says of the graph what its scores do.

part of weighted_ranking

pub proof fn ranking_is_right(
  ranking: WeightedRanking,
  scores: [Bounds],
  weights: [Weight],
  graph: Graph,
  decay: Decay,
  subject: Int,
) {
  require ranking.reports(scores, weights, subject), scores.size == graph.sources.size
  require every node, score in scores { is_right(graph, decay, subject, node, score) }
  claim ranking.is_right_about(graph, decay, weights, subject)

  prove every found in ranking.matches {
    encloses_weighted(
      graph,
      decay,
      subject,
      found.node,
      weight_of(weights, found.node),
      found.weighted,
    )
  } by {
    product_encloses(
      graph,
      decay,
      subject,
      found.node,
      found.score,
      weight_of(weights, found.node),
      found.weighted,
    )
  }

  spec rest = WeightedBounds { lower: 0, upper: ranking.others_at_most }
  prove every node in 0..scores.size {
    if node != subject and not ranking.lists(node) {
      encloses_weighted(graph, decay, subject, node, weight_of(weights, node), rest)
    }
  } by {
    product_encloses(graph, decay, subject, node, scores[node], weight_of(weights, node), rest)
  }
}

pub proof fn ranking_covers_shared_sources(
  ranking: WeightedRanking,
  scores: [Bounds],
  weights: [Weight],
  graph: Graph,
  decay: Decay,
  subject: Int,
  count: Int,
) {
  require ranking.reports(scores, weights, subject), scores.size == graph.sources.size
  require ranking.has_best_of(scores, weights, subject, count)
  require every node, score in scores {
    score.lower.units >= shared_figure(graph, decay, subject, node)
  }

  claim ranking.covers_shared_sources(graph, decay, weights, subject, count)

  prove every node in 0..scores.size {
    weighted_at(scores, weights, node).lower.units
      >= weighted_figure(graph, decay, weights, subject, node)
  }
}

pub proof fn narrow_is_precise(
  ranking: WeightedRanking,
  scores: [Bounds],
  weights: [Weight],
  subject: Int,
  count: Int,
  width: Score,
  heaviest: Weight,
) {
  require ranking.reports(scores, weights, subject),
    ranking.has_best_of(scores, weights, subject, count)
  require weights.size == scores.size, every score in scores { score.width() <= width }
  require every node, weight in weights { node == subject or weight <= heaviest }
  claim ranking.is_precise(count, weighted_width(width, heaviest))

  // No node's weighted bounds are wider than the heaviest weight would make them.
  prove every node in 0..scores.size {
    if node != subject {
      weighted_at(scores, weights, node).width() <= weighted_width(width, heaviest)
    }
  } by {
    weighing_magnifies_width(scores[node], weight_of(weights, node), width, heaviest)
  }
}
