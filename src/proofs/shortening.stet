// Why an answer that's true of a graph is still true of it when it's shortened, and why nine places
// change nothing.

import ../bounds { Bounds, Decay }
import ../digraph { Graph }
import ../explanation { Explanation, shortening_keeps_shares }
import ../places { Places }
import ../ranking { Ranking }
import ../truth { is_right, widening_encloses }
import ../weighted_bounds { WeightedBounds, encloses_weighted }
import ../weighted_ranking { WeightedRanking }
import ../weighting { Weight, weight_of }

pub proof fn shortened_score_is_right(
  graph: Graph,
  decay: Decay,
  a: Int,
  b: Int,
  score: Bounds,
  places: Places,
) {
  require is_right(graph, decay, a, b, score)
  claim is_right(graph, decay, a, b, score.shortened(places))
}

pub proof fn shortened_weighted_score_is_right(
  graph: Graph,
  decay: Decay,
  a: Int,
  b: Int,
  weight: Weight,
  weighted: WeightedBounds,
  places: Places,
) {
  require encloses_weighted(graph, decay, a, b, weight, weighted)
  claim encloses_weighted(graph, decay, a, b, weight, weighted.shortened(places))
}

pub proof fn shortened_ranking_is_right(
  graph: Graph,
  decay: Decay,
  subject: Int,
  ranking: Ranking,
  places: Places,
) {
  require ranking.is_right_about(graph, decay, subject)

  spec short = ranking.shortened(places)
  claim short.is_right_about(graph, decay, subject)

  prove every at, found in short.matches {
    is_right(graph, decay, subject, found.node, found.score)
  } by {
    widening_encloses(graph, decay, subject, found.node, ranking.matches[at].score, found.score)
  }
}

// This isn't `is_right_about`, since the weighted bounds are no longer the plain ones' product.
pub proof fn shortened_weighted_ranking_is_right(
  graph: Graph,
  decay: Decay,
  weights: [Weight],
  subject: Int,
  ranking: WeightedRanking,
  places: Places,
) {
  require ranking.is_right_about(graph, decay, weights, subject)

  spec short = ranking.shortened(places)
  spec rest = WeightedBounds { lower: 0, upper: short.others_at_most }
  claim every at, found in short.matches {
    is_right(graph, decay, subject, found.node, found.score)
      and encloses_weighted(
        graph,
        decay,
        subject,
        found.node,
        weight_of(weights, found.node),
        found.weighted,
      )
  } by {
    spec full = ranking.matches[at]
    widening_encloses(graph, decay, subject, found.node, full.score, found.score)
  }

  claim every node in 0..graph.sources.size {
    if node != subject and not short.lists(node) {
      encloses_weighted(graph, decay, subject, node, weight_of(weights, node), rest)
    }
  }
}

pub proof fn shortened_explanation_is_right(
  graph: Graph,
  decay: Decay,
  a: Int,
  b: Int,
  count: Int,
  why: Explanation,
  places: Places,
) {
  require why.is_right_about(graph, decay, a, b), why.has_right_shares(graph, decay, a, b)

  spec short = why.shortened(places)
  claim is_right(graph, decay, a, b, short.score) by {
    widening_encloses(graph, decay, a, b, why.score, short.score)
  }

  claim every at, part in short.contributions {
    is_right(graph, decay, part.source_of_a, part.source_of_b, part.score)
  } by {
    widening_encloses(
      graph,
      decay,
      part.source_of_a,
      part.source_of_b,
      why.contributions[at].score,
      part.score,
    )
  }

  claim short.has_right_shares(graph, decay, a, b)
  claim if why.misses_little(graph, decay, a, b, count) {
    short.misses_little(graph, decay, a, b, count)
  }

  shortening_keeps_shares(graph, decay, a, b, count, why, short, places)
}

pub proof fn shortening_invents_no_rest(
  graph: Graph,
  a: Int,
  b: Int,
  why: Explanation,
  places: Places,
) {
  claim if why.rest_at_most == 0 { why.shortened(places).rest_at_most == 0 }
  claim if why.invents_no_rest(graph, a, b) { why.shortened(places).invents_no_rest(graph, a, b) }
}

// Every ranking that a question gives is cautious.
pub proof fn nine_places_change_nothing(
  score: Bounds,
  weighted_score: WeightedBounds,
  ranking: Ranking,
  weighted_ranking: WeightedRanking,
  why: Explanation,
) {
  claim score.shortened(9) == score and weighted_score.shortened(9) == weighted_score
  claim if ranking.is_cautious() { ranking.shortened(9) == ranking }
  claim if weighted_ranking.is_cautious() { weighted_ranking.shortened(9) == weighted_ranking }
  claim why.shortened(9) == why
}
