// Rules that compare two calls. This file is only here for its proofs.

import ./simrank {
  AllPairs, Bounds, Decay, Effort, Explanation, Graph, Places, Ranking, WeightedBounds,
  WeightedRanking, Weights, closest, closest_by_weight, explain, score,
}
import ./src/explanation { shortening_keeps_shares }
import ./src/truth {
  is_right, renumbered_is_right, renumbered_solves, true_scores, widening_encloses,
}
import ./src/weighted_bounds { encloses_weighted }
import ./src/weighting { Weight, weight_of }

pub proof fn swapping_keeps_a_score(graph: Graph, decay: Decay, a: Int, b: Int, effort: Effort) {
  claim if score(graph, decay, a, b, effort) returns answer {
    if score(graph, decay, b, a, effort) returns swapped { swapped == answer }
  }
}

pub proof fn explaining_keeps_a_score(
  graph: Graph,
  decay: Decay,
  a: Int,
  b: Int,
  count: Size,
  effort: Effort,
) {
  claim if explain(graph, decay, a, b, count, effort) returns why {
    if score(graph, decay, a, b, effort) returns answer {
      why.value.score == answer.value and why.ending == answer.ending
    }
  }
}

pub proof fn swapping_keeps_a_stored_score(pairs: AllPairs, a: Int, b: Int) {
  claim if pairs.score(a, b) returns bounds { pairs.score(b, a) == bounds }
}

// Node `order[a]` of the graph is node `a` of the renumbered one.
pub proof fn renumbering_keeps_a_true_score(
  graph: Graph,
  renumbered: Graph,
  order: [u32],
  decay: Decay,
  a: Size,
  b: Size,
  bounds: Bounds,
) {
  require renumbered.renumbers(graph, order), a < order.size, b < order.size

  spec truth = true_scores(graph, decay)
  claim truth.renumbered(order).solves(renumbered, decay)
  claim truth.renumbered(order).at(a, b) == truth.at(order[a], order[b])
  claim if is_right(renumbered, decay, a, b, bounds) {
    is_right(graph, decay, order[a], order[b], bounds)
  }

  renumbered_solves(truth, truth.renumbered(order), graph, renumbered, order, decay)
  renumbered_is_right(graph, renumbered, order, decay, a, b, bounds)
}

pub proof fn weights_of_one_keep_an_answer(
  graph: Graph,
  decay: Decay,
  node: Int,
  count: Size,
  weights: Weights,
  effort: Effort,
) {
  require every weight in weights.values { weight == 1 }
  claim if closest_by_weight(graph, decay, node, count, weights, effort) returns weighted {
    if closest(graph, decay, node, count, effort) returns plain {
      are_alike(weighted.value, plain.value)
        and weighted.ending == plain.ending
        and weighted.pairs_expanded == plain.pairs_expanded
    }
  }
}

pub proof fn weights_of_one_keep_a_stored_ranking(
  pairs: AllPairs,
  node: Int,
  count: Size,
  weights: Weights,
) {
  require every weight in weights.values { weight == 1 }
  claim if pairs.closest_by_weight(node, count, weights) returns weighted {
    if pairs.closest(node, count) returns plain { are_alike(weighted, plain) }
  }
}

pub proof fn weights_of_one_keep_a_shortened_ranking(
  weighted: WeightedRanking,
  plain: Ranking,
  places: Places,
) {
  require are_alike(weighted, plain)
  claim are_alike(weighted.shortened(places), plain.shortened(places))
}

spec fn are_alike(weighted: WeightedRanking, plain: Ranking) -> Bool {
  weighted.others_at_most == plain.others_at_most
    and weighted.matches.size == plain.matches.size
    and every at, found in weighted.matches {
      found.node == plain.matches[at].node
        and found.score == plain.matches[at].score
        and found.weighted.lower == found.score.lower
        and found.weighted.upper == found.score.upper
        and found.is_ahead_of_rest == plain.matches[at].is_ahead_of_rest
    }
}

pub proof fn shortening_invents_no_rest(
  graph: Graph,
  a: Int,
  b: Int,
  why: Explanation,
  places: Places,
) {
  claim if why.rest_at_most == 0 { why.shortened(places).rest_at_most == 0 }
  claim if why.invents_no_rest(graph, a, b) { why.shortened(places).invents_no_rest(graph, a, b) }
}

// Every ranking that a question gives is cautious.
pub proof fn nine_places_change_nothing(
  score: Bounds,
  weighted_score: WeightedBounds,
  ranking: Ranking,
  weighted_ranking: WeightedRanking,
  why: Explanation,
) {
  claim score.shortened(9) == score and weighted_score.shortened(9) == weighted_score
  claim if ranking.is_cautious() { ranking.shortened(9) == ranking }
  claim if weighted_ranking.is_cautious() { weighted_ranking.shortened(9) == weighted_ranking }
  claim why.shortened(9) == why
}

// An answer that's true of a graph is still true of it when it's shortened.

pub proof fn shortened_score_is_right(
  graph: Graph,
  decay: Decay,
  a: Int,
  b: Int,
  score: Bounds,
  places: Places,
) {
  require is_right(graph, decay, a, b, score)
  claim is_right(graph, decay, a, b, score.shortened(places))
}

pub proof fn shortened_weighted_score_is_right(
  graph: Graph,
  decay: Decay,
  a: Int,
  b: Int,
  weight: Weight,
  weighted: WeightedBounds,
  places: Places,
) {
  require encloses_weighted(graph, decay, a, b, weight, weighted)
  claim encloses_weighted(graph, decay, a, b, weight, weighted.shortened(places))
}

pub proof fn shortened_ranking_is_right(
  graph: Graph,
  decay: Decay,
  subject: Int,
  ranking: Ranking,
  places: Places,
) {
  require ranking.is_right_about(graph, decay, subject)

  spec short = ranking.shortened(places)
  claim short.is_right_about(graph, decay, subject)

  prove every at, found in short.matches {
    is_right(graph, decay, subject, found.node, found.score)
  } by {
    widening_encloses(graph, decay, subject, found.node, ranking.matches[at].score, found.score)
  }
}

// This isn't `is_right_about`, since the weighted bounds are no longer the plain ones' product.
pub proof fn shortened_weighted_ranking_is_right(
  graph: Graph,
  decay: Decay,
  weights: [Weight],
  subject: Int,
  ranking: WeightedRanking,
  places: Places,
) {
  require ranking.is_right_about(graph, decay, weights, subject)

  spec short = ranking.shortened(places)
  spec rest = WeightedBounds { lower: 0, upper: short.others_at_most }
  claim every at, found in short.matches {
    is_right(graph, decay, subject, found.node, found.score)
      and encloses_weighted(
        graph,
        decay,
        subject,
        found.node,
        weight_of(weights, found.node),
        found.weighted,
      )
  } by {
    spec full = ranking.matches[at]
    widening_encloses(graph, decay, subject, found.node, full.score, found.score)
  }

  claim every node in 0..graph.sources.size {
    if node != subject and not short.lists(node) {
      encloses_weighted(graph, decay, subject, node, weight_of(weights, node), rest)
    }
  }
}

pub proof fn shortened_explanation_is_right(
  graph: Graph,
  decay: Decay,
  a: Int,
  b: Int,
  count: Int,
  why: Explanation,
  places: Places,
) {
  require why.is_right_about(graph, decay, a, b), why.has_right_shares(graph, decay, a, b)

  spec short = why.shortened(places)
  claim is_right(graph, decay, a, b, short.score) by {
    widening_encloses(graph, decay, a, b, why.score, short.score)
  }

  claim every at, part in short.contributions {
    is_right(graph, decay, part.source_of_a, part.source_of_b, part.score)
  } by {
    widening_encloses(
      graph,
      decay,
      part.source_of_a,
      part.source_of_b,
      why.contributions[at].score,
      part.score,
    )
  }

  claim short.has_right_shares(graph, decay, a, b)
  claim if why.misses_little(graph, decay, a, b, count) {
    short.misses_little(graph, decay, a, b, count)
  }

  shortening_keeps_shares(graph, decay, a, b, count, why, short, places)
}
