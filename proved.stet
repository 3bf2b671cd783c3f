// Rules that compare two calls. This file is only here for its proofs.

import ./simrank {
  AllPairs, Bounds, Decay, Effort, Graph, Places, Ranking, WeightedRanking, Weights, closest,
  closest_by_weight, explain, score,
}
import ./src/proofs/shortening  // No code uses these rules, so this is what gets them proved.
import ./src/truth { is_right, renumbered_is_right, renumbered_solves, true_scores }

pub proof fn swapping_keeps_a_score(graph: Graph, decay: Decay, a: Int, b: Int, effort: Effort) {
  claim if score(graph, decay, a, b, effort) returns answer {
    if score(graph, decay, b, a, effort) returns swapped { swapped == answer }
  }
}

pub proof fn explaining_keeps_a_score(
  graph: Graph,
  decay: Decay,
  a: Int,
  b: Int,
  count: Size,
  effort: Effort,
) {
  claim if explain(graph, decay, a, b, count, effort) returns why {
    if score(graph, decay, a, b, effort) returns answer {
      why.value.score == answer.value and why.ending == answer.ending
    }
  }
}

pub proof fn swapping_keeps_a_stored_score(pairs: AllPairs, a: Int, b: Int) {
  claim if pairs.score(a, b) returns bounds { pairs.score(b, a) == bounds }
}

// Node `order[a]` of the graph is node `a` of the renumbered one.
pub proof fn renumbering_keeps_a_true_score(
  graph: Graph,
  renumbered: Graph,
  order: [u32],
  decay: Decay,
  a: Size,
  b: Size,
  bounds: Bounds,
) {
  require renumbered.renumbers(graph, order), a < order.size, b < order.size

  spec truth = true_scores(graph, decay)
  claim truth.renumbered(order).solves(renumbered, decay)
  claim truth.renumbered(order).at(a, b) == truth.at(order[a], order[b])
  claim if is_right(renumbered, decay, a, b, bounds) {
    is_right(graph, decay, order[a], order[b], bounds)
  }

  renumbered_solves(truth, truth.renumbered(order), graph, renumbered, order, decay)
  renumbered_is_right(graph, renumbered, order, decay, a, b, bounds)
}

pub proof fn weights_of_one_keep_an_answer(
  graph: Graph,
  decay: Decay,
  node: Int,
  count: Size,
  weights: Weights,
  effort: Effort,
) {
  require every weight in weights.values { weight == 1 }
  claim if closest_by_weight(graph, decay, node, count, weights, effort) returns weighted {
    if closest(graph, decay, node, count, effort) returns plain {
      are_alike(weighted.value, plain.value)
        and weighted.ending == plain.ending
        and weighted.pairs_expanded == plain.pairs_expanded
    }
  }
}

pub proof fn weights_of_one_keep_a_stored_ranking(
  pairs: AllPairs,
  node: Int,
  count: Size,
  weights: Weights,
) {
  require every weight in weights.values { weight == 1 }
  claim if pairs.closest_by_weight(node, count, weights) returns weighted {
    if pairs.closest(node, count) returns plain { are_alike(weighted, plain) }
  }
}

pub proof fn weights_of_one_keep_a_shortened_ranking(
  weighted: WeightedRanking,
  plain: Ranking,
  places: Places,
) {
  require are_alike(weighted, plain)
  claim are_alike(weighted.shortened(places), plain.shortened(places))
}

spec fn are_alike(weighted: WeightedRanking, plain: Ranking) -> Bool {
  weighted.others_at_most == plain.others_at_most
    and weighted.matches.size == plain.matches.size
    and every at, found in weighted.matches {
      found.node == plain.matches[at].node
        and found.score == plain.matches[at].score
        and found.weighted.lower == found.score.lower
        and found.weighted.upper == found.score.upper
        and found.is_ahead_of_rest == plain.matches[at].is_ahead_of_rest
    }
}
