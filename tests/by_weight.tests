// Ranking matches by their scores times their weights.

import ../simrank {
  Bounds, Fraction, UnknownNode, WeightedBounds, WeightedRanking, WeightedScore, Weights,
  WrongWeightCount, all_pairs,
}
import ./model { Case, expect_true_weighted_ranking, is_precise_by_weight, random_weights }

// Ranks the matches of node 0, which scores 0.2 against node 1 and 0.15 against node 2.
fn ranked(weights: Weights, count: Size = 10) -> WeightedRanking {
  all_pairs(Case.stray_citation().graph(), 0.8).closest_by_weight(0, count, weights)
}

// Each match with its weighted score, which has to be exact.
fn exact(ranking: WeightedRanking) -> List<(Int, WeightedScore)> {
  expect ranking.matches.all(found => found.weighted.width() == 0)
  ranking.matches.map(found => (found.node, found.weighted.lower))
}

test "popularity puts a well-cited match before one with a stray citation" {
  graph = Case.stray_citation().graph()
  ranking = ranked(Weights.by_popularity(graph))
  expect exact(ranking) == [(2, 0.3), (1, 0.2)]
  expect ranking.matches.map(found => found.score) == [Bounds.exactly(0.15), Bounds.exactly(0.2)]
  expect ranking.matches.all(found => found.is_ahead_of_rest)

  expect exact(ranked(Weights.by_popularity(graph, 0.75))) == [(2, 0.4242), (1, 0.2)]
  expect exact(ranked(Weights.by_popularity(graph, 1))) == [(2, 0.6), (1, 0.2)]
  expect exact(ranked(Weights.by_popularity(graph, 0))) == [(1, 0.2), (2, 0.15)]
}

test "a node of weight 0 isn't listed, and adds nothing to the limit on those left out" {
  var weights = Weights.uniform(8, 1)
  weights.replace([(1, 0), (0, each(1, 0))])
  ranking = ranked(weights, each(1, 10))
  expect exact(ranking) == [(2, 0.15)]
  expect ranking.matches[0].is_ahead_of_rest and ranking.others_at_most == 0
  expect ranked(Weights.uniform(8, 0)) == WeightedRanking { matches: [], others_at_most: 0 }
}

test "weighted scores that tie go by node number, and may be far above 1" {
  var weights = Weights.from_list([1, 3, 4, 1, 1, 1, 1, 1])
  expect exact(ranked(weights)) == [(1, 0.6), (2, 0.6)]
  expect not ranked(weights).matches[0].is_ahead_of_rest
  expect exact(ranked(weights, 1)) == [(1, 0.6)] and ranked(weights, 1).others_at_most == 0.6

  weights.replace([(2, 1_000_000)])
  expect exact(ranked(weights)) == [(2, 150_000), (1, 0.6)]
  expect ranked(weights, 0).others_at_most == 150_000
}

test "a node that's given two weights is ranked by the last" {
  var weights = Weights.uniform(8, 1)
  weights.replace([(1, 0), (1, 5)])
  expect weights.get(1) == 5 and exact(ranked(weights)) == [(1, 1), (2, 0.15)]
}

test "an unknown node is refused, and so are weights for another number of nodes" {
  pairs = all_pairs(Case.stray_citation().graph(), 0.8)
  weight_count = each(0, 7, 9)
  weights = Weights.from_list(List.filled(weight_count, 1))
  expect pairs.closest_by_weight(0, 10, weights) fails WrongWeightCount {
    weight_count,
    node_count: 8,
  }

  expect pairs.closest_by_weight(8, 10, weights) fails UnknownNode { node: 8, node_count: 8 }
}

expect "{WrongWeightCount { weight_count: 7, node_count: 8 }}"
  == "can't use 7 weights in a graph of 8 nodes"

test "after all pairs, a ranking agrees with the model, and its heaviest weight sets its precision" (
  seed: u32,
) {
  case = Case.small(seed)
  weights = random_weights(seed, case.size)
  pairs = all_pairs(case.graph(), case.decay, each(0.2, 0.0001, 0))
  for node, row in case.scores() {
    heaviest = List
        .filled_by(case.size, other => if other == node { 0 } else { weights[other] })
        .max()
      else 0
    margin = (Fraction(heaviest).mul(pairs.max_width(), :ceiling) else 0) + 0.000000001
    for count in [0, 1, 3, 20] {
      ranking = pairs.closest_by_weight(node, count, Weights.from_list(weights))
      expect_true_weighted_ranking(ranking, row, weights, node, count)
      expect is_precise_by_weight(ranking, count, margin)
    }
  }
}
