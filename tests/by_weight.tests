// Ranking matches by their scores times their weights.

import ../simrank {
  Bounds, Effort, Fraction, Graph, Weight, WeightedBounds, WeightedRanking, Weights, all_pairs,
  closest_by_weight,
}
import ./asking { each_effort, exact_matches, ranked_by_weight }
import ./checks { as_weighted, expect_true_weighted_ranking, meets_tolerance }
import ./graphs { Case, random_weights }
import ./model { shared_figure, true_scores }

fn heaviest_other(weights: [Weight], subject: Int) -> Fraction {
  (weights[..subject] + weights[subject + 1..]).max() else 0
}

test "popularity puts a well-cited match before one with a stray citation" {
  graph = Case.stray_citation().graph()
  ranking = ranked_by_weight(graph, 0, Weights.by_popularity(graph))
  expect exact_matches(ranking) == [(2, 0.3), (1, 0.2)]
  expect ranking.matches.map(found => found.score) == [Bounds.exactly(0.15), Bounds.exactly(0.2)]
  expect ranking.matches.all(found => found.is_ahead_of_rest)

  expect exact_matches(ranked_by_weight(graph, 0, Weights.by_popularity(graph, 0.75)))
    == [(2, 0.4242), (1, 0.2)]
  expect exact_matches(ranked_by_weight(graph, 0, Weights.by_popularity(graph, 1)))
    == [(2, 0.6), (1, 0.2)]
  expect exact_matches(ranked_by_weight(graph, 0, Weights.by_popularity(graph, 0)))
    == [(1, 0.2), (2, 0.15)]
}

test "at a power of 1, a match that's cited twice counts double" {
  graph = Case.seven_articles().graph()
  ranking = ranked_by_weight(graph, 3, Weights.by_popularity(graph, 1))
  expect exact_matches(ranking) == [(1, 1.44), (2, 0.64)]
  expect ranking.matches.map(found => found.score) == [Bounds.exactly(0.72), Bounds.exactly(0.64)]
}

test "a node of weight 0 isn't listed, and adds nothing to the limit on those left out" {
  graph = Case.stray_citation().graph()
  var weights = Weights.uniform(8, 1)
  weights.replace([(1, 0), (0, each(1, 0))])
  ranking = ranked_by_weight(graph, 0, weights, count: each(1, 10))
  expect exact_matches(ranking) == [(2, 0.15)]
  expect ranking.matches[0].is_ahead_of_rest and ranking.others_at_most == 0
  expect ranked_by_weight(graph, 0, Weights.uniform(8, 0))
    == WeightedRanking { matches: [], others_at_most: 0 }
}

test "weighted scores that tie go by node number, and may be far above 1" {
  graph = Case.stray_citation().graph()
  var weights = Weights.from_list([1, 3, 4, 1, 1, 1, 1, 1])
  expect exact_matches(ranked_by_weight(graph, 0, weights)) == [(1, 0.6), (2, 0.6)]
  expect not ranked_by_weight(graph, 0, weights).matches[0].is_ahead_of_rest
  expect exact_matches(ranked_by_weight(graph, 0, weights, count: 1)) == [(1, 0.6)]
    and ranked_by_weight(graph, 0, weights, count: 1).others_at_most == 0.6

  weights.replace([(2, 1_000_000)])
  expect exact_matches(ranked_by_weight(graph, 0, weights)) == [(2, 150_000), (1, 0.6)]
  expect ranked_by_weight(graph, 0, weights, count: 0).others_at_most == 150_000
}

test "a node that's given two weights is ranked by the last" {
  graph = Case.stray_citation().graph()
  var weights = Weights.uniform(8, 1)
  weights.replace([(1, 0), (1, 5)])
  expect weights.get(1) == 5
    and exact_matches(ranked_by_weight(graph, 0, weights)) == [(1, 1), (2, 0.15)]
}

test "after all pairs, a ranking agrees with the model, and its heaviest weight sets its precision" (
  seed: u32,
) {
  case = Case.small(seed)
  weights = random_weights(seed, case.size)
  pairs = all_pairs(case.graph(), case.decay, each(0.2, 0.0001, 0))
  for node, row in true_scores(case) {
    margin = (heaviest_other(weights, node).mul(pairs.max_width(), :ceiling) else 0) + 0.000000001
    for count in [0, 1, 3, 20] {
      ranking = pairs.closest_by_weight(node, count, Weights.from_list(weights))
      expect_true_weighted_ranking(ranking, row, weights, node, count)
      expect meets_tolerance(ranking, count, margin)
    }
  }
}

test "with no pairs and no depth, shared figures are ranked by weight" {
  graph = Case.stray_citation().graph()
  effort = Effort { max_pairs: 0, max_depth: 0 }
  answer = closest_by_weight(graph, 0.8, 0, 1, Weights.by_popularity(graph), effort)
  expect answer.value.matches.map(found => (found.node, found.weighted.lower)) == [(2, 0.3)]
  expect answer.pairs_expanded == 0
}

test "a heavy node is found although its plain score is below the tolerance" {
  edges = Case.cousins().edges + [(5, 10_004)] + List.filled_by(9999, at => (5 + at, 3))
  graph = Graph.from_edges(10_005, edges)
  expect simrank.closest(graph, 0.8, 3, 10).value.matches
      .map(found => (found.node, found.score.lower))
    == [(10_004, 0.00008)]

  var weights = Weights.uniform(10_005, 1)
  weights.replace([(4, 1000)])
  count = each(10, 1)
  answer = closest_by_weight(graph, 0.8, 3, count, weights)
  expect answer.value.matches.map(found => found.node) == [4, 10_004].first_items(count)
  weighted = answer.value.matches[0].weighted
  expect weighted.lower <= 0.064 <= weighted.upper and answer.ending == :precise
}

test "a large weight magnifies rounding, and a small one can round a match away" {
  // Nodes 0 and 1 score 0.8 / 3.
  graph = Graph.from_edges(5, [(2, 0), (3, 0), (4, 0), (2, 1)])
  heavy = closest_by_weight(graph, 0.8, 0, 10, Weights.uniform(5, 1_000_000))
  expect heavy.value.matches.map(found => (found.node, found.weighted))
    == [(1, WeightedBounds { lower: 266_666.666, upper: 266_666.667 })]
  expect heavy.ending == :out_of_digits

  half = closest_by_weight(graph, 0.8, 0, 10, Weights.uniform(5, 0.5))
  expect half.value.matches[0].weighted.lower == 0.133333333 and half.ending == :precise

  light = closest_by_weight(graph, 0.8, 0, 10, Weights.uniform(5, 0.000000001))
  expect light.value == WeightedRanking { matches: [], others_at_most: 0.000000001 }
}

test "small weights hide a match, until the tolerance or the weights are scaled" {
  graph = Case.cousins().graph()
  weights = Weights.uniform(5, 0.0001)
  coarse = closest_by_weight(graph, 0.8, 3, 10, weights)
  expect coarse.value == WeightedRanking { matches: [], others_at_most: 0.000064 }
  expect coarse.ending == :precise

  fine = closest_by_weight(graph, 0.8, 3, 10, weights, Effort { tolerance: 0.00000001 }).value
  expect exact_matches(fine) == [(4, 0.000064)] and fine.matches[0].score == Bounds.exactly(0.64)
  expect exact_matches(closest_by_weight(graph, 0.8, 3, 10, Weights.uniform(5, 1)).value)
    == [(4, 0.64)]
}

test "a ranking by weight agrees with the model, however little effort it gets" (seed: u32) {
  case = Case.small(seed)
  (graph, weights) = (case.graph(), random_weights(seed, case.size))
  effort = each_effort()

  for node, row in true_scores(case) {
    for count in [0, 1, 3, 20] {
      answer = closest_by_weight(graph, case.decay, node, count, Weights.from_list(weights), effort)
      expect_true_weighted_ranking(answer.value, row, weights, node, count)
      expect (answer.ending == :precise) == meets_tolerance(answer.value, count, effort.tolerance)
      if effort.max_pairs == 1000 { expect answer.ending != :out_of_pairs }
      if answer.ending == :out_of_digits {
        rounding = F64(heaviest_other(weights, node)) * 2e-9 / (1.0 - F64(case.decay))
        expect F64(effort.tolerance) < rounding + 1e-9
      }
    }
  }
}

test "no ranking does worse than weighing shared sources, whatever the effort" (seed: u32) {
  case = Case.small(seed)
  (graph, weights, effort) = (case.graph(), random_weights(seed, case.size), each_effort())
  for node in 0..case.size {
    figures = List.filled_by(
      case.size,
      other => Int(i128(shared_figure(case, node, other)) * weights[other].units / 1_000_000_000),
    )
    for count in [1, 2, 20] {
      answer = closest_by_weight(graph, case.decay, node, count, Weights.from_list(weights), effort)
      matches = answer.value.matches
      for found in matches { expect found.weighted.lower.units >= figures[found.node] }
      for other, figure in figures {
        if other == node or figure == 0 or matches.any(found => found.node == other) { continue }
        expect matches.size == count
        last = matches[count - 1]
        expect (-last.weighted.lower.units, last.node) < (-figure, other)
      }
    }
  }
}

test "weights of 1 give the same answer as none, whatever the subject itself weighs" (seed: u32) {
  case = Case.small(seed)
  (graph, effort) = (case.graph(), each_effort())
  pairs = all_pairs(graph, case.decay, effort.tolerance)
  for node in 0..case.size {
    plain = simrank.closest(graph, case.decay, node, 3, effort)
    for own in [Weight(1), 0, 1_000_000] {
      var weights = Weights.uniform(case.size, 1)
      weights.replace([(node, own)])
      answer = closest_by_weight(graph, case.decay, node, 3, weights, effort)
      expect answer.value == as_weighted(plain.value)
      expect answer.ending == plain.ending and answer.pairs_expanded == plain.pairs_expanded
      expect pairs.closest_by_weight(node, 3, weights) == as_weighted(pairs.closest(node, 3))
    }
  }
}

test "the largest counts and weights are accepted" {
  case = Case.university()
  most = 1 << 56
  effort = Effort { tolerance: 0, max_pairs: 9_000_000_000, max_depth: most }
  weights = List.filled(5, Weight(1_000_000))
  answer = closest_by_weight(case.graph(), 0.8, 2, most, Weights.from_list(weights), effort)
  expect_true_weighted_ranking(answer.value, true_scores(case)[2], weights, 2, most)
}
