// How the tests ask questions and read the answers. There are two kinds of question: in a large
// graph, and after all pairs. These ask both at a decay of 0.8.

import ../simrank {
  Effort, Explanation, Graph, Ranking, WeightedRanking, WeightedScore, Weights, all_pairs, closest,
  closest_by_weight, explain,
}

// Both kinds of question have to agree.
pub fn ranked(graph: Graph, node: Int, count: Size = 10) -> Ranking {
  answer = closest(graph, 0.8, node, count)
  expect answer.ending == :precise
  expect answer.value == all_pairs(graph, 0.8).closest(node, count)
  answer.value
}

pub fn ranked_by_weight(
  graph: Graph,
  node: Int,
  weights: Weights,
  count: Size = 10,
) -> WeightedRanking {
  answer = closest_by_weight(graph, 0.8, node, count, weights)
  expect answer.ending == :precise
  expect answer.value == all_pairs(graph, 0.8).closest_by_weight(node, count, weights)
  answer.value
}

// The test runs once for each kind of question.
pub fn each_explanation(graph: Graph, a: Int, b: Int, count: Size = 10) -> Explanation {
  each(explain(graph, 0.8, a, b, count).value, all_pairs(graph, 0.8).explain(a, b, count))
}

// From no effort at all to enough for any small case.
pub fn each_effort() -> Effort {
  Effort {
    tolerance: each(0, 0.0001, 0.1, 1),
    max_pairs: each(0, 20, 1000),
    max_depth: each(0, 100),
  }
}

// Each match, and whether it's ahead of the rest.
pub fn verdicts(ranking: Ranking) -> List<Text> {
  ranking.matches.map(found => "{found.node}: {found.score}, {found.is_ahead_of_rest}")
}

pub fn weighted_verdicts(ranking: WeightedRanking) -> List<Text> {
  ranking.matches.map(
    found => "{found.node}: {found.score}, {found.weighted}, {found.is_ahead_of_rest}"
  )
}

// Each match with its weighted score, which has to be exact.
pub fn exact_matches(ranking: WeightedRanking) -> List<(Int, WeightedScore)> {
  expect ranking.matches.all(found => found.weighted.width() == 0)
  ranking.matches.map(found => (found.node, found.weighted.lower))
}
