// Ways to ask a question both in a large graph and after all pairs. The decay is 0.8.

import ../simrank {
  Explanation, Graph, Ranking, WeightedRanking, Weights, all_pairs, closest, closest_by_weight,
  explain,
}

// Both kinds of question have to agree.
pub fn ranked(graph: Graph, node: Int, count: Size = 10) -> Ranking {
  answer = closest(graph, 0.8, node, count)
  expect answer.ending == :precise
  expect answer.value == all_pairs(graph, 0.8).closest(node, count)
  answer.value
}

pub fn ranked_by_weight(
  graph: Graph,
  node: Int,
  weights: Weights,
  count: Size = 10,
) -> WeightedRanking {
  answer = closest_by_weight(graph, 0.8, node, count, weights)
  expect answer.ending == :precise
  expect answer.value == all_pairs(graph, 0.8).closest_by_weight(node, count, weights)
  answer.value
}

// The test runs once for each kind of question.
pub fn each_explanation(graph: Graph, a: Int, b: Int, count: Size = 10) -> Explanation {
  each(explain(graph, 0.8, a, b, count).value, all_pairs(graph, 0.8).explain(a, b, count))
}

// Each match, and whether it's ahead of the rest.
pub fn verdicts(ranking: Ranking) -> List<Text> {
  ranking.matches.map(found => "{found.node}: {found.score}, {found.is_ahead_of_rest}")
}
