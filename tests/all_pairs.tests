import ../simrank { Bounds, Graph, Score, TooManyNodes, UnknownNode, all_pairs }
import ./checks { as_weighted, expect_true_ranking, is_within, meets_tolerance }
import ./graphs { Case }
import ./model { pointing_to, true_scores }

test "the scores are those in Jeh and Widom's paper" {
  pairs = all_pairs(Case.university().graph(), 0.8, tolerance: 0.000001)
  (a, b, printed) = each(
    (1, 2, "0.414"),
    (3, 4, "0.331"),
    (0, 2, "0.132"),
    (1, 4, "0.106"),
    (2, 4, "0.088"),
    (2, 3, "0.042"),
    (0, 4, "0.034"),
  )
  score = pairs.score(a, b)
  expect F64(score.lower).to_fixed(3) == printed and F64(score.upper).to_fixed(3) == printed
}

test "two articles are related although nothing cites both" {
  pairs = all_pairs(Case.cousins().graph(), 0.8)
  expect pairs.score(3, 4) == Bounds.exactly(0.64)
}

test "every pair's bounds are narrow, symmetric and around the model's score" (seed: u32) {
  case = Case.small(seed)
  tolerance: Score = each(1, 0.05, 0.0001, 0)
  pairs = all_pairs(case.graph(), case.decay, tolerance)
  expect F64(pairs.max_width()) <= max(F64(tolerance), 2e-9 / (1.0 - F64(case.decay)))

  for a, row in true_scores(case) {
    for b, expected in row {
      score = pairs.score(a, b)
      expect is_within(expected, score) and score.width() <= pairs.max_width()
      expect score == pairs.score(b, a)
      if a == b {
        expect score == Bounds.exactly(1)
      } else if pointing_to(case, a).is_empty() {
        expect score == Bounds.exactly(0)
      }
    }
  }
}

test "a node outside the graph is refused" {
  pairs = all_pairs(Case.university().graph(), 0.8)
  expect pairs.score(5, 5) fails UnknownNode { node: 5, node_count: 5 }
  expect pairs.score(0, -1) fails UnknownNode { node: -1, node_count: 5 }
  expect pairs.explain(0, 5, 1) fails UnknownNode { node: 5, node_count: 5 }
  expect pairs.closest(5, 1) fails UnknownNode { node: 5, node_count: 5 }
}

test "a graph is refused only if it's over max_nodes" {
  expect all_pairs(Graph.from_edges(10_001, []), 0.8) fails TooManyNodes {
    node_count: 10_001,
    max_nodes: 10_000,
  }

  expect all_pairs(Graph.from_edges(each(0, 3), []), 0.8, max_nodes: 3).max_width() == 0
}

test "the closest matches agree with the model" (seed: u32) {
  case = Case.small(seed)
  tolerance: Score = each(0.2, 0.0001)
  pairs = all_pairs(case.graph(), case.decay, tolerance)
  for node, row in true_scores(case) {
    for count in [0, 1, 3, 20] {
      ranking = pairs.closest(node, count)
      expect_true_ranking(ranking, row, node, count)
      expect meets_tolerance(as_weighted(ranking), count, tolerance)
    }
  }
}
