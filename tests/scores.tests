// The bounds on one score, in a large graph and after all pairs.

import ../simrank {
  Answer, Bounds, Decay, Effort, Graph, Score, all_pairs, closest, explain, score,
}
import ./checks { is_within }
import ./graphs { Case }
import ./model { pointing_to, true_scores }

test "the scores are those in Jeh and Widom's paper" {
  pairs = all_pairs(Case.university().graph(), 0.8, tolerance: 0.000001)
  (a, b, printed) = each(
    (1, 2, "0.414"),
    (3, 4, "0.331"),
    (0, 2, "0.132"),
    (1, 4, "0.106"),
    (2, 4, "0.088"),
    (2, 3, "0.042"),
    (0, 4, "0.034"),
  )
  score = pairs.score(a, b)
  expect F64(score.lower).to_fixed(3) == printed and F64(score.upper).to_fixed(3) == printed
}

test "two articles are related although nothing cites both" {
  pairs = all_pairs(Case.cousins().graph(), 0.8)
  expect pairs.score(3, 4) == Bounds.exactly(0.64)
}

test "every pair's bounds are narrow, symmetric and around the model's score" (seed: u32) {
  case = Case.small(seed)
  tolerance: Score = each(1, 0.05, 0.0001, 0)
  pairs = all_pairs(case.graph(), case.decay, tolerance)
  expect F64(pairs.max_width()) <= max(F64(tolerance), 2e-9 / (1.0 - F64(case.decay)))

  for a, row in true_scores(case) {
    for b, expected in row {
      score = pairs.score(a, b)
      expect is_within(expected, score) and score.width() <= pairs.max_width()
      expect score == pairs.score(b, a)
      if a == b {
        expect score == Bounds.exactly(1)
      } else if pointing_to(case, a).is_empty() {
        expect score == Bounds.exactly(0)
      }
    }
  }
}

test "a score is symmetric and around the model's, however little effort it gets" (seed: u32) {
  case = Case.small(seed)
  graph = case.graph()
  effort = Effort { max_pairs: each(0, 5, 40, 1_000_000) }
  for a, row in true_scores(case) {
    for b in 0..=a {
      answer = score(graph, case.decay, a, b, effort)
      expect is_within(row[b], answer.value)
      expect answer == score(graph, case.decay, b, a, effort)
      expect answer.ending == if answer.value.width() <= 0.0001 { :precise } else { :out_of_pairs }
      if effort.max_pairs == 1_000_000 { expect answer.ending == :precise }
    }
  }
}

test "scores of one and zero are exact, with no search" {
  graph = Graph.from_edges(3, [(0, 1), (1, 1)])
  (a, b) = (each(0, 1), each(0, 1, 2))
  expected = Bounds.exactly(if a == b { 1 } else { 0 })
  expect score(graph, 0.8, a, b) == Answer { value: expected, ending: :precise, pairs_expanded: 0 }
}

test "a search goes as deep as the evidence does" {
  answer = score(Case.two_chains(10_000, 0.9999).graph(), 0.9999, 0, 1)
  expect answer.ending == :precise and is_within(0.9999.pow(10_000.0), answer.value)
}

test "at the highest decay, two siblings score exactly that" {
  (graph, decay) = (Graph.from_edges(3, [(0, 1), (0, 2)]), Decay(0.999999999))
  bounds = each(score(graph, decay, 1, 2).value, all_pairs(graph, decay).score(1, 2))
  expect bounds == Bounds.exactly(decay) and "{bounds.shortened(8)}" == "0.99999999 to 1"
}

test "two nodes that only point to each other score 0, to within the tolerance" {
  graph = Graph.from_edges(2, [(0, 1), (1, 0)])
  pairs = all_pairs(graph, 0.8)
  (answer, top_ten) = (score(graph, 0.8, 0, 1), closest(graph, 0.8, 0, 10))
  expect answer.ending == :precise and top_ten.ending == :precise

  (bounds, ranking, why) = each(
    (answer.value, top_ten.value, explain(graph, 0.8, 0, 1, 10).value),
    (pairs.score(0, 1), pairs.closest(0, 10), pairs.explain(0, 1, 10)),
  )
  expect bounds.lower == 0 and bounds.upper <= 0.0001 and ranking.matches.is_empty()
  expect why.contributions.is_empty() and why.rest_at_most == bounds.upper
}
