// Ranking a node's matches without weights.

import random
import ../simrank { Decay, Effort, Graph, Score, all_pairs, closest }
import ./asking { ranked, verdicts }
import ./checks { as_weighted, expect_true_ranking, meets_tolerance }
import ./graphs { Case }
import ./model { true_scores }

test "after all pairs, the closest matches agree with the model" (seed: u32) {
  case = Case.small(seed)
  tolerance: Score = each(0.2, 0.0001)
  pairs = all_pairs(case.graph(), case.decay, tolerance)
  for node, row in true_scores(case) {
    for count in [0, 1, 3, 20] {
      ranking = pairs.closest(node, count)
      expect_true_ranking(ranking, row, node, count)
      expect meets_tolerance(as_weighted(ranking), count, tolerance)
    }
  }
}

test "the closest matches agree with the model, however little effort they get" (seed: u32) {
  case = Case.small(seed)
  effort = Effort { max_pairs: each(0, 20, 1_000_000), max_depth: each(1, 100) }
  for node, row in true_scores(case) {
    for count in [0, 1, 3, 20] {
      answer = closest(case.graph(), case.decay, node, count, effort)
      expect_true_ranking(answer.value, row, node, count)
      if effort.max_pairs == 1_000_000 { expect answer.ending == :precise }
      if answer.ending == :precise {
        expect meets_tolerance(as_weighted(answer.value), count, 0.0001)
      }
    }
  }
}

test "a tie for the last places goes to the lowest numbers" {
  // One survey cites nine articles, and nothing else does.
  graph = Graph.from_edges(10, List.filled_by(9, at => (0, at + 1)))
  expect closest(graph, 0.8, 1, 3).value.matches.map(found => found.node) == [2, 3, 4]
}

test "where scores are exact, closest gives the ranking that all_pairs does" (seed: u32) {
  // A forest is full of ties, and each score is a power of the decay.
  var rng = random.new(seed), nodes = List.filled_by(10, node => node)
  rng.shuffle(edit nodes)
  graph = Graph.from_edges(10, List.filled_by(8, at => (nodes[rng.below(at + 2)], nodes[at + 2])))
  pairs = all_pairs(graph, 0.5, tolerance: 0)
  for node in nodes {
    for count in 1..10 {
      expect closest(graph, 0.5, node, count).value == pairs.closest(node, count)
    }
  }
}

test "at the lowest decay, a sibling is ahead of the rest until it's shortened" {
  (graph, decay) = (Graph.from_edges(3, [(0, 1), (0, 2)]), Decay(0.000000001))
  ranking = each(
    closest(graph, decay, 1, 10, Effort { tolerance: 0 }).value,
    all_pairs(graph, decay, tolerance: 0).closest(1, 10),
  )
  expect verdicts(ranking) == ["2: 0.000000001, true"]
  expect verdicts(ranking.shortened(8)) == ["2: 0 to 0.00000001, false"]
}

test "of two matches that tie, only the later is ahead of the rest" {
  expect verdicts(ranked(Case.seven_articles().graph(), 1)) == ["2: 0.72, false", "3: 0.72, true"]
}
