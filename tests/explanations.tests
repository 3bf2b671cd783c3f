// Explaining a score: which neighbor pairs are listed, their shares, and the limit on the rest.

import ../simrank { Bounds, Effort, Explanation, Graph, Score, all_pairs, closest, explain, score }
import ./asking { each_explanation }
import ./checks { expect_best_listed, expect_mirrored, expect_true_explanation, is_within }
import ./graphs { Case }
import ./model { true_scores }

fn listed_pairs(why: Explanation) -> List<(Int, Int)> {
  why.contributions.map(part => (part.source_of_a, part.source_of_b))
}

test "an explanation puts a shared source before sources that are only alike" {
  graph = Graph.from_edges(6, [(0, 1), (0, 2), (1, 4), (2, 5), (3, 4), (3, 5)])
  pairs = all_pairs(graph, 0.8)
  why = pairs.explain(4, 5, 9)
  expect why.score == Bounds.exactly(0.36) and why.rest_at_most == 0
  expect why.contributions.map(part => (part.source_of_a, part.source_of_b, part.share))
    == [(3, 3, Bounds.exactly(0.2)), (1, 2, Bounds.exactly(0.16))]
  expect pairs.explain(4, 5, 1).rest_at_most == 0.16
}

test "after all pairs, explanations agree with the model, and a short one begins the full one" (
  seed: u32,
) {
  case = Case.small(seed)
  scores = true_scores(case)
  pairs = all_pairs(case.graph(), case.decay)
  for a in 0..case.size {
    for b in 0..case.size {
      full = pairs.explain(a, b, 81)
      expect_true_explanation(full, case, scores, a, b)
      expect full.rest_at_most <= 0.000100081  // Each of 81 shares may be rounded down by a unit.

      short = pairs.explain(a, b, 2)
      expect_true_explanation(short, case, scores, a, b)
      expect_best_listed(short, case, scores, a, b, 2)
      expect_mirrored(short, pairs.explain(b, a, 2))
      expect short.contributions.map(part => part.score)
        == full.contributions.first_items(2).map(part => part.score)
    }
  }
}

test "explanations agree with the model, however little effort they get" (seed: u32) {
  case = Case.small(seed)
  (graph, scores) = (case.graph(), true_scores(case))
  effort = Effort { max_pairs: each(0, 10, 1_000_000) }
  for a in 0..case.size {
    for b in 0..=a {
      why = explain(graph, case.decay, a, b, 3, effort).value
      expect_true_explanation(why, case, scores, a, b)
      expect_mirrored(why, explain(graph, case.decay, b, a, 3, effort).value)
      expect why.score == score(graph, case.decay, a, b, effort).value
      expect why.contributions.size <= 3
      expect a == b or why.score.lower == 0 or not why.contributions.is_empty()
    }
  }
}

test "an explanation lists the pairs that gave most, and ends as its score does" (seed: u32) {
  case = Case.small(seed)
  (graph, scores) = (case.graph(), true_scores(case))
  effort = Effort { tolerance: each(0.0001, 0.1), max_pairs: each(3, 30, 1_000_000) }
  for a in 0..case.size {
    for count in [0, 1, 2, 81] {
      answer = explain(graph, case.decay, a, 0, count, effort)
      expect_true_explanation(answer.value, case, scores, a, 0)
      expect_best_listed(answer.value, case, scores, a, 0, count)
      expect answer.ending == score(graph, case.decay, a, 0, effort).ending
    }
  }
}

test "an explanation lists as many pairs as were asked for, best first" {
  // Nodes 0 and 1 share the source 5. Their other sources are alike through 6, or only half so.
  graph =
    Graph.from_edges(8, [(2, 0), (5, 0), (3, 1), (4, 1), (5, 1), (6, 2), (6, 3), (7, 3), (6, 4)])
  count = each(0..=4)
  why = explain(graph, 0.6, 0, 1, count).value
  all = [(5, 5, Bounds.exactly(0.1)), (2, 4, Bounds.exactly(0.06)), (2, 3, Bounds.exactly(0.03))]
  expect why.contributions.map(part => (part.source_of_a, part.source_of_b, part.share))
    == all.first_items(count)

  rests: List<Score> = [0.19, 0.09, 0.03, 0, 0]
  expect why.rest_at_most == rests[count]
}

test "contributions that tie go by the sources of the lower node" {
  // The pairs (2, 5) and (3, 4) each score 0.8.
  graph = Graph.from_edges(8, [(2, 0), (3, 0), (4, 1), (5, 1), (6, 2), (6, 5), (7, 3), (7, 4)])
  expect explain(graph, 0.8, 0, 1, 2).value.contributions.map(part => part.source_of_a) == [2, 3]
  expect explain(graph, 0.8, 1, 0, 2).value.contributions.map(part => part.source_of_b) == [2, 3]
}

test "one source can be in several of an explanation's pairs" {
  why = each_explanation(Case.seven_articles().graph(), 1, 2)
  expect listed_pairs(why) == [(4, 4), (5, 4)] and why.rest_at_most == 0
  expect why.contributions.map(part => "{part.share}") == ["0.4", "0.32"]
}

test "a pair can contribute to its own score" {
  graph = Graph.from_edges(2, [(0, 0), (0, 1), (1, 0), (1, 1)])
  why = each_explanation(graph, 0, 1)
  expect is_within(2.0 / 3.0, why.score) and listed_pairs(why) == [(0, 0), (1, 1), (0, 1), (1, 0)]

  short = why.shortened(2)
  expect "{short.score}" == "0.66 to 0.67" and short.rest_at_most == 0
  expect short.contributions.map(part => "{part.share}")
    == ["0.2", "0.2", "0.13 to 0.14", "0.13 to 0.14"]

  three = each_explanation(graph, 0, 1, count: 3)
  expect listed_pairs(three) == [(0, 0), (1, 1), (0, 1)] and three.shortened(2).rest_at_most == 0.14
}

test "two hubs with ten billion neighbor pairs are scored and explained" {
  edges =
    List.filled_by(100_000, at => (2 + at, 0)) + List.filled_by(100_000, at => (50_002 + at, 1))
  graph = Graph.from_edges(150_002, edges)
  answer = explain(graph, 0.8, 0, 1, 2)
  expect answer.value.score == Bounds.exactly(0.000004) and answer.pairs_expanded == 0
  expect answer.value.contributions.map(part => part.source_of_a) == [50_002, 50_003]
  expect closest(graph, 0.8, 0, 5, Effort { tolerance: 0 }).value.matches.map(found => found.node)
    == [1]
}

const triangle: List<(Int, Int)> = [(0, 0), (0, 1), (1, 2), (2, 0)]

test "there's no rest when the only neighbor pair is listed" {
  why = each_explanation(Graph.from_edges(3, triangle), 1, 2)
  expect is_within(40.0 / 89.0, why.score) and listed_pairs(why) == [(0, 1)]
  expect why.rest_at_most == 0 and why.shortened(2).rest_at_most == 0
}

test "there's no rest then, even if the question runs out of pairs" {
  answer =
    explain(Graph.from_edges(3, triangle), 0.8, 1, 2, 10, Effort { max_pairs: 3, max_depth: 0 })
  why = answer.value
  expect answer.ending == :out_of_pairs and listed_pairs(why) == [(0, 1)]
  expect is_within(40.0 / 89.0, why.contributions[0].share)
  expect why.rest_at_most == 0 and why.shortened(2).rest_at_most == 0
}

test "there's no rest when each pair that's left out has a node with no incoming edges" {
  graph = Graph.from_edges(6, [(2, 0), (2, 1), (2, 3), (4, 3), (5, 3), (2, 4), (5, 4)])
  why = each_explanation(graph, 0, 3)
  expect why.score == Bounds { lower: 0.266666666, upper: 0.266666667 }
    and listed_pairs(why) == [(2, 2)]
  expect why.shortened(each(9, 2, 0)).rest_at_most == 0
}

test "there's a rest just when the count leaves out a shared source" {
  graph = Graph.from_edges(5, [(0, 3), (0, 4), (1, 3), (1, 4), (2, 3), (2, 4)])
  full = each_explanation(graph, 3, 4)
  expect full.contributions.map(part => part.share)
    == List.filled(3, Bounds { lower: 0.088888888, upper: 0.088888889 })
  expect full.rest_at_most == 0

  short = each_explanation(graph, 3, 4, count: 2)
  expect 0.088888889 <= short.rest_at_most <= 0.088888891
    and short.shortened(2).rest_at_most == 0.09
}

test "there's no rest when a pair that's left out has been found to score 0" {
  // Nodes 2, 3 and 4 all have sources, but no two have the same one.
  graph = Graph.from_edges(8, [(2, 0), (2, 1), (3, 1), (4, 1), (5, 2), (6, 3), (7, 4)])
  why = each_explanation(graph, 0, 1)
  expect why.score.width() > 0 and listed_pairs(why) == [(2, 2)] and why.rest_at_most == 0
}

test "a pair with too many neighbor pairs has a rest just when one that's left out could score" {
  edges = [(2, 0), (2, 1), (3, 1), (4, 1), (5, 2)]
  effort = Effort { max_pairs: 2 }
  expect explain(Graph.from_edges(6, edges), 0.8, 0, 1, 1, effort).value.rest_at_most == 0
  expect explain(Graph.from_edges(6, edges), 0.8, 0, 1, 0, effort).value.rest_at_most > 0.26
  expect explain(Graph.from_edges(6, edges + [(5, 3)]), 0.8, 0, 1, 1, effort).value.rest_at_most
    > 0.21
}
