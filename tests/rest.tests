// The limit on what the neighbor pairs that an explanation leaves out gave together.

import ../simrank { Bounds, Effort, Explanation, Graph, explain }
import ./asking { each_explanation }
import ./checks { is_within }

fn listed_pairs(why: Explanation) -> List<(Int, Int)> {
  why.contributions.map(part => (part.source_of_a, part.source_of_b))
}

const triangle: List<(Int, Int)> = [(0, 0), (0, 1), (1, 2), (2, 0)]

test "there's no rest when the only neighbor pair is listed" {
  why = each_explanation(Graph.from_edges(3, triangle), 1, 2)
  expect is_within(40.0 / 89.0, why.score) and listed_pairs(why) == [(0, 1)]
  expect why.rest_at_most == 0 and why.shortened(2).rest_at_most == 0
}

test "there's no rest then, even if the question runs out of pairs" {
  answer =
    explain(Graph.from_edges(3, triangle), 0.8, 1, 2, 10, Effort { max_pairs: 3, max_depth: 0 })
  why = answer.value
  expect answer.ending == :out_of_pairs and listed_pairs(why) == [(0, 1)]
  expect is_within(40.0 / 89.0, why.contributions[0].share)
  expect why.rest_at_most == 0 and why.shortened(2).rest_at_most == 0
}

test "there's no rest when each pair that's left out has a node with no incoming edges" {
  graph = Graph.from_edges(6, [(2, 0), (2, 1), (2, 3), (4, 3), (5, 3), (2, 4), (5, 4)])
  why = each_explanation(graph, 0, 3)
  expect why.score == Bounds { lower: 0.266666666, upper: 0.266666667 }
    and listed_pairs(why) == [(2, 2)]
  expect why.shortened(each(9, 2, 0)).rest_at_most == 0
}

test "there's a rest just when the count leaves out a shared source" {
  graph = Graph.from_edges(5, [(0, 3), (0, 4), (1, 3), (1, 4), (2, 3), (2, 4)])
  full = each_explanation(graph, 3, 4)
  expect full.contributions.map(part => part.share)
    == List.filled(3, Bounds { lower: 0.088888888, upper: 0.088888889 })
  expect full.rest_at_most == 0

  short = each_explanation(graph, 3, 4, count: 2)
  expect 0.088888889 <= short.rest_at_most <= 0.088888891
    and short.shortened(2).rest_at_most == 0.09
}

test "there's no rest when a pair that's left out has been found to score 0" {
  // Nodes 2, 3 and 4 all have sources, but no two have the same one.
  graph = Graph.from_edges(8, [(2, 0), (2, 1), (3, 1), (4, 1), (5, 2), (6, 3), (7, 4)])
  why = each_explanation(graph, 0, 1)
  expect why.score.width() > 0 and listed_pairs(why) == [(2, 2)] and why.rest_at_most == 0
}

test "a pair with too many neighbor pairs has a rest just when one that's left out could score" {
  edges = [(2, 0), (2, 1), (3, 1), (4, 1), (5, 2)]
  effort = Effort { max_pairs: 2 }
  expect explain(Graph.from_edges(6, edges), 0.8, 0, 1, 1, effort).value.rest_at_most == 0
  expect explain(Graph.from_edges(6, edges), 0.8, 0, 1, 0, effort).value.rest_at_most > 0.26
  expect explain(Graph.from_edges(6, edges + [(5, 3)]), 0.8, 0, 1, 1, effort).value.rest_at_most
    > 0.21
}
