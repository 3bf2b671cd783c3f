// A question about a large graph never does worse than counting shared sources.

import ../simrank { Answer, Bounds, Effort, Graph, Ranking, Score, closest, explain, score }
import ./asking { each_effort }
import ./checks { as_weighted, expect_true_ranking, meets_tolerance }
import ./graphs { Case }
import ./model { shared_figure, true_scores }

fn lower_bounds(answer: Answer<Ranking>) -> List<(Int, Score)> {
  answer.value.matches.map(found => (found.node, found.score.lower))
}

test "two hubs with the same sources are each other's match, although they score very little" {
  graph = Graph.from_edges(10_002, List.filled_by(20_000, at => (2 + at / 2, at % 2)))
  hub = each(0, 1)
  answer = closest(graph, 0.8, hub, 10)
  expect lower_bounds(answer) == [(1 - hub, 0.00008)]
  expect answer.value.matches[0].is_ahead_of_rest and answer.ending == :precise
  expect lower_bounds(closest(graph, 0.8, hub, 0)) == []
}

test "a hub's matches are listed by their shared figures, and then by number" {
  others = [(4, 1), (10_004, 1), (4, 2), (5, 2), (6, 2), (7, 2), (4, 3)]
  graph = Graph.from_edges(10_005, List.filled_by(10_000, at => (4 + at, 0)) + others)
  all = closest(graph, 0.8, 0, 10)
  expect lower_bounds(all) == [(2, 0.00008), (3, 0.00008), (1, 0.00004)]
  expect all.ending == :precise and not all.value.matches[0].is_ahead_of_rest

  two = closest(graph, 0.8, 0, 2)
  expect lower_bounds(two) == [(2, 0.00008), (3, 0.00008)] and two.value.others_at_most >= 0.00004
  expect lower_bounds(closest(graph, 0.8, 0, 1)) == [(2, 0.00008)]
}

// Node 0 shares both of its sources with node 2, one with node 1, and none with node 3.
const overlapping: List<(Int, Int)> = [(4, 0), (5, 0), (4, 1), (6, 1), (4, 2), (5, 2), (6, 3)]

test "a loose tolerance hides no node that shares a source" {
  graph = Graph.from_edges(7, overlapping)
  answer = closest(graph, 0.8, 0, 10, Effort { tolerance: each(0.5, 1) })
  expect lower_bounds(answer) == [(2, 0.4), (1, 0.2)] and answer.ending == :precise
}

test "a ranking in a million nodes lists the shared sources' matches, with no pairs at all" {
  graph = Graph.from_edges(1_000_000, overlapping)
  answer = closest(graph, 0.8, 0, 10, Effort { max_pairs: 0, max_depth: 0 })
  expect lower_bounds(answer) == [(2, 0.4), (1, 0.2)]
  expect answer.pairs_expanded == 0 and answer.ending == :out_of_pairs
}

test "a ranking in a million nodes that runs out of pairs keeps the matches that it found" {
  // Nodes 3 and 4 share no source, and two pairs give their score. Node 5 would take ten more.
  edges = Case.cousins().edges + List.filled_by(10, at => (6 + at, 5))
  graph = Graph.from_edges(1_000_000, edges)
  answer = closest(graph, 0.8, 3, 10, Effort { max_pairs: 9, max_depth: 0 })
  expect lower_bounds(answer) == [(4, 0.64)] and answer.ending == :out_of_pairs
}

test "a node can be a shared source of its own, and a repeated edge is shared once" {
  graph = Graph.from_edges(2, [(0, 0), (0, 1), (0, 1)])
  expect lower_bounds(closest(graph, 0.8, 0, 10, Effort { tolerance: 1 })) == [(1, 0.8)]
}

test "a shared figure makes a match unless it rounds down to zero" {
  graph = Graph.from_edges(4, [(2, 0), (2, 1), (3, 0), (3, 1)])
  answer = closest(graph, 0.000000001, 0, 10)
  expect lower_bounds(answer) == [] and answer.value.others_at_most > 0
  expect lower_bounds(closest(graph, 0.000000002, 0, 10)) == [(1, 0.000000001)]
}

test "a match needn't share a source" {
  answer = closest(Case.cousins().graph(), 0.8, 3, 10)
  expect answer.value.matches.map(found => (found.node, found.score)) == [(4, Bounds.exactly(0.64))]
  expect answer.ending == :precise
}

test "no ranking does worse than counting shared sources, whatever the effort" (seed: u32) {
  case = Case.small(seed)
  (graph, effort) = (case.graph(), each_effort())
  for node, row in true_scores(case) {
    figures = List.filled_by(case.size, other => shared_figure(case, node, other))
    for count in [1, 2, 20] {
      answer = closest(graph, case.decay, node, count, effort)
      expect_true_ranking(answer.value, row, node, count)
      if answer.ending == :precise {
        expect meets_tolerance(as_weighted(answer.value), count, effort.tolerance)
      }

      matches = answer.value.matches
      for found in matches { expect found.score.lower.units >= figures[found.node] }
      for other, figure in figures {
        if other == node or figure == 0 or matches.any(found => found.node == other) { continue }
        expect matches.size == count
        last = matches[count - 1]
        expect (-last.score.lower.units, last.node) < (-figure, other)
      }
    }
  }
}

test "no score is below its shared figure, even in an explanation" (seed: u32) {
  case = Case.small(seed)
  (graph, effort) = (case.graph(), each_effort())
  for node in 0..case.size {
    figure = shared_figure(case, node, 0)
    expect score(graph, case.decay, node, 0, effort).value.lower.units >= figure

    why = explain(graph, case.decay, node, 0, 81, effort).value
    expect why.score.lower.units >= figure
    for part in why.contributions {
      expect part.score.lower.units >= shared_figure(case, part.source_of_a, part.source_of_b)
    }
  }
}
