// What a question gives when its effort runs short, and how it says that it ended.

import ../simrank { Bounds, Effort, Ending, Graph, all_pairs, closest, explain, score }
import ./asking { verdicts }
import ./checks { expect_best_listed, expect_true_explanation, expect_true_ranking }
import ./graphs { Case }
import ./model { true_scores }

test "each kind of question follows single nodes just as far back as max_depth" {
  // With no pairs to expand, the upper bound is the decay to the power of the steps taken.
  graph = Case.two_chains(200, 0.99).graph()
  effort = Effort { max_pairs: 0, max_depth: each(1, 2, 3, 99, 100, 101, 150) }
  uppers = [
    score(graph, 0.99, 0, 1, effort).value.upper,
    explain(graph, 0.99, 0, 1, 1, effort).value.score.upper,
    closest(graph, 0.99, 0, 1, effort).value.others_at_most,
  ]
  for upper in uppers {
    expect (F64(upper) - 0.99.powi(effort.max_depth)).abs() < 1e-6
  }
}

test "a tolerance that's finer than rounding allows is reported" {
  graph = Graph.from_edges(5, [(2, 0), (2, 1), (3, 1), (4, 1)])
  answer = score(graph, 0.8, 0, 1, Effort { tolerance: 0 })
  expect answer.value == Bounds { lower: 0.266666666, upper: 0.266666667 }
  expect answer.ending == :out_of_digits
}

test "the bounds are useful even where pairs multiply too fast to expand" {
  var case = Case.random(1, 5000, 25_000, 0.8)
  case.edges += [(2, 0), (2, 1)]
  pairs_alone = score(case.graph(), 0.8, 0, 1, Effort { max_pairs: 10_000, max_depth: 0 })
  expect pairs_alone.value.width() > 0.1
  answer = score(case.graph(), 0.8, 0, 1, Effort { max_pairs: 10_000 })
  expect answer.value.lower > 0.01 and answer.value.width() < 0.001
}

test "each kind of question says why it stopped" {
  // The score of 0 and 1 is 0.64 / 3, and it takes four neighbor pairs to find that.
  graph = Graph.from_edges(7, [(2, 0), (3, 1), (4, 2), (4, 3), (5, 3), (6, 3)])
  (effort, ending) = each(
    (Effort { tolerance: 0.000000002, max_pairs: 4 }, Ending.precise),
    (Effort { tolerance: 0.000000002, max_pairs: 3 }, Ending.out_of_pairs),
    (Effort { tolerance: 0.000000001, max_pairs: 4 }, Ending.out_of_digits),
  )
  expect score(graph, 0.8, 0, 1, effort).ending == ending
  expect explain(graph, 0.8, 0, 1, 2, effort).ending == ending
  expect closest(graph, 0.8, 0, 2, effort).ending == ending
}

test "answers are right in graphs that a search can only partly expand" {
  case = Case.random(7, 40, each(45, 80, 200), each(0.6, 0.9))
  (graph, scores) = (case.graph(), true_scores(case))
  effort = Effort { tolerance: each(0, 0.01), max_pairs: 300 }
  for node, row in scores {
    ranking = closest(graph, case.decay, node, 4, effort).value
    expect_true_ranking(ranking, row, node, 4)
    for found in ranking.matches {
      why = explain(graph, case.decay, node, found.node, 3, effort).value
      expect_true_explanation(why, case, scores, node, found.node)
      expect_best_listed(why, case, scores, node, found.node, 3)
    }
  }
}

test "a ranking that runs out of pairs still lists nearly the best matches" {
  // With every edge both ways, walks often meet twice, so the ceilings are loose.
  graph = Case.random(3, 200, 500, 0.8).both_ways().graph()
  pairs = all_pairs(graph, 0.8)
  for node in 0..20 {
    answer = closest(graph, 0.8, node, 3, Effort { max_pairs: 5000 })
    best = pairs.closest(node, 3).matches
    expect best.is_empty() or answer.ending == :out_of_pairs
    expect answer.value.matches.size == best.size
    for at, found in answer.value.matches {
      expect F64(pairs.score(node, found.node).lower) >= 0.9 * F64(best[at].score.upper)
    }
  }
}

test "two well-cited articles lose their match if their own pair takes the whole of max_pairs" {
  // Node 0 is a survey of 60 articles. Half of them cite node 1, and the others cite node 2.
  edges = List.filled_by(60, at => (0, 3 + at)) + List.filled_by(60, at => (3 + at, 1 + at % 2))
  graph = Graph.from_edges(63, edges)
  lost = closest(graph, 0.8, 1, 10, Effort { max_pairs: 900 })
  expect lost.value.matches.is_empty() and lost.ending == :out_of_pairs
  expect verdicts(closest(graph, 0.8, 1, 10, Effort { max_pairs: 1800 }).value) == ["2: 0.64, true"]
}

test "the largest counts and limits are accepted" {
  case = Case.university()
  most = 1 << 56
  effort = Effort { tolerance: 0, max_pairs: 9_000_000_000, max_depth: most }
  expect_true_ranking(
    closest(case.graph(), 0.8, 2, most, effort).value,
    true_scores(case)[2],
    2,
    most,
  )
  expect_true_explanation(
    explain(case.graph(), 0.8, 1, 2, most, effort).value,
    case,
    true_scores(case),
    1,
    2,
  )
}
