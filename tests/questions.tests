import random
import ../simrank {
  Answer, Bounds, Effort, Ending, Graph, UnknownNode, all_pairs, closest, explain, score,
}
import ./checks {
  as_weighted, expect_best_listed, expect_true_explanation, expect_true_ranking, is_within,
  meets_tolerance,
}
import ./graphs { Case }
import ./model { true_scores }

test "a score is symmetric and around the model's, however little effort it gets" (seed: u32) {
  case = Case.small(seed)
  graph = case.graph()
  effort = Effort { max_pairs: each(0, 5, 40, 1_000_000) }
  for a, row in true_scores(case) {
    for b in 0..=a {
      answer = score(graph, case.decay, a, b, effort)
      expect is_within(row[b], answer.value)
      expect answer == score(graph, case.decay, b, a, effort)
      expect answer.ending == if answer.value.width() <= 0.0001 { :precise } else { :out_of_pairs }
      if effort.max_pairs == 1_000_000 { expect answer.ending == :precise }
    }
  }
}

test "scores of one and zero are exact, with no search" {
  graph = Graph.from_edges(3, [(0, 1), (1, 1)])
  (a, b) = (each(0, 1), each(0, 1, 2))
  expected = Bounds.exactly(if a == b { 1 } else { 0 })
  expect score(graph, 0.8, a, b) == Answer { value: expected, ending: :precise, pairs_expanded: 0 }
}

test "a search goes as deep as the evidence does" {
  answer = score(Case.two_chains(10_000, 0.9999).graph(), 0.9999, 0, 1)
  expect answer.ending == :precise and is_within(0.9999.pow(10_000.0), answer.value)
}

test "each kind of question follows single nodes just as far back as max_depth" {
  // With no pairs to expand, the upper bound is the decay to the power of the steps taken.
  graph = Case.two_chains(200, 0.99).graph()
  effort = Effort { max_pairs: 0, max_depth: each(1, 2, 3, 99, 100, 101, 150) }
  uppers = [
    score(graph, 0.99, 0, 1, effort).value.upper,
    explain(graph, 0.99, 0, 1, 1, effort).value.score.upper,
    closest(graph, 0.99, 0, 1, effort).value.others_at_most,
  ]
  for upper in uppers {
    expect (F64(upper) - 0.99.powi(effort.max_depth)).abs() < 1e-6
  }
}

test "a tolerance that's finer than rounding allows is reported" {
  graph = Graph.from_edges(5, [(2, 0), (2, 1), (3, 1), (4, 1)])
  answer = score(graph, 0.8, 0, 1, Effort { tolerance: 0 })
  expect answer.value == Bounds { lower: 0.266666666, upper: 0.266666667 }
  expect answer.ending == :out_of_digits
}

test "a question about a node outside the graph is refused" {
  graph = Case.university().graph()
  expect score(graph, 0.8, 5, 5) fails UnknownNode { node: 5, node_count: 5 }
  expect closest(graph, 0.8, 5, 1) fails UnknownNode { node: 5, node_count: 5 }
  expect explain(graph, 0.8, 0, 5, 1) fails UnknownNode { node: 5, node_count: 5 }
  expect score(graph, 0.8, 0, -1) fails UnknownNode { node: -1, node_count: 5 }
}

test "the bounds are useful even where pairs multiply too fast to expand" {
  var case = Case.random(1, 5000, 25_000, 0.8)
  case.edges += [(2, 0), (2, 1)]
  pairs_alone = score(case.graph(), 0.8, 0, 1, Effort { max_pairs: 10_000, max_depth: 0 })
  expect pairs_alone.value.width() > 0.1
  answer = score(case.graph(), 0.8, 0, 1, Effort { max_pairs: 10_000 })
  expect answer.value.lower > 0.01 and answer.value.width() < 0.001
}

test "the closest matches agree with the model, however little effort they get" (seed: u32) {
  case = Case.small(seed)
  effort = Effort { max_pairs: each(0, 20, 1_000_000), max_depth: each(1, 100) }
  for node, row in true_scores(case) {
    for count in [0, 1, 3, 20] {
      answer = closest(case.graph(), case.decay, node, count, effort)
      expect_true_ranking(answer.value, row, node, count)
      if effort.max_pairs == 1_000_000 { expect answer.ending == :precise }
      if answer.ending == :precise {
        expect meets_tolerance(as_weighted(answer.value), count, 0.0001)
      }
    }
  }
}

test "a tie for the last places goes to the lowest numbers" {
  // One survey cites nine articles, and nothing else does.
  graph = Graph.from_edges(10, List.filled_by(9, at => (0, at + 1)))
  expect closest(graph, 0.8, 1, 3).value.matches.map(found => found.node) == [2, 3, 4]
}

test "where scores are exact, closest gives the ranking that all_pairs does" (seed: u32) {
  // A forest is full of ties, and each score is a power of the decay.
  var rng = random.new(seed), nodes = List.filled_by(10, node => node)
  rng.shuffle(edit nodes)
  graph = Graph.from_edges(10, List.filled_by(8, at => (nodes[rng.below(at + 2)], nodes[at + 2])))
  pairs = all_pairs(graph, 0.5, tolerance: 0)
  for node in nodes {
    for count in 1..10 {
      expect closest(graph, 0.5, node, count).value == pairs.closest(node, count)
    }
  }
}

test "each kind of question says why it stopped" {
  // The score of 0 and 1 is 0.64 / 3, and it takes four neighbor pairs to find that.
  graph = Graph.from_edges(7, [(2, 0), (3, 1), (4, 2), (4, 3), (5, 3), (6, 3)])
  (effort, ending) = each(
    (Effort { tolerance: 0.000000002, max_pairs: 4 }, Ending.precise),
    (Effort { tolerance: 0.000000002, max_pairs: 3 }, Ending.out_of_pairs),
    (Effort { tolerance: 0.000000001, max_pairs: 4 }, Ending.out_of_digits),
  )
  expect score(graph, 0.8, 0, 1, effort).ending == ending
  expect explain(graph, 0.8, 0, 1, 2, effort).ending == ending
  expect closest(graph, 0.8, 0, 2, effort).ending == ending
}

test "answers are right in graphs that a search can only partly expand" {
  case = Case.random(7, 40, each(45, 80, 200), each(0.6, 0.9))
  (graph, scores) = (case.graph(), true_scores(case))
  effort = Effort { tolerance: each(0, 0.01), max_pairs: 300 }
  for node, row in scores {
    ranking = closest(graph, case.decay, node, 4, effort).value
    expect_true_ranking(ranking, row, node, 4)
    for found in ranking.matches {
      why = explain(graph, case.decay, node, found.node, 3, effort).value
      expect_true_explanation(why, case, scores, node, found.node)
      expect_best_listed(why, case, scores, node, found.node, 3)
    }
  }
}

test "a ranking that runs out of pairs still lists nearly the best matches" {
  // With every edge both ways, walks often meet twice, so the ceilings are loose.
  graph = Case.random(3, 200, 500, 0.8).both_ways().graph()
  pairs = all_pairs(graph, 0.8)
  for node in 0..20 {
    answer = closest(graph, 0.8, node, 3, Effort { max_pairs: 5000 })
    best = pairs.closest(node, 3).matches
    expect best.is_empty() or answer.ending == :out_of_pairs
    expect answer.value.matches.size == best.size
    for at, found in answer.value.matches {
      expect F64(pairs.score(node, found.node).lower) >= 0.9 * F64(best[at].score.upper)
    }
  }
}

test "the largest counts and limits are accepted" {
  case = Case.university()
  most = 1 << 56
  effort = Effort { tolerance: 0, max_pairs: 9_000_000_000, max_depth: most }
  expect_true_ranking(
    closest(case.graph(), 0.8, 2, most, effort).value,
    true_scores(case)[2],
    2,
    most,
  )
  expect_true_explanation(
    explain(case.graph(), 0.8, 1, 2, most, effort).value,
    case,
    true_scores(case),
    1,
    2,
  )
}
