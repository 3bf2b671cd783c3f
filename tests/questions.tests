import random
import ../simrank {
  Answer, Bounds, Effort, Ending, Graph, Score, UnknownNode, all_pairs, closest, explain, score,
}
import ./checks {
  as_weighted, expect_best_listed, expect_mirrored, expect_true_explanation, expect_true_ranking,
  is_within, meets_tolerance,
}
import ./graphs { Case }
import ./model { true_scores }

test "a score is symmetric and around the model's, however little effort it gets" (seed: u32) {
  case = Case.small(seed)
  graph = case.graph()
  effort = Effort { max_pairs: each(0, 5, 40, 1_000_000) }
  for a, row in true_scores(case) {
    for b in 0..=a {
      answer = score(graph, case.decay, a, b, effort)
      expect is_within(row[b], answer.value)
      expect answer == score(graph, case.decay, b, a, effort)
      expect answer.ending == if answer.value.width() <= 0.0001 { :precise } else { :out_of_pairs }
      if effort.max_pairs == 1_000_000 { expect answer.ending == :precise }
    }
  }
}

test "scores of one and zero are exact, with no search" {
  graph = Graph.from_edges(3, [(0, 1), (1, 1)])
  (a, b) = (each(0, 1), each(0, 1, 2))
  expected = Bounds.exactly(if a == b { 1 } else { 0 })
  expect score(graph, 0.8, a, b) == Answer { value: expected, ending: :precise, pairs_expanded: 0 }
}

// Two chains of the given length, which start from one node and end at nodes 0 and 1.
fn chains(length: Size) -> Graph {
  Graph.from_edges(
    2 * length + 1,
    List.filled_by(2 * length, node => (min(node + 2, 2 * length), node)),
  )
}

test "a search stops once distant evidence can't matter" {
  answer = score(chains(10_000), 0.5, 0, 1)
  expect answer.ending == :precise and answer.pairs_expanded <= 26  // It needs 13.
}

test "a search goes as deep as the evidence does" {
  answer = score(chains(10_000), 0.9999, 0, 1)
  expect answer.ending == :precise and is_within(0.9999.pow(10_000.0), answer.value)
}

test "each kind of question follows single nodes just as far back as max_depth" {
  // With no pairs to expand, the upper bound is the decay to the power of the steps taken.
  graph = chains(200)
  effort = Effort { max_pairs: 0, max_depth: each(1, 2, 3, 99, 100, 101, 150) }
  uppers = [
    score(graph, 0.99, 0, 1, effort).value.upper,
    explain(graph, 0.99, 0, 1, 1, effort).value.score.upper,
    closest(graph, 0.99, 0, 1, effort).value.others_at_most,
  ]
  for upper in uppers {
    expect (F64(upper) - 0.99.powi(effort.max_depth)).abs() < 1e-6
  }
}

test "a tolerance that's finer than rounding allows is reported" {
  graph = Graph.from_edges(5, [(2, 0), (2, 1), (3, 1), (4, 1)])
  answer = score(graph, 0.8, 0, 1, Effort { tolerance: 0 })
  expect answer.value == Bounds { lower: 0.266666666, upper: 0.266666667 }
  expect answer.ending == :out_of_digits
}

test "a question about a node outside the graph is refused" {
  graph = Case.university().graph()
  expect score(graph, 0.8, 5, 5) fails UnknownNode { node: 5, node_count: 5 }
  expect closest(graph, 0.8, 5, 1) fails UnknownNode { node: 5, node_count: 5 }
  expect explain(graph, 0.8, 0, 5, 1) fails UnknownNode { node: 5, node_count: 5 }
  expect score(graph, 0.8, 0, -1) fails UnknownNode { node: -1, node_count: 5 }
}

test "the bounds are useful even where pairs multiply too fast to expand" {
  var case = Case.random(1, 5000, 25_000, 0.8)
  case.edges += [(2, 0), (2, 1)]
  pairs_alone = score(case.graph(), 0.8, 0, 1, Effort { max_pairs: 10_000, max_depth: 0 })
  expect pairs_alone.value.width() > 0.1
  answer = score(case.graph(), 0.8, 0, 1, Effort { max_pairs: 10_000 })
  expect answer.value.lower > 0.01 and answer.value.width() < 0.001
}

test "a generous max_pairs isn't used up on a score that needs none" {
  graph = Case.two_halves().graph()
  answer = score(graph, 0.6, 0, 300, Effort { max_pairs: each(0, 9_000_000_000) })
  expect answer.ending == :precise and answer.pairs_expanded <= 3600  // The graph's size.
}

test "two hubs aren't expanded if their shared sources settle the question" {
  edges = List.filled_by(300, at => (2 + at, 0)) + List.filled_by(300, at => (152 + at, 1))
  graph = Graph.from_edges(452, edges)
  expect score(graph, 0.6, 0, 1).pairs_expanded == 0
  expect explain(graph, 0.6, 0, 1, 3).pairs_expanded == 0
  expect closest(graph, 0.6, 0, 3).pairs_expanded == 0
}

test "a closest that's precise with no pairs expands none, whatever it's allowed" (seed: u32) {
  case = Case.small(seed)
  graph = case.graph()
  tolerance: Score = each(0.0001, 0.1)
  for node in 0..case.size {
    answer = closest(graph, case.decay, node, case.size, Effort { tolerance, max_pairs: 0 })
    if answer.ending == :precise {
      expect closest(graph, case.decay, node, case.size, Effort { tolerance }) == answer
    }
  }
}

test "the closest matches agree with the model, however little effort they get" (seed: u32) {
  case = Case.small(seed)
  effort = Effort { max_pairs: each(0, 20, 1_000_000), max_depth: each(1, 100) }
  for node, row in true_scores(case) {
    for count in [0, 1, 3, 20] {
      answer = closest(case.graph(), case.decay, node, count, effort)
      expect_true_ranking(answer.value, row, node, count)
      if effort.max_pairs == 1_000_000 { expect answer.ending == :precise }
      if answer.ending == :precise {
        expect meets_tolerance(as_weighted(answer.value), count, 0.0001)
      }
    }
  }
}

test "a tie for the last places goes to the lowest numbers" {
  // One survey cites nine articles, and nothing else does.
  graph = Graph.from_edges(10, List.filled_by(9, at => (0, at + 1)))
  expect closest(graph, 0.8, 1, 3).value.matches.map(found => found.node) == [2, 3, 4]
}

test "where scores are exact, closest gives the ranking that all_pairs does" (seed: u32) {
  // A forest is full of ties, and each score is a power of the decay.
  var rng = random.new(seed), nodes = List.filled_by(10, node => node)
  rng.shuffle(edit nodes)
  graph = Graph.from_edges(10, List.filled_by(8, at => (nodes[rng.below(at + 2)], nodes[at + 2])))
  pairs = all_pairs(graph, 0.5, tolerance: 0)
  for node in nodes {
    for count in 1..10 {
      expect closest(graph, 0.5, node, count).value == pairs.closest(node, count)
    }
  }
}

test "nodes that can't be among the closest aren't expanded" {
  // In this binary tree, leaf 1023 has one sibling, two cousins and 1,020 more distant relatives.
  tree = Graph.from_edges(2047, List.filled_by(2046, at => (at / 2, at + 1)))
  answer = closest(tree, 0.5, 1023, 3)
  expect answer.value.matches.map(found => (found.node, found.score, found.is_ahead_of_rest)) == [
    (1024, Bounds.exactly(0.5), true),
    (1025, Bounds.exactly(0.25), false),
    (1026, Bounds.exactly(0.25), true),
  ]

  expect answer.value.others_at_most == 0.125 and answer.pairs_expanded == 4
}

test "explanations agree with the model, however little effort they get" (seed: u32) {
  case = Case.small(seed)
  (graph, scores) = (case.graph(), true_scores(case))
  effort = Effort { max_pairs: each(0, 10, 1_000_000) }
  for a in 0..case.size {
    for b in 0..=a {
      why = explain(graph, case.decay, a, b, 3, effort).value
      expect_true_explanation(why, case, scores, a, b)
      expect_mirrored(why, explain(graph, case.decay, b, a, 3, effort).value)
      expect why.score == score(graph, case.decay, a, b, effort).value
      expect why.contributions.size <= 3
      expect a == b or why.score.lower == 0 or not why.contributions.is_empty()
    }
  }
}

test "an explanation lists the pairs that gave most, and ends as its score does" (seed: u32) {
  case = Case.small(seed)
  (graph, scores) = (case.graph(), true_scores(case))
  effort = Effort { tolerance: each(0.0001, 0.1), max_pairs: each(3, 30, 1_000_000) }
  for a in 0..case.size {
    for count in [0, 1, 2, 81] {
      answer = explain(graph, case.decay, a, 0, count, effort)
      expect_true_explanation(answer.value, case, scores, a, 0)
      expect_best_listed(answer.value, case, scores, a, 0, count)
      expect answer.ending == score(graph, case.decay, a, 0, effort).ending
    }
  }
}

test "an explanation lists as many pairs as were asked for, best first" {
  // Nodes 0 and 1 share the source 5. Their other sources are alike through 6, or only half so.
  graph =
    Graph.from_edges(8, [(2, 0), (5, 0), (3, 1), (4, 1), (5, 1), (6, 2), (6, 3), (7, 3), (6, 4)])
  count = each(0..=4)
  why = explain(graph, 0.6, 0, 1, count).value
  all = [(5, 5, Bounds.exactly(0.1)), (2, 4, Bounds.exactly(0.06)), (2, 3, Bounds.exactly(0.03))]
  expect why.contributions.map(part => (part.source_of_a, part.source_of_b, part.share))
    == all.first_items(count)

  rests: List<Score> = [0.19, 0.09, 0.03, 0, 0]
  expect why.rest_at_most == rests[count]
}

test "contributions that tie go by the sources of the lower node" {
  // The pairs (2, 5) and (3, 4) each score 0.8.
  graph = Graph.from_edges(8, [(2, 0), (3, 0), (4, 1), (5, 1), (6, 2), (6, 5), (7, 3), (7, 4)])
  expect explain(graph, 0.8, 0, 1, 2).value.contributions.map(part => part.source_of_a) == [2, 3]
  expect explain(graph, 0.8, 1, 0, 2).value.contributions.map(part => part.source_of_b) == [2, 3]
}

test "each kind of question says why it stopped" {
  // The score of 0 and 1 is 0.64 / 3, and it takes four neighbor pairs to find that.
  graph = Graph.from_edges(7, [(2, 0), (3, 1), (4, 2), (4, 3), (5, 3), (6, 3)])
  (effort, ending) = each(
    (Effort { tolerance: 0.000000002, max_pairs: 4 }, Ending.precise),
    (Effort { tolerance: 0.000000002, max_pairs: 3 }, Ending.out_of_pairs),
    (Effort { tolerance: 0.000000001, max_pairs: 4 }, Ending.out_of_digits),
  )
  expect score(graph, 0.8, 0, 1, effort).ending == ending
  expect explain(graph, 0.8, 0, 1, 2, effort).ending == ending
  expect closest(graph, 0.8, 0, 2, effort).ending == ending
}

test "two hubs with ten billion neighbor pairs are scored and explained" {
  edges =
    List.filled_by(100_000, at => (2 + at, 0)) + List.filled_by(100_000, at => (50_002 + at, 1))
  graph = Graph.from_edges(150_002, edges)
  answer = explain(graph, 0.8, 0, 1, 2)
  expect answer.value.score == Bounds.exactly(0.000004) and answer.pairs_expanded == 0
  expect answer.value.contributions.map(part => part.source_of_a) == [50_002, 50_003]
  expect closest(graph, 0.8, 0, 5, Effort { tolerance: 0 }).value.matches.map(found => found.node)
    == [1]
}

test "answers are right in graphs that a search can only partly expand" {
  case = Case.random(7, 40, each(45, 80, 200), each(0.6, 0.9))
  (graph, scores) = (case.graph(), true_scores(case))
  effort = Effort { tolerance: each(0, 0.01), max_pairs: 300 }
  for node, row in scores {
    ranking = closest(graph, case.decay, node, 4, effort).value
    expect_true_ranking(ranking, row, node, 4)
    for found in ranking.matches {
      why = explain(graph, case.decay, node, found.node, 3, effort).value
      expect_true_explanation(why, case, scores, node, found.node)
      expect_best_listed(why, case, scores, node, found.node, 3)
    }
  }
}

test "a ranking that runs out of pairs still lists nearly the best matches" {
  // With every edge both ways, walks often meet twice, so the ceilings are loose.
  graph = Case.random(3, 200, 500, 0.8).both_ways().graph()
  pairs = all_pairs(graph, 0.8)
  for node in 0..20 {
    answer = closest(graph, 0.8, node, 3, Effort { max_pairs: 5000 })
    best = pairs.closest(node, 3).matches
    expect best.is_empty() or answer.ending == :out_of_pairs
    expect answer.value.matches.size == best.size
    for at, found in answer.value.matches {
      expect F64(pairs.score(node, found.node).lower) >= 0.9 * F64(best[at].score.upper)
    }
  }
}

test "the largest counts and limits are accepted" {
  case = Case.university()
  most = 1 << 56
  effort = Effort { tolerance: 0, max_pairs: 9_000_000_000, max_depth: most }
  expect_true_ranking(
    closest(case.graph(), 0.8, 2, most, effort).value,
    true_scores(case)[2],
    2,
    most,
  )
  expect_true_explanation(
    explain(case.graph(), 0.8, 1, 2, most, effort).value,
    case,
    true_scores(case),
    1,
    2,
  )
}
