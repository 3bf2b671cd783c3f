// A question expands only the pairs that it needs, however many it's allowed.

import random
import ../simrank {
  Answer, Bounds, Decay, Effort, Graph, Score, Weight, WeightedRanking, Weights, closest,
  closest_by_weight, explain, score,
}
import ./asking { exact_matches }
import ./checks { holds }
import ./graphs { Case }

test "a search stops once distant evidence can't matter" {
  answer = score(Case.two_chains(10_000, 0.5).graph(), 0.5, 0, 1)
  expect answer.ending == :precise and answer.pairs_expanded <= 26  // It needs 13.
}

test "a generous max_pairs isn't used up on a score that needs none" {
  graph = Case.two_halves().graph()
  answer = score(graph, 0.6, 0, 300, Effort { max_pairs: each(0, 9_000_000_000) })
  expect answer.ending == :precise and answer.pairs_expanded <= 3600  // The graph's size.
}

test "two hubs aren't expanded if their shared sources settle the question" {
  edges = List.filled_by(300, at => (2 + at, 0)) + List.filled_by(300, at => (152 + at, 1))
  graph = Graph.from_edges(452, edges)
  expect score(graph, 0.6, 0, 1).pairs_expanded == 0
  expect explain(graph, 0.6, 0, 1, 3).pairs_expanded == 0
  expect closest(graph, 0.6, 0, 3).pairs_expanded == 0
}

test "a closest that's precise with no pairs expands none, whatever it's allowed" (seed: u32) {
  case = Case.small(seed)
  graph = case.graph()
  tolerance: Score = each(0.0001, 0.1)
  for node in 0..case.size {
    answer = closest(graph, case.decay, node, case.size, Effort { tolerance, max_pairs: 0 })
    if answer.ending == :precise {
      expect closest(graph, case.decay, node, case.size, Effort { tolerance }) == answer
    }
  }
}

test "nodes that can't be among the closest aren't expanded" {
  // In this binary tree, leaf 1023 has one sibling, two cousins and 1,020 more distant relatives.
  tree = Graph.from_edges(2047, List.filled_by(2046, at => (at / 2, at + 1)))
  answer = closest(tree, 0.5, 1023, 3)
  expect answer.value.matches.map(found => (found.node, found.score, found.is_ahead_of_rest)) == [
    (1024, Bounds.exactly(0.5), true),
    (1025, Bounds.exactly(0.25), false),
    (1026, Bounds.exactly(0.25), true),
  ]

  expect answer.value.others_at_most == 0.125 and answer.pairs_expanded == 4
}

test "a node of weight 0 has no pairs spent on ranking it, but passes on evidence" {
  graph = Case.cousins().graph()
  effort = Effort { max_pairs: 2, max_depth: 0 }
  answer = closest_by_weight(graph, 0.8, 3, 10, Weights.from_list([0, 0, 0, 0, 1]), effort)
  expect exact_matches(answer.value) == [(4, 0.64)] and answer.ending == :precise
}

test "if every node weighs 0, no pair is expanded" {
  effort = Effort { tolerance: each(0, 0.0001), max_depth: each(0, 100) }
  graph = Case.stray_citation().graph()
  expect closest_by_weight(graph, 0.8, 0, 10, Weights.uniform(8, 0), effort) == Answer {
    value: WeightedRanking { matches: [], others_at_most: 0 },
    ending: :precise,
    pairs_expanded: 0,
  }
}

test "heavy nodes that can't be matches are ruled out with no pairs" {
  graph = Case.two_halves().graph()
  weights = Weights.from_list(List.filled(300, Weight(0)) + List.filled(300, Weight(1000)))
  answer = closest_by_weight(graph, 0.6, 0, 10, weights)
  expect answer.value.matches.is_empty() and answer.ending == :precise
  expect answer.pairs_expanded == 0
}

test "a top ten in a ring takes few pairs at a high decay, with weights or without" {
  set_time_limit(60s)
  graph = Case.ring(10_000, 0.95).graph()
  effort = each(
    Effort {},
    Effort { max_pairs: 30_000_000, max_depth: 300 },
    Effort { max_pairs: 9_000_000_000, max_depth: 300 },
  )
  plain = closest(graph, 0.95, 5, 10, effort)
  expect plain.ending == :precise and plain.pairs_expanded <= 50_000
  expect plain.value.matches[..2].all(found => holds(found.score, 0.6345120047))

  doubled = closest_by_weight(graph, 0.95, 5, 10, Weights.uniform(10_000, 2), effort)
  expect doubled.ending == :precise and doubled.pairs_expanded <= 50_000
  expect doubled.value.matches[..2].all(found => holds(found.score, 0.6345120047))

  for nodes in [
    plain.value.matches.map(found => found.node),
    doubled.value.matches.map(found => found.node),
  ] {
    expect List.filled_by(5, at => nodes[2 * at..2 * at + 2].sorted())
      == [[3, 7], [1, 9], [11, 9999], [13, 9997], [15, 9995]]
  }
}

fn expect_cheap_score(case: Case, a: Int, b: Int, expected: F64) {
  graph = case.graph()
  answer = score(graph, case.decay, a, b)
  expect answer.ending == :precise and holds(answer.value, expected)
  expect answer.pairs_expanded <= 50_000

  why = explain(graph, case.decay, a, b, 10)
  expect why.ending == :precise and holds(why.value.score, expected)
  expect why.pairs_expanded <= 50_000
}

test "a score in a ring takes few pairs at a decay of 0.99, as does its explanation" {
  set_time_limit(120s)
  expect_cheap_score(Case.ring(1000, 0.99), 5, 7, 0.8181818182)
}

test "a score among a million nodes with no cycles takes few pairs, as does its explanation" {
  set_time_limit(120s)
  edges = List.filled_by(999_998, at => (at, at + 1)) + List.filled_by(999_998, at => (at, at + 2))
  expect_cheap_score(Case { size: 1_000_000, edges, decay: 0.95 }, 999_995, 999_994, 0.6345120047)
}

// Finds a limit that makes the answer precise, if a modest one does. A generous limit then has to
// take about as many pairs, apart from those that are spared.
fn expect_thrift<T: Owned>(spared: Int, ask: fn(Effort) -> Answer<T>) {
  for max_pairs in [0, 30, 300, 3000] {
    modest = ask(Effort { max_pairs, max_depth: 300 })
    if modest.ending != :precise { continue }
    generous = ask(Effort { max_pairs: 100_000, max_depth: 300 })
    expect generous.ending == :precise
    expect generous.pairs_expanded <= 4 * modest.pairs_expanded + spared
    return
  }
}

fn expect_thrifty_questions(case: Case, seed: u32) {
  var rng = random.new(seed)
  (graph, node, count) = (case.graph(), rng.below(case.size), 1 + rng.below(4))
  expect_thrift(30, effort => closest(graph, case.decay, node, count, effort))

  choices: List<Weight> = [0, 0.01, 1, 2, 50]
  weights = Weights.from_list(List.filled_by(case.size, _ => choices[rng.below(choices.size)]))
  expect_thrift(30, effort => closest_by_weight(graph, case.decay, node, count, weights, effort))

  // A score takes in as many pairs as the graph has nodes and edges before it reads the whole
  // graph.
  other = (node + 2) % case.size
  expect_thrift(
    case.size + case.edges.size,
    effort => score(graph, case.decay, node, other, effort),
  )
}

test "where evidence is slow to arrive, a generous limit costs about what a modest one does" (
  seed: u32,
) {
  var rng = random.new(seed)
  decays: List<Decay> = [0.8, 0.9, 0.93, 0.95]
  var case = Case.ring(300 + rng.below(100), decays[rng.below(decays.size)])
  if each(false, true) {
    case.edges += List.filled_by(case.size, node => (node, node))
  }

  expect_thrifty_questions(case, seed)
}

test "where pairs multiply, a generous limit costs about what a modest one does" (seed: u32) {
  // In a tree, siblings are the best matches, though many other nodes have upper bounds as high.
  var rng = random.new(seed)
  decays: List<Decay> = [0.6, 0.8, 0.95]
  edges = List.filled_by(99, at => (at + 1, rng.below(at / 4 + 1)))
  tree = Case { size: 100, edges, decay: decays[rng.below(decays.size)] }
  expect_thrifty_questions(each(tree.both_ways(), Case.random(seed, 100, 140, tree.decay)), seed)
}
