// A question expands only the pairs that it needs, however many it's allowed.

import random
import ../simrank {
  Answer, Decay, Effort, Weight, Weights, closest, closest_by_weight, explain, score,
}
import ./checks { holds }
import ./graphs { Case }

test "a top ten in a ring takes few pairs at a high decay, with weights or without" {
  set_time_limit(60s)
  graph = Case.ring(10_000, 0.95).graph()
  effort = each(
    Effort {},
    Effort { max_pairs: 30_000_000, max_depth: 300 },
    Effort { max_pairs: 9_000_000_000, max_depth: 300 },
  )
  plain = closest(graph, 0.95, 5, 10, effort)
  expect plain.ending == :precise and plain.pairs_expanded <= 50_000
  expect plain.value.matches[..2].all(found => holds(found.score, 0.6345120047))

  doubled = closest_by_weight(graph, 0.95, 5, 10, Weights.uniform(10_000, 2), effort)
  expect doubled.ending == :precise and doubled.pairs_expanded <= 50_000
  expect doubled.value.matches[..2].all(found => holds(found.score, 0.6345120047))

  for nodes in [
    plain.value.matches.map(found => found.node),
    doubled.value.matches.map(found => found.node),
  ] {
    expect List.filled_by(5, at => nodes[2 * at..2 * at + 2].sorted())
      == [[3, 7], [1, 9], [11, 9999], [13, 9997], [15, 9995]]
  }
}

fn expect_cheap_score(case: Case, a: Int, b: Int, expected: F64) {
  graph = case.graph()
  answer = score(graph, case.decay, a, b)
  expect answer.ending == :precise and holds(answer.value, expected)
  expect answer.pairs_expanded <= 50_000

  why = explain(graph, case.decay, a, b, 10)
  expect why.ending == :precise and holds(why.value.score, expected)
  expect why.pairs_expanded <= 50_000
}

test "a score in a ring takes few pairs at a decay of 0.99, as does its explanation" {
  set_time_limit(120s)
  expect_cheap_score(Case.ring(1000, 0.99), 5, 7, 0.8181818182)
}

test "a score among a million nodes with no cycles takes few pairs, as does its explanation" {
  set_time_limit(120s)
  edges = List.filled_by(999_998, at => (at, at + 1)) + List.filled_by(999_998, at => (at, at + 2))
  expect_cheap_score(Case { size: 1_000_000, edges, decay: 0.95 }, 999_995, 999_994, 0.6345120047)
}

// Finds a limit that makes the answer precise, if a modest one does. A generous limit then has to
// take about as many pairs, apart from those that are spared.
fn expect_thrift<T: Owned>(spared: Int, ask: fn(Effort) -> Answer<T>) {
  for max_pairs in [0, 30, 300, 3000] {
    modest = ask(Effort { max_pairs, max_depth: 300 })
    if modest.ending != :precise { continue }
    generous = ask(Effort { max_pairs: 100_000, max_depth: 300 })
    expect generous.ending == :precise
    expect generous.pairs_expanded <= 4 * modest.pairs_expanded + spared
    return
  }
}

fn expect_thrifty_questions(case: Case, seed: u32) {
  var rng = random.new(seed)
  (graph, node, count) = (case.graph(), rng.below(case.size), 1 + rng.below(4))
  expect_thrift(30, effort => closest(graph, case.decay, node, count, effort))

  choices: List<Weight> = [0, 0.01, 1, 2, 50]
  weights = Weights.from_list(List.filled_by(case.size, _ => choices[rng.below(choices.size)]))
  expect_thrift(30, effort => closest_by_weight(graph, case.decay, node, count, weights, effort))

  // A score takes in as many pairs as the graph has nodes and edges before it reads the whole
  // graph.
  other = (node + 2) % case.size
  expect_thrift(
    case.size + case.edges.size,
    effort => score(graph, case.decay, node, other, effort),
  )
}

test "where evidence is slow to arrive, a generous limit costs about what a modest one does" (
  seed: u32,
) {
  var rng = random.new(seed)
  decays: List<Decay> = [0.8, 0.9, 0.93, 0.95]
  var case = Case.ring(300 + rng.below(100), decays[rng.below(decays.size)])
  if each(false, true) {
    case.edges += List.filled_by(case.size, node => (node, node))
  }

  expect_thrifty_questions(case, seed)
}

test "where pairs multiply, a generous limit costs about what a modest one does" (seed: u32) {
  // In a tree, siblings are the best matches, though many other nodes have upper bounds as high.
  var rng = random.new(seed)
  decays: List<Decay> = [0.6, 0.8, 0.95]
  edges = List.filled_by(99, at => (at + 1, rng.below(at / 4 + 1)))
  tree = Case { size: 100, edges, decay: decays[rng.below(decays.size)] }
  expect_thrifty_questions(each(tree.both_ways(), Case.random(seed, 100, 140, tree.decay)), seed)
}
