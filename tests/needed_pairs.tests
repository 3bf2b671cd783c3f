// A question expands only the pairs that it needs, however many it's allowed.

import ../simrank { Effort, Graph, Weights, closest, closest_by_weight, explain, score }
import ./model { Case, holds }

test "a top ten in a ring takes few pairs at a high decay, with weights or without" {
  set_time_limit(60s)
  graph = Case.ring(10_000, 0.95).graph()
  effort = each(
    Effort {},
    Effort { max_pairs: 30_000_000, max_depth: 300 },
    Effort { max_pairs: 9_000_000_000, max_depth: 300 },
  )
  plain = closest(graph, 0.95, 5, 10, effort)
  expect plain.ending == :precise and plain.pairs_expanded <= 50_000
  expect plain.value.matches[..2].all(found => holds(found.score, 0.6345120047))

  doubled = closest_by_weight(graph, 0.95, 5, 10, Weights.uniform(10_000, 2), effort)
  expect doubled.ending == :precise and doubled.pairs_expanded <= 50_000
  expect doubled.value.matches[..2].all(found => holds(found.score, 0.6345120047))

  for nodes in [
    plain.value.matches.map(found => found.node),
    doubled.value.matches.map(found => found.node),
  ] {
    expect List.filled_by(5, at => nodes[2 * at..2 * at + 2].sorted())
      == [[3, 7], [1, 9], [11, 9999], [13, 9997], [15, 9995]]
  }
}

fn expect_cheap_score(case: Case, a: Int, b: Int, expected: F64) {
  graph = case.graph()
  answer = score(graph, case.decay, a, b)
  expect answer.ending == :precise and holds(answer.value, expected)
  expect answer.pairs_expanded <= 50_000

  why = explain(graph, case.decay, a, b, 10)
  expect why.ending == :precise and holds(why.value.score, expected)
  expect why.pairs_expanded <= 50_000
}

test "a score in a ring takes few pairs at a decay of 0.99, as does its explanation" {
  set_time_limit(120s)
  expect_cheap_score(Case.ring(1000, 0.99), 5, 7, 0.8181818182)
}

test "a score among a million nodes with no cycles takes few pairs, as does its explanation" {
  set_time_limit(120s)
  edges = List.filled_by(999_998, at => (at, at + 1)) + List.filled_by(999_998, at => (at, at + 2))
  expect_cheap_score(Case { size: 1_000_000, edges, decay: 0.95 }, 999_995, 999_994, 0.6345120047)
}
