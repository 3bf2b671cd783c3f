// Shortening answers to fewer decimal places.

import ../simrank {
  Bounds, Contribution, Effort, Explanation, Graph, Match, Places, Ranking, Score, WeightedBounds,
  WeightedMatch, WeightedRanking, WeightedScore, Weights, all_pairs, closest, closest_by_weight,
  explain,
}
import ./asking { ranked, ranked_by_weight, verdicts, weighted_verdicts }
import ./checks { as_weighted, is_within }
import ./graphs { Case, random_weights }
import ./model { trimmed, trimmed_down, trimmed_ranking, trimmed_up, true_scores }

test "a number of places is from 0 to 9" {
  expect Places.of(each(-1, 10)) is none
  expect Places.of(each(0, 9)) is not none
}

test "bounds are rounded outward, and the original is left as it was" {
  score = Bounds { lower: 0.031111153, upper: 0.035545972 }
  expect "{score.shortened(3)}" == "0.031 to 0.036" and "{score.shortened(2)}" == "0.03 to 0.04"
  expect "{score}" == "0.031111153 to 0.035545972"

  weighted = WeightedBounds { lower: 1234.21, upper: 1234.79 }
  expect "{weighted.shortened(1)}" == "1234.2 to 1234.8"
  expect "{weighted.shortened(0)}" == "1234 to 1235"
}

test "an exact score stays exact if it fits, as 0 and 1 always do" {
  graph = Case.cousins().graph()
  for (a, b, places, text) in [
    (3, 4, Places(2), "0.64"),
    (3, 4, 5, "0.64"),
    (3, 4, 9, "0.64"),
    (3, 4, 1, "0.6 to 0.7"),
    (3, 3, 0, "1"),
    (3, 0, 0, "0"),
  ] {
    expect "{simrank.score(graph, 0.8, a, b).value.shortened(places)}" == text
    expect "{all_pairs(graph, 0.8).score(a, b).shortened(places)}" == text
  }
}

test "shortened bounds agree with trimming their digits" (draw: u64) {
  places: Places = each(0..=9)
  units = each(0, 1, 999_999_999_999_999, Int(draw % 1_000_000_000_000_000))

  lower = Score.units(units % 1_000_000_000)
  upper: Score = each(lower, 1)
  score = Bounds { lower, upper }
  expect score.shortened(places) == trimmed(score, places)

  heavy = WeightedScore.units(units)
  expect WeightedBounds { lower: heavy, upper: heavy }.shortened(places)
    == WeightedBounds { lower: trimmed_down(heavy, places), upper: trimmed_up(heavy, places) }
}

// Node 0 scores 0.8 against node 1, and a third of that against node 3.
fn siblings() -> Graph {
  Graph.from_edges(6, [(2, 0), (2, 1), (2, 3), (4, 3), (5, 3)])
}

test "an empty ranking stays empty, with a limit of 0" {
  expect ranked(Case.cousins().graph(), 0).shortened(0)
    == Ranking { matches: [], others_at_most: 0 }
}

test "a limit is rounded up, and a match that still clears it stays ahead" {
  (places, limit) = each((Places(9), Score(0.266666667)), (2, 0.27), (1, 0.3))
  expect ranked(siblings(), 0, count: 1).shortened(places) == Ranking {
    matches: [Match { node: 1, score: Bounds.exactly(0.8), is_ahead_of_rest: true }],
    others_at_most: limit,
  }
}

test "a weighted limit is rounded up too" {
  weights = Weights.uniform(6, 10)
  ranking = closest_by_weight(siblings(), 0.8, 0, 1, weights).value
  expect ranking == all_pairs(siblings(), 0.8).closest_by_weight(0, 1, weights)

  (score, weighted) = (Bounds.exactly(0.8), WeightedBounds { lower: 8, upper: 8 })
  expect ranking.shortened(1) == WeightedRanking {
    matches: [WeightedMatch { node: 1, score, weighted, is_ahead_of_rest: true }],
    others_at_most: 2.7,
  }

  expect ranking.others_at_most == 2.66666667
}

test "a weighted score is shortened from its own value, and not from the shortened score" {
  graph = Graph.from_edges(5, [(2, 0), (3, 0), (4, 0), (2, 1)])
  effort = Effort { max_pairs: 0, max_depth: 0 }
  ranking = closest_by_weight(graph, 0.7, 0, 10, Weights.uniform(5, 10), effort).value
  expect ranking.shortened(2).matches.map(found => "{found.node}: {found.score}, {found.weighted}")
    == ["1: 0.23 to 0.7, 2.33 to 7"]
  expect ranking.matches.map(found => "{found.node}: {found.score}, {found.weighted}")
    == ["1: 0.233333333 to 0.7, 2.33333333 to 7"]
}

test "a match is no longer ahead once its bounds touch a later match's, or the limit" {
  graph = Case.stray_citation().graph()
  expect verdicts(ranked(graph, 0).shortened(2)) == ["1: 0.2, true", "2: 0.15, true"]
  expect verdicts(ranked(graph, 0).shortened(1)) == ["1: 0.2, false", "2: 0.1 to 0.2, true"]
  expect verdicts(ranked(graph, 0, count: 1).shortened(1)) == ["1: 0.2, false"]
}

test "a match that leads narrowly by weight keeps its place, but is no longer ahead" {
  graph = Graph.from_edges(4, [(3, 0), (3, 1), (3, 2)])
  ranking = ranked_by_weight(graph, 0, Weights.from_list([1, 2, 2.01, 0]))
  expect weighted_verdicts(ranking) == ["2: 0.8, 1.608, true", "1: 0.8, 1.6, true"]
  expect weighted_verdicts(ranking.shortened(2))
    == ["2: 0.8, 1.6 to 1.61, false", "1: 0.8, 1.6, true"]
}

test "matches keep their places although their bounds look equal and begin at 0" {
  graph = Graph.from_edges(5, [(3, 0), (3, 1), (4, 1), (3, 2)])
  expect verdicts(ranked(graph, 0).shortened(0)) == ["2: 0 to 1, false", "1: 0 to 1, false"]
}

test "a caller's own ranking gains no declaration, and keeps none that its bounds deny" {
  tie = Match { node: 1, score: Bounds.exactly(0.4), is_ahead_of_rest: false }
  filtered = Ranking { matches: [tie], others_at_most: 0 }
  expect filtered.shortened(each(1, 9)) == filtered

  reversed = Ranking { matches: ranked(siblings(), 0).matches.reversed(), others_at_most: 0 }
  expect reversed.shortened(9).matches.map(found => found.is_ahead_of_rest) == [false, true]
}

test "a shortened ranking agrees with the model, with weights or without" (seed: u32) {
  case = Case.small(seed)
  (graph, weights) = (case.graph(), Weights.from_list(random_weights(seed, case.size)))
  (effort, count) = (Effort { max_pairs: each(0, 1000) }, each(0, 2, 20))
  for node in 0..case.size {
    plain = closest(graph, case.decay, node, count, effort).value
    weighted = closest_by_weight(graph, case.decay, node, count, weights, effort).value
    expect plain.shortened(9) == plain and weighted.shortened(9) == weighted
    for places in 0..=9 {
      expect as_weighted(plain.shortened(places)) == trimmed_ranking(as_weighted(plain), places)
      expect weighted.shortened(places) == trimmed_ranking(weighted, places)
    }
  }
}

test "an explanation that already fits is unchanged" {
  graph = Case.cousins().graph()
  why = each(explain(graph, 0.8, 3, 4, 10).value, all_pairs(graph, 0.8).explain(3, 4, 10))
  (score, share) = (Bounds.exactly(0.8), Bounds.exactly(0.64))
  expect why.shortened(2) == why
    and why == Explanation {
      score: share,
      contributions: [Contribution { source_of_a: 1, source_of_b: 2, score, share }],
      rest_at_most: 0,
    }
}

test "a shortened explanation lists the same pairs, and still bounds the true scores" (seed: u32) {
  case = Case.small(seed)
  (graph, scores) = (case.graph(), true_scores(case))
  (effort, count) = (Effort { max_pairs: each(0, 1000) }, each(1, 20))
  a = Int(seed) % case.size
  for b in 0..case.size {
    why = explain(graph, case.decay, a, b, count, effort).value
    expect why.shortened(9) == why
    for places in 0..=9 {
      short = why.shortened(places)
      expect short.score == trimmed(why.score, places) and is_within(scores[a][b], short.score)
      expect short.rest_at_most == trimmed_up(why.rest_at_most, places)
      expect short.contributions == why.contributions.map(part => Contribution {
        source_of_a: part.source_of_a,
        source_of_b: part.source_of_b,
        score: trimmed(part.score, places),
        share: trimmed(part.share, places),
      })
    }
  }
}
