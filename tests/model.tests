// SimRank as its definition reads, in floats, and the graphs that the tests try it on. The model
// calls none of the package's code.

import random
import ../simrank {
  Bounds, Decay, Explanation, Fraction, Graph, Match, Ranking, Score, Weight, WeightedBounds,
  WeightedMatch, WeightedRanking,
}

// The model is closer than this to the true scores, and this is far below one unit of a Score.
pub const slack = 1e-12

pub data Case { size: Size, edges: List<(Int, Int)>, decay: Decay }

// Up to nine nodes, from no edges to many, with cycles, loops and repeats.
pub fn Case.small(seed: u32) -> Case {
  var rng = random.new(seed)
  size = 1 + rng.below(9)
  decays: List<Decay> = [0.000000001, 0.1, 0.333333333, 0.6, 0.6, 0.8, 0.8, 0.95]
  decay = decays[rng.below(decays.size)]
  Case.random(seed, size, rng.below(3 * size), decay)
}

pub fn Case.random(seed: u32, size: Size, edge_count: Size, decay: Decay) -> Case {
  var rng = random.new(seed)
  Case { size, edges: List.filled_by(edge_count, _ => (rng.below(size), rng.below(size))), decay }
}

// Figure 1 of Jeh and Widom's paper: a university, professors A and B, and students A and B.
pub fn Case.university() -> Case {
  Case { size: 5, edges: [(0, 1), (0, 2), (1, 3), (2, 4), (3, 0), (4, 2)], decay: 0.8 }
}

// Node 0 has four sources. Node 1's only source is one of them, as are three of node 2's four. So
// node 0 scores 0.2 against node 1, and 0.15 against node 2.
pub fn Case.stray_citation() -> Case {
  edges = [(3, 0), (4, 0), (5, 0), (6, 0), (3, 1), (3, 2), (4, 2), (5, 2), (7, 2)]
  Case { size: 8, edges, decay: 0.8 }
}

// Articles that are numbered oldest first, and each cites the two before it.
pub fn Case.citation_chain(size: Size, decay: Decay) -> Case {
  edges =
    List.filled_by(size - 1, at => (at + 1, at)) + List.filled_by(size - 2, at => (at + 2, at))
  Case { size, edges, decay }
}

// Each node points to both of its neighbors.
pub fn Case.ring(size: Size, decay: Decay) -> Case {
  Case { size, edges: List.filled_by(size, node => (node, (node + 1) % size)), decay }.both_ways()
}

pub fn Case.both_ways(self) -> Case {
  Case { ..self, edges: @edges + @edges.map(edge => (edge.1, edge.0)) }
}

// The same graph, in which each node is called `names[node]`.
pub fn Case.renamed(self, names: [Int]) -> Case {
  Case { ..self, edges: @edges.map(edge => (names[edge.0], names[edge.1])) }
}

// A new name for each node.
pub fn shuffled_names(seed: u32, size: Size) -> List<Int> {
  var rng = random.new(seed), names = List.filled_by(size, node => node)
  rng.shuffle(edit names)
  names
}

pub fn Case.graph(self) -> Graph { Graph.from_edges(@size, @edges) }

pub fn Case.pointing_to(self, node: Int) -> List<Int> {
  Set.of(@edges.filter(edge => edge.1 == node).map(edge => edge.0)).keys()
}

pub fn Case.scores(self) -> List<List<F64>> {
  incoming = List.filled_by(@size, node => @pointing_to(node))
  var scores = List.filled(@size, List.filled(@size, 0.0)), error = 1.0
  while error > slack * F64(@decay) / 10.0 {
    scores = List.filled_by(@size, a => List.filled_by(@size, b => {
      if a == b { return 1.0 }
      var score = 0.0
      for i in incoming[a] {
        for j in incoming[b] {
          score += F64(@decay) * scores[i][j] / F64(incoming[a].size * incoming[b].size)
        }
      }

      score
    }))

    error *= F64(@decay)
  }

  scores
}

// What the nodes that point to both give by themselves, in billionths.
pub fn Case.shared_figure(self, a: Int, b: Int) -> Int {
  (to_a, to_b) = (@pointing_to(a), @pointing_to(b))
  shared = to_a.count(source => to_b.has(source))
  if shared == 0 { 0 } else { @decay.units * shared / (to_a.size * to_b.size) }
}

pub fn is_within(score: F64, bounds: Bounds) -> Bool {
  F64(bounds.lower) - slack <= score <= F64(bounds.upper) + slack
}

// Whether the bounds hold a score that's only given to ten places.
pub fn holds(bounds: Bounds, score: F64) -> Bool {
  F64(bounds.lower) - 1e-10 <= score <= F64(bounds.upper) + 1e-10
}

// Checks all that a ranking says, however wide its bounds, against the subject's true scores.
pub fn expect_true_ranking(ranking: Ranking, scores: [F64], subject: Int, count: Size) {
  expect ranking.matches.size <= count
  var seen = Set.of([subject])
  for found in ranking.matches {
    expect not seen.has(found.node)
    seen.add(found.node)
    expect scores[found.node] > 0.0 and is_within(scores[found.node], found.score)
    for other, score in scores {
      if found.is_ahead_of_rest and not seen.has(other) {
        expect scores[found.node] > score + slack
      }
    }
  }

  for other, score in scores {
    expect seen.has(other) or score <= F64(ranking.others_at_most) + slack
  }
}

// Checks that the matches are narrow, and that nothing left out beats one by over the tolerance.
pub fn expect_precise_ranking(ranking: Ranking, count: Size, tolerance: Score) {
  for found in ranking.matches {
    expect found.score.width() <= tolerance
    expect ranking.others_at_most <= found.score.lower + tolerance
  }

  expect ranking.matches.size == count or ranking.others_at_most <= tolerance
}

// Weights of every size, with many ties and zeros.
pub fn random_weights(seed: u32, size: Size) -> List<Weight> {
  var rng = random.new(seed)
  choices: List<Weight> = [0, 0, 0.000000001, 0.001, 0.5, 1, 1, 2, 3.333333333, 1000, 1_000_000]
  kinds = 1 + rng.below(choices.size)
  List.filled_by(size, _ => choices[rng.below(kinds)])
}

// Checks all that a ranking with weights says against the subject's true scores.
pub fn expect_true_weighted_ranking(
  ranking: WeightedRanking,
  scores: [F64],
  weights: [Weight],
  subject: Int,
  count: Size,
) {
  // The model's error grows with the weight too.
  least = List.filled_by(scores.size, node => (scores[node] - slack) * F64(weights[node]))
  most = List.filled_by(scores.size, node => (scores[node] + slack) * F64(weights[node]))

  expect ranking.matches.size <= count
  expect ranking.matches.map(found => (-found.weighted.lower.units, found.node)).is_sorted()
  var seen = Set.of([subject])
  for found in ranking.matches {
    expect not seen.has(found.node)
    seen.add(found.node)

    weight = weights[found.node]
    expect weight > 0 and found.weighted.lower > 0 and is_within(scores[found.node], found.score)
    expect weight.mul(found.score.lower, :floor) == found.weighted.lower
    expect weight.mul(found.score.upper, :ceiling) == found.weighted.upper
    expect F64(found.weighted.lower) <= most[found.node]
      and least[found.node] <= F64(found.weighted.upper)

    later = ranking.matches.filter(other => not seen.has(other.node))
    expect found.is_ahead_of_rest
      == (found.weighted.lower > ranking.others_at_most
        and later.all(other => found.weighted.is_ahead_of(other.weighted)))
  }

  for other, score in least {
    expect seen.has(other) or score <= F64(ranking.others_at_most)
  }
}

// Whether the matches are narrow, and nothing left out beats one by over the tolerance.
pub fn is_precise_by_weight(ranking: WeightedRanking, count: Size, tolerance: Fraction) -> Bool {
  (ranking.matches.size == count or ranking.others_at_most <= tolerance)
    and ranking.matches.all(
      found => found.weighted.width() <= tolerance
        and ranking.others_at_most <= found.weighted.lower + tolerance
    )
}

// Checks all that an explanation of (a, b) says against the true scores.
pub fn expect_true_explanation(why: Explanation, case: Case, scores: [List<F64>], a: Int, b: Int) {
  expect is_within(scores[a][b], why.score)
  if a == b {
    expect why.contributions.is_empty() and why.rest_at_most == 0
    return
  }

  (to_a, to_b) = (case.pointing_to(a), case.pointing_to(b))
  var rest = scores[a][b], seen = Set<(Int, Int)>()
  for part in why.contributions {
    (i, j) = (part.source_of_a, part.source_of_b)
    expect to_a.has(i) and to_b.has(j) and not seen.has((i, j))
    seen.add((i, j))

    share = F64(case.decay) * scores[i][j] / F64(to_a.size * to_b.size)
    expect share > 0.0 and is_within(scores[i][j], part.score) and is_within(share, part.share)
    expect part.share.upper <= why.score.upper
    rest -= share
  }

  expect rest <= F64(why.rest_at_most) + slack
  could_give = to_a.any(i => to_b.any(j => {
    not seen.has((i, j))
      and (i == j or not (case.pointing_to(i).is_empty() or case.pointing_to(j).is_empty()))
  }))

  expect could_give or why.rest_at_most == 0
  expect why.contributions.map(part => -part.share.lower.units).is_sorted()
}

// Checks that no neighbor pair that's left out truly gave more than a listed one, or anything at
// all if there was room for it, by more than the width of the score.
pub fn expect_best_listed(
  why: Explanation,
  case: Case,
  scores: [List<F64>],
  a: Int,
  b: Int,
  count: Size,
) {
  expect why.contributions.size <= count
  if a == b { return }

  (to_a, to_b) = (case.pointing_to(a), case.pointing_to(b))
  weight = F64(case.decay) / F64(to_a.size * to_b.size)
  margin = F64(why.score.width()) + slack
  listed = why.contributions.map(part => (part.source_of_a, part.source_of_b))
  for i in to_a {
    for j in to_b {
      if listed.has((i, j)) { continue }
      expect listed.size == count or scores[i][j] * weight <= margin
      for (k, l) in listed { expect (scores[i][j] - scores[k][l]) * weight <= margin }
    }
  }
}

// Checks that explanations of (a, b) and (b, a) differ only in which side is which.
pub fn expect_mirrored(why: Explanation, swapped: Explanation) {
  expect why.score == swapped.score and why.rest_at_most == swapped.rest_at_most
  expect why.contributions.map(part => (part.source_of_a, part.source_of_b, part.share))
    == swapped.contributions.map(part => (part.source_of_b, part.source_of_a, part.share))
}

// A number with its later digits struck out.
pub fn trimmed_down(number: Fraction, places: Int) -> Fraction {
  digits = number.text()
  Fraction.read(digits[..digits.size - 9 + places] + "0".repeat(9 - places)) else never
}

// The same, with one added in the last place if that lost anything.
pub fn trimmed_up(number: Fraction, places: Int) -> Fraction {
  below = trimmed_down(number, places)
  if below == number { number } else { below + Fraction.units(Int(10).pow(9 - places)) }
}

pub fn trimmed(bounds: Bounds, places: Int) -> Bounds {
  Bounds { lower: trimmed_down(bounds.lower, places), upper: trimmed_up(bounds.upper, places) }
}

// Trims each number, and declares a match ahead just when the trimmed numbers show it.
pub fn trimmed_ranking(ranking: Ranking, places: Int) -> Ranking {
  others_at_most = trimmed_up(ranking.others_at_most, places)
  matches = List.filled_by(ranking.matches.size, at => {
    score = trimmed(ranking.matches[at].score, places)
    is_ahead_of_rest = score.lower > others_at_most
      and ranking.matches[at + 1..].all(
        later => score.lower > trimmed_up(later.score.upper, places)
      )
    Match { node: ranking.matches[at].node, score, is_ahead_of_rest }
  })

  Ranking { matches, others_at_most }
}

pub fn trimmed_weighted_ranking(ranking: WeightedRanking, places: Int) -> WeightedRanking {
  others_at_most = trimmed_up(ranking.others_at_most, places)
  matches = List.filled_by(ranking.matches.size, at => {
    found = ranking.matches[at]
    lower = trimmed_down(found.weighted.lower, places)
    WeightedMatch {
      node: found.node,
      score: trimmed(found.score, places),
      weighted: WeightedBounds { lower, upper: trimmed_up(found.weighted.upper, places) },
      is_ahead_of_rest: lower > others_at_most
        and ranking.matches[at + 1..].all(
          later => lower > trimmed_up(later.weighted.upper, places)
        ),
    }
  })

  WeightedRanking { matches, others_at_most }
}
