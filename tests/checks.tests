// Checks of the package's answers against what the model says.

import ../simrank {
  Bounds, Explanation, Fraction, Ranking, Weight, WeightedBounds, WeightedMatch, WeightedRanking,
}
import ./graphs { Case }
import ./model { pointing_to, slack }

pub fn is_within(score: F64, bounds: Bounds) -> Bool {
  F64(bounds.lower) - slack <= score <= F64(bounds.upper) + slack
}

// Whether the bounds hold a score that's only given to ten places.
pub fn holds(bounds: Bounds, score: F64) -> Bool {
  F64(bounds.lower) - 1e-10 <= score <= F64(bounds.upper) + 1e-10
}

// A plain ranking as weights of 1 would give it, so that one check can serve both kinds.
pub fn as_weighted(ranking: Ranking) -> WeightedRanking {
  WeightedRanking {
    matches: ranking.matches.map(found => WeightedMatch {
      node: found.node,
      score: found.score,
      weighted: WeightedBounds { lower: found.score.lower, upper: found.score.upper },
      is_ahead_of_rest: found.is_ahead_of_rest,
    }),
    others_at_most: ranking.others_at_most,
  }
}

// Checks all that a ranking says, however wide its bounds, against the subject's true scores.
pub fn expect_true_ranking(ranking: Ranking, scores: [F64], subject: Int, count: Size) {
  expect ranking.matches.size <= count
  var seen = Set.of([subject])
  for found in ranking.matches {
    expect not seen.has(found.node)
    seen.add(found.node)
    expect scores[found.node] > 0.0 and is_within(scores[found.node], found.score)
    for other, score in scores {
      if found.is_ahead_of_rest and not seen.has(other) {
        expect scores[found.node] > score + slack
      }
    }
  }

  for other, score in scores {
    expect seen.has(other) or score <= F64(ranking.others_at_most) + slack
  }
}

// Checks all that a ranking with weights says against the subject's true scores.
pub fn expect_true_weighted_ranking(
  ranking: WeightedRanking,
  scores: [F64],
  weights: [Weight],
  subject: Int,
  count: Size,
) {
  // The model's error grows with the weight too.
  least = List.filled_by(scores.size, node => (scores[node] - slack) * F64(weights[node]))
  most = List.filled_by(scores.size, node => (scores[node] + slack) * F64(weights[node]))

  expect ranking.matches.size <= count
  expect ranking.matches.map(found => (-found.weighted.lower.units, found.node)).is_sorted()
  var seen = Set.of([subject])
  for found in ranking.matches {
    expect not seen.has(found.node)
    seen.add(found.node)

    weight = weights[found.node]
    expect weight > 0 and found.weighted.lower > 0 and is_within(scores[found.node], found.score)
    expect weight.mul(found.score.lower, :floor) == found.weighted.lower
    expect weight.mul(found.score.upper, :ceiling) == found.weighted.upper
    expect F64(found.weighted.lower) <= most[found.node]
      and least[found.node] <= F64(found.weighted.upper)

    later = ranking.matches.filter(other => not seen.has(other.node))
    expect found.is_ahead_of_rest
      == (found.weighted.lower > ranking.others_at_most
        and later.all(other => found.weighted.is_ahead_of(other.weighted)))
  }

  for other, score in least {
    expect seen.has(other) or score <= F64(ranking.others_at_most)
  }
}

// Whether the matches are narrow, and nothing left out beats one by over the tolerance.
pub fn meets_tolerance(ranking: WeightedRanking, count: Size, tolerance: Fraction) -> Bool {
  (ranking.matches.size == count or ranking.others_at_most <= tolerance)
    and ranking.matches.all(
      found => found.weighted.width() <= tolerance
        and ranking.others_at_most <= found.weighted.lower + tolerance
    )
}

// Checks all that an explanation of (a, b) says against the true scores.
pub fn expect_true_explanation(why: Explanation, case: Case, scores: [List<F64>], a: Int, b: Int) {
  expect is_within(scores[a][b], why.score)
  if a == b {
    expect why.contributions.is_empty() and why.rest_at_most == 0
    return
  }

  (to_a, to_b) = (pointing_to(case, a), pointing_to(case, b))
  var rest = scores[a][b], seen = Set<(Int, Int)>()
  for part in why.contributions {
    (i, j) = (part.source_of_a, part.source_of_b)
    expect to_a.has(i) and to_b.has(j) and not seen.has((i, j))
    seen.add((i, j))

    share = F64(case.decay) * scores[i][j] / F64(to_a.size * to_b.size)
    expect share > 0.0 and is_within(scores[i][j], part.score) and is_within(share, part.share)
    expect part.share.upper <= why.score.upper
    rest -= share
  }

  expect rest <= F64(why.rest_at_most) + slack
  could_give = to_a.any(i => to_b.any(j => {
    not seen.has((i, j))
      and (i == j or not (pointing_to(case, i).is_empty() or pointing_to(case, j).is_empty()))
  }))

  expect could_give or why.rest_at_most == 0
  expect why.contributions.map(part => -part.share.lower.units).is_sorted()
}

// Checks that no neighbor pair that's left out truly gave more than a listed one, or anything at
// all if there was room for it, by more than the width of the score.
pub fn expect_best_listed(
  why: Explanation,
  case: Case,
  scores: [List<F64>],
  a: Int,
  b: Int,
  count: Size,
) {
  expect why.contributions.size <= count
  if a == b { return }

  (to_a, to_b) = (pointing_to(case, a), pointing_to(case, b))
  per_pair = F64(case.decay) / F64(to_a.size * to_b.size)
  margin = F64(why.score.width()) + slack
  listed = why.contributions.map(part => (part.source_of_a, part.source_of_b))
  for i in to_a {
    for j in to_b {
      if listed.has((i, j)) { continue }
      expect listed.size == count or scores[i][j] * per_pair <= margin
      for (k, l) in listed { expect (scores[i][j] - scores[k][l]) * per_pair <= margin }
    }
  }
}

// Checks that explanations of (a, b) and (b, a) differ only in which side is which.
pub fn expect_mirrored(why: Explanation, swapped: Explanation) {
  expect why.score == swapped.score and why.rest_at_most == swapped.rest_at_most
  expect why.contributions.map(part => (part.source_of_a, part.source_of_b, part.share))
    == swapped.contributions.map(part => (part.source_of_b, part.source_of_a, part.share))
}
