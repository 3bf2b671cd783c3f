// The slow model: SimRank as its definition reads, in floats, and shortening by striking out
// digits. It calls none of the package's code, so that one slip can't change both.

import ../simrank { Bounds, Fraction, WeightedBounds, WeightedMatch, WeightedRanking }
import ./graphs { Case }

// The model is closer than this to the true scores, and this is far below one unit of a Score.
pub const slack = 1e-12

pub fn pointing_to(case: Case, node: Int) -> List<Int> {
  Set.of(case.edges.filter(edge => edge.1 == node).map(edge => edge.0)).keys()
}

pub fn true_scores(case: Case) -> List<List<F64>> {
  incoming = List.filled_by(case.size, node => pointing_to(case, node))
  var scores = List.filled(case.size, List.filled(case.size, 0.0)), error = 1.0
  while error > slack * F64(case.decay) / 10.0 {
    scores = List.filled_by(case.size, a => List.filled_by(case.size, b => {
      if a == b { return 1.0 }
      var score = 0.0
      for i in incoming[a] {
        for j in incoming[b] {
          score += F64(case.decay) * scores[i][j] / F64(incoming[a].size * incoming[b].size)
        }
      }

      score
    }))

    error *= F64(case.decay)
  }

  scores
}

// What the nodes that point to both give by themselves, in billionths.
pub fn shared_figure(case: Case, a: Int, b: Int) -> Int {
  (to_a, to_b) = (pointing_to(case, a), pointing_to(case, b))
  shared = to_a.count(source => to_b.has(source))
  if shared == 0 { 0 } else { case.decay.units * shared / (to_a.size * to_b.size) }
}

// A number with its later digits struck out.
pub fn trimmed_down(number: Fraction, places: Int) -> Fraction {
  digits = number.text()
  Fraction.read(digits[..digits.size - 9 + places] + "0".repeat(9 - places)) else never
}

// The same, with one added in the last place if that lost anything.
pub fn trimmed_up(number: Fraction, places: Int) -> Fraction {
  below = trimmed_down(number, places)
  if below == number { number } else { below + Fraction.units(Int(10).pow(9 - places)) }
}

pub fn trimmed(bounds: Bounds, places: Int) -> Bounds {
  Bounds { lower: trimmed_down(bounds.lower, places), upper: trimmed_up(bounds.upper, places) }
}

// Trims each number, and declares a match ahead just when the trimmed numbers show it.
pub fn trimmed_ranking(ranking: WeightedRanking, places: Int) -> WeightedRanking {
  others_at_most = trimmed_up(ranking.others_at_most, places)
  matches = List.filled_by(ranking.matches.size, at => {
    found = ranking.matches[at]
    lower = trimmed_down(found.weighted.lower, places)
    WeightedMatch {
      node: found.node,
      score: trimmed(found.score, places),
      weighted: WeightedBounds { lower, upper: trimmed_up(found.weighted.upper, places) },
      is_ahead_of_rest: lower > others_at_most
        and ranking.matches[at + 1..].all(
          later => lower > trimmed_up(later.weighted.upper, places)
        ),
    }
  })

  WeightedRanking { matches, others_at_most }
}
