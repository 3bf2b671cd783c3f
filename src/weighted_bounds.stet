// Bounds on a score times a weight. They're rounded outward, as a score's own bounds are.

import ./bounds { Bounds, Fraction, Score, range_text, scale }
import ./weighting { Weight, max_weight, weight_of }

pub type WeightedScore = Fraction where 0 <= it <= max_weight

// The true score times the weight is at least `lower` and at most `upper`.
pub data WeightedBounds { lower: WeightedScore, upper: WeightedScore } where lower <= upper

pub WeightedBounds is Shown {
  fn text(self) -> Text { range_text(@lower, @upper) }
}

pub fn WeightedBounds.width(self) -> WeightedScore {
  claim @lower + result == @upper

  @upper - @lower
}

// Whether this weighted score is certainly the higher one. Bounds that only touch could hide a tie.
pub fn WeightedBounds.is_ahead_of(self, other: WeightedBounds) -> Bool {
  claim result == (@lower > other.upper)

  @lower > other.upper
}

// A node's weighted score, given the subject's score against each node.
pub inline fn weighted_at(scores: [Bounds], weights: [Weight], node: Int) -> WeightedBounds {
  proved require 0 <= node < scores.size

  score = scores[node]
  if weights.is_empty() {
    return WeightedBounds { lower: score.lower, upper: score.upper }
  }

  weigh(score, weight_of(weights, node))
}

pub fn weigh(score: Bounds, weight: Weight) -> WeightedBounds {
  claim is_product(result, score, weight)

  // Taking the weight's whole part separately keeps each product within 64 bits.
  (whole, part) = (weight.units / scale, weight.units % scale)
  WeightedBounds {
    lower: score.lower * whole + Fraction.units(score.lower.units * part / scale),
    upper: score.upper * whole + Fraction.units((score.upper.units * part).ceil_div(scale)),
  }
}

// The width of a plain score that comes to the tolerance when it's multiplied by this weight.
pub fn plain_tolerance(tolerance: Score, weight: Weight) -> Score {
  if weight <= tolerance { 1 } else { Fraction.units(tolerance.units * scale / weight.units) }
}

// Whether these are the score's bounds times the weight, the lower rounded down and the upper up.
pub spec fn is_product(weighted: WeightedBounds, score: Bounds, weight: Weight) -> Bool {
  weighted.lower.units == score.lower.units * weight.units / scale
    and weighted.upper.units == (score.upper.units * weight.units).ceil_div(scale)
}
