// Bounds on a score times a weight. They're rounded outward, as a score's own bounds are.

part proofs/weighted_bounds

import ./bounds { Bounds, Decay, Fraction, Score, is_rounding, range_text, scale }
import ./digraph { Graph }
import ./places { Places, is_rounded_down, is_rounded_up }
import ./proofs/arithmetic { scaled_le }
import ./truth { Truth, encloses }
import ./weighting { Weight, max_weight, weight_of }

pub type WeightedScore = Fraction where 0 <= it <= max_weight

// The true score times the weight is at least `lower` and at most `upper`.
pub data WeightedBounds { lower: WeightedScore, upper: WeightedScore } where lower <= upper

pub WeightedBounds is Shown {
  fn text(self) -> Text { range_text(@lower, @upper) }
}

pub fn WeightedBounds.width(self) -> WeightedScore {
  claim @lower + result == @upper

  @upper - @lower
}

// Whether this weighted score is certainly the higher one. Bounds that only touch could hide a tie.
pub fn WeightedBounds.is_ahead_of(self, other: WeightedBounds) -> Bool {
  claim result == (@upper > other.upper and max(@lower, other.lower) > min(@upper, other.upper))

  @lower > other.upper
}

// Rounds outward to that many decimal places, as `Bounds.shortened` does.
pub fn WeightedBounds.shortened(self, places: Places) -> WeightedBounds {
  claim never panics
  claim terminates
  claim result.shortens(self, places)

  WeightedBounds {
    lower: @lower.round(places, :floor) else never,
    upper: @upper.round(places, :ceiling) else never,
  }
}

pub spec fn WeightedBounds.shortens(self, full: WeightedBounds, places: Places) -> Bool {
  is_rounded_down(@lower, full.lower, places) and is_rounded_up(@upper, full.upper, places)
}

// A node's weighted score, given the subject's score against each node.
pub spec fn weighted_at(scores: [Bounds], weights: [Weight], node: Int) -> WeightedBounds {
  require 0 <= node < scores.size

  weigh(scores[node], weight_of(weights, node))
}

pub fn weigh(score: Bounds, weight: Weight) -> WeightedBounds {
  claim is_product(result, score, weight)

  // Taking the weight's whole part separately keeps each product within 64 bits.
  (whole, part) = (weight.units / scale, weight.units % scale)
  WeightedBounds {
    lower: score.lower * whole + Fraction.units(score.lower.units * part / scale),
    upper: score.upper * whole + Fraction.units((score.upper.units * part).ceil_div(scale)),
  }
}

// Like `weigh` with a weight of 1, but with no arithmetic.
pub fn weigh_by_one(score: Bounds) -> WeightedBounds {
  WeightedBounds { lower: score.lower, upper: score.upper }
}

// The width of a plain score that comes to the tolerance when it's multiplied by this weight.
pub fn plain_tolerance(tolerance: Score, weight: Weight) -> Score {
  if weight <= tolerance { 1 } else { Fraction.units(tolerance.units * scale / weight.units) }
}

// Whether these are the score's bounds times the weight, the lower rounded down and the upper up.
pub spec fn is_product(weighted: WeightedBounds, score: Bounds, weight: Weight) -> Bool {
  weighted.lower.units == score.lower.units * weight.units / scale
    and weighted.upper.units == (score.upper.units * weight.units).ceil_div(scale)
}

// Whether the true score of (a, b), times the weight, is within the bounds.
pub spec fn encloses_weighted(
  graph: Graph,
  decay: Decay,
  a: Int,
  b: Int,
  weight: Weight,
  bounds: WeightedBounds,
) -> Bool {
  opaque
  every truth: Truth {
    if truth.solves(graph, decay) { is_weighted_within(truth, a, b, weight, bounds) }
  }
}

spec fn is_weighted_within(
  truth: Truth,
  a: Int,
  b: Int,
  weight: Weight,
  bounds: WeightedBounds,
) -> Bool {
  bounds.lower.units * scale * truth.denominator
    <= truth.at(a, b) * weight.units
    <= bounds.upper.units * scale * truth.denominator
}

// Whether rounding alone could keep weighted bounds this far apart. That's below the weight times
// 0.000000002 / (1 - decay), plus 0.000000001 for rounding the product, which a weight of 1
// doesn't.
pub spec fn is_weighted_rounding(width: Score, decay: Decay, weight: Weight) -> Bool {
  weight > 0 and (width.units - Int(weight != 1)) * (scale - decay.units) < 2 * weight.units
}

// The most that weighing can make of this width: the product rounded up, and one unit more.
pub spec fn weighted_width(width: Score, weight: Weight) -> Fraction {
  Fraction.units((width.units * weight.units).ceil_div(scale) + 1)
}
