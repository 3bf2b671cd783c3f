// Why weighing keeps the true score within its bounds, and how far it can widen them.

part of weighted_bounds

pub proof fn product_encloses(
  graph: Graph,
  decay: Decay,
  a: Int,
  b: Int,
  score: Bounds,
  weight: Weight,
  wider: WeightedBounds,
) {
  require encloses(graph, decay, a, b, score)
  require wider.lower <= weigh(score, weight).lower, weigh(score, weight).upper <= wider.upper
  claim encloses_weighted(graph, decay, a, b, weight, wider)

  prove every truth: Truth {
    if truth.solves(graph, decay) { is_weighted_within(truth, a, b, weight, wider) }
  } by {
    // Both ends are multiplied by the weight, and then rounded outward.
    prove truth.is_within(a, b, score) and truth.denominator > 0
    scaled_le(score.lower.units * truth.denominator, truth.at(a, b), weight.units)
    scaled_le(truth.at(a, b), score.upper.units * truth.denominator, weight.units)
    scaled_le(wider.lower.units * scale, score.lower.units * weight.units, truth.denominator)
    scaled_le(score.upper.units * weight.units, wider.upper.units * scale, truth.denominator)
  }
}

pub proof fn weighing_magnifies_rounding(
  score: Bounds,
  weight: Weight,
  decay: Decay,
  tolerance: Score,
) {
  require weigh(score, weight).width() > tolerance
  claim if is_rounding(score.width(), decay) { is_weighted_rounding(tolerance, decay, weight) }

  prove (tolerance.units - 1) * scale < score.width().units * weight.units

  scaled_le(
    (tolerance.units - 1) * scale + 1,
    score.width().units * weight.units,
    scale - decay.units,
  )
  scaled_le(score.width().units * (scale - decay.units), 2 * scale, weight.units)
}

pub proof fn weighing_magnifies_width(
  score: Bounds,
  weight: Weight,
  width: Score,
  heaviest: Weight,
) {
  require score.width() <= width, weight <= heaviest
  claim weigh(score, weight).width() <= weighted_width(width, heaviest)
}
