// Scores, and the bounds that enclose them.
//
// All arithmetic is on whole billionths. Lower bounds are rounded down and upper bounds up, so
// rounding can widen the bounds but never move them off the true score.

import ./places { Places, is_rounded_down, is_rounded_up }

pub type Fraction = Decimal(9)
pub type Score = Fraction where 0 <= it <= 1

// The share of evidence that survives each edge. At 1 a cycle would have no single score, and at 0
// no two nodes would be alike.
pub type Decay = Fraction where 0 < it < 1

// The number of units in a score of 1.
pub const scale = 1_000_000_000

// The true score is at least `lower` and at most `upper`.
pub data Bounds { lower: Score, upper: Score } where lower <= upper

pub Bounds is Shown {
  fn text(self) -> Text { range_text(@lower, @upper) }
}

pub fn range_text(lower: Fraction, upper: Fraction) -> Text {
  from = lower.text().without_trailing_zeros()
  if lower == upper { from } else { "{from} to {upper.text().without_trailing_zeros()}" }
}

pub fn Bounds.exactly(score: Score) -> Bounds { Bounds { lower: score, upper: score } }

pub fn Bounds.at_most(upper: Score) -> Bounds {
  claim result.lower == 0 and result.upper == upper

  Bounds { lower: 0, upper }
}

pub fn Bounds.width(self) -> Score {
  claim @lower + result == @upper

  @upper - @lower
}

// Whether this score is certainly the higher one. Bounds that only touch could hide a tie.
pub fn Bounds.is_ahead_of(self, other: Bounds) -> Bool {
  claim result == (@upper > other.upper and not @overlaps(other))

  @lower > other.upper
}

pub spec fn Bounds.overlaps(self, other: Bounds) -> Bool {
  max(@lower, other.lower) <= min(@upper, other.upper)
}

// Rounds outward to that many decimal places, so the true score is still within the bounds.
pub fn Bounds.shortened(self, places: Places) -> Bounds {
  claim never panics
  claim terminates
  claim result.shortens(self, places)

  Bounds {
    lower: @lower.round(places, :floor) else never,
    upper: @upper.round(places, :ceiling) else never,
  }
}

pub spec fn Bounds.shortens(self, full: Bounds, places: Places) -> Bool {
  is_rounded_down(@lower, full.lower, places) and is_rounded_up(@upper, full.upper, places)
}

// Combines two bounds on the same score.
pub fn intersection(first: Bounds, second: Bounds) -> Bounds {
  proved require first.overlaps(second)

  Bounds { lower: max(first.lower, second.lower), upper: min(first.upper, second.upper) }
}

// Bounds on a sum of scores, in units.
pub data Total { lower: Int = 0, upper: Int = 0 }

// Whether the bounds of this many scores could add up to it.
pub spec fn Total.is_sum_of(self, count: Int) -> Bool { 0 <= @lower <= @upper <= count * scale }

pub fn Total.of(bounds: Bounds) -> Total {
  Total { lower: bounds.lower.units, upper: bounds.upper.units }
}

pub fn Total.plus(self, other: Total) -> Total {
  proved require 0 <= @lower + other.lower <= @upper + other.upper <= Int.max_value()

  Total { lower: @lower + other.lower, upper: @upper + other.upper }
}

// The most scores that a Total has room for.
pub const max_pair_count = 9_000_000_000

pub type PairCount = Int where 0 <= it <= max_pair_count

// SimRank's step: decay * total / count.
pub fn decayed_mean(total: Total, count: u64, decay: Decay) -> Bounds {
  require count > 0

  proved require total.is_sum_of(count)
  claim is_decayed_mean(result, total.lower, total.upper, count, decay)
  claim is_tight_mean(result, total.lower, total.upper, count, decay)
  claim total.lower * decay.units < (result.lower.units + 1) * count * scale

  Bounds {
    lower: Fraction.units(Int(u64(decayed(total.lower, decay, :floor)) / count)),
    upper: Fraction.units(Int(u64(decayed(total.upper, decay, :ceiling)).ceil_div(count))),
  }
}

// Whether the mean covers decay * total / count for every total from `lower` to `upper`.
pub spec fn is_decayed_mean(
  mean: Bounds,
  lower: Int,
  upper: Int,
  count: Int,
  decay: Decay,
) -> Bool {
  mean.lower.units * count * scale <= lower * decay.units
    and upper * decay.units <= mean.upper.units * count * scale
}

// Whether rounding added less than two units to the mean's width.
pub spec fn is_tight_mean(mean: Bounds, lower: Int, upper: Int, count: Int, decay: Decay) -> Bool {
  (mean.upper.units - mean.lower.units - 2) * count * scale < (upper - lower) * decay.units
}

// Whether rounding alone could keep bounds this far apart: below 0.000000002 / (1 - decay).
pub spec fn is_rounding(width: Score, decay: Decay) -> Bool {
  width.units * (scale - decay.units) < 2 * scale
}

pub fn decayed(units: Int, decay: Decay, rounding: Round) -> Int {
  // A decay is below 1, so the result fits.
  units.mul_div(decay.units, scale, rounding) else never
}
