// Why SimRank's step narrows bounds by the decay, apart from rounding.

import ../bounds { Bounds, Decay, Score, is_tight_mean, scale }
import ./arithmetic { scaled_le, sums_are_close }

// Whether SimRank's step could give this width, from neighbor pairs that are at most `widest` wide.
pub spec fn has_shrunk(width: Score, widest: Score, decay: Decay) -> Bool {
  (width.units - 2) * scale < widest.units * decay.units
}

pub proof fn mean_shrinks(
  to_a: [u32],
  to_b: [u32],
  decay: Decay,
  known: fn(u32, u32) -> Bounds,
  widest: Score,
  mean: Bounds,
) {
  require to_a.size > 0, to_b.size > 0
  require every i in to_a {
    every j in to_b { known(i, j).width() <= widest }
  }

  spec lower = to_b.sum(j => to_a.sum(i => known(i, j).lower.units))
  spec upper = to_b.sum(j => to_a.sum(i => known(i, j).upper.units))
  spec count = to_a.size * to_b.size

  require is_tight_mean(mean, lower, upper, count, decay)

  claim has_shrunk(mean.width(), widest, decay)

  prove every j in to_b {
    to_a.sum(i => known(i, j).upper.units) - to_a.sum(i => known(i, j).lower.units)
      <= widest.units * to_a.size
  } by {
    sums_are_close(to_a, i => known(i, j).lower.units, i => known(i, j).upper.units, widest.units)
  }

  sums_are_close(
    to_b,
    j => to_a.sum(i => known(i, j).lower.units),
    j => to_a.sum(i => known(i, j).upper.units),
    widest.units * to_a.size,
  )
  scaled_le(upper - lower, widest.units * count, decay.units)
}
