// A ranking by weighted scores. Each rule of a Ranking holds here of the weighted bounds.

import ./bounds { Bounds, Fraction, Score }
import ./weighted_bounds { WeightedBounds, WeightedScore, weighted_at }
import ./weighting { Weight }

pub data WeightedMatch {
  node: Int,
  // Its plain score, which no weight changes.
  score: Bounds,
  // That score times the match's own weight.
  weighted: WeightedBounds,
  // Whether its weighted score is certainly ahead of every later match's, and of every node's that
  // isn't listed.
  is_ahead_of_rest: Bool,
}

pub data WeightedRanking {
  // These are in falling order of their weighted lower bounds, each of which is above zero.
  matches: List<WeightedMatch>,
  // No node that's left out has a higher weighted score, apart from the one that was asked about.
  others_at_most: WeightedScore,
}

pub spec fn WeightedRanking.lists(self, node: Int) -> Bool {
  any found in @matches { found.node == node }
}

pub spec fn WeightedRanking.is_cautious(self) -> Bool {
  every at, found in @matches {
    if found.is_ahead_of_rest {
      found.weighted.lower > @others_at_most and every later in at + 1..@matches.size {
        found.weighted.lower > @matches[later].weighted.upper
      }
    }
  }
}

spec fn WeightedMatch.outranks(self, node: Int, units: Int) -> Bool {
  @weighted.lower.units > units or (@weighted.lower.units == units and @node < node)
}

pub spec fn WeightedRanking.reports(
  self,
  scores: [Bounds],
  weights: [Weight],
  subject: Int,
) -> Bool {
  (every found in @matches {
    0 <= found.node < scores.size
      and found.node != subject
      and found.score == scores[found.node]
      and found.weighted == weighted_at(scores, weights, found.node)
  })
    and every node in 0..scores.size {
      node == subject or @lists(node) or weighted_at(scores, weights, node).upper <= @others_at_most
    }
}

pub spec fn WeightedRanking.is_orderly(self, count: Int) -> Bool {
  @matches.size <= count and every at, found in @matches {
    found.weighted.lower > 0 and every earlier in 0..at {
      @matches[earlier].node != found.node
        and @matches[earlier].weighted.lower >= found.weighted.lower
    }
  }
}

pub spec fn WeightedRanking.has_best_of(
  self,
  scores: [Bounds],
  weights: [Weight],
  subject: Int,
  count: Int,
) -> Bool {
  (every node in 0..scores.size {
    if node != subject and not @lists(node) and weighted_at(scores, weights, node).lower > 0 {
      @matches.size == count and every found in @matches {
        found.outranks(node, weighted_at(scores, weights, node).lower.units)
      }
    }
  })
    and (@others_at_most == 0 or any node in 0..scores.size {
      node != subject
        and not @lists(node)
        and weighted_at(scores, weights, node).upper == @others_at_most
    })
}

pub spec fn WeightedRanking.is_precise(self, count: Int, tolerance: Fraction) -> Bool {
  (@matches.size == count or @others_at_most <= tolerance) and every found in @matches {
    found.weighted.upper - found.weighted.lower <= tolerance
      and @others_at_most - found.weighted.lower <= tolerance
  }
}

internal fn WeightedRanking.meets(self, count: Size, tolerance: Score) -> Bool {
  claim result == @is_precise(count, tolerance)

  if @matches.size != count and @others_at_most > tolerance { return false }
  @matches.all(
    found => max(found.weighted.upper, @others_at_most) <= found.weighted.lower + tolerance
  )
}
