// A ranking by weighted scores. Each rule of a Ranking holds here of the weighted bounds.

part proofs/weighted_ranking

import ./bounds { Bounds, Decay, Fraction, Score, scale }
import ./digraph { Graph }
import ./figures { shared_figure }
import ./leads { withdraw_unsure_leads }
import ./places { Places, is_rounded_up }
import ./truth { is_right }
import ./weighted_bounds {
  WeightedBounds, WeightedScore, encloses_weighted, is_product, product_encloses,
  weighing_magnifies_width, weighted_at, weighted_width,
}
import ./weighting { Weight, weight_of }

pub data WeightedMatch {
  node: Int,
  // Its plain score, which no weight changes.
  score: Bounds,
  // That score times the match's own weight. Shortening rounds each of the two by itself.
  weighted: WeightedBounds,
  // Whether its weighted score is certainly ahead of every later match's, and of every node's that
  // isn't listed.
  is_ahead_of_rest: Bool,
}

pub data WeightedRanking {
  // These are in falling order of their weighted lower bounds, each of which is above zero until
  // it's shortened.
  matches: List<WeightedMatch>,
  // No node that's left out has a higher weighted score, apart from the one that was asked about.
  others_at_most: WeightedScore,
}

// The same matches in the same order, with every number rounded outward to that many decimal
// places. A match is no longer ahead of the rest if its bounds now overlap theirs.
pub fn WeightedRanking.shortened(self, places: Places) -> WeightedRanking {
  claim never panics
  claim terminates
  claim result.shortens(self, places) and result.is_cautious()
  claim every at, found in result.matches {
    found.is_ahead_of_rest == (@matches[at].is_ahead_of_rest and result.clears_rest(at))
  }

  others_at_most = @others_at_most.round(places, :ceiling) else never
  var matches = @matches.map(found => WeightedMatch {
    ..found,
    score: found.score.shortened(places),
    weighted: found.weighted.shortened(places),
  })

  withdraw_unsure_leads(
    edit matches,
    others_at_most,
    found => found.weighted,
    found => WeightedMatch { ..found, is_ahead_of_rest: false },
  )
  WeightedRanking { matches, others_at_most }
}

// Whether it lists the same nodes in the same order, with each number shortened from its own value.
pub spec fn WeightedRanking.shortens(self, full: WeightedRanking, places: Places) -> Bool {
  is_rounded_up(@others_at_most, full.others_at_most, places)
    and @matches.size == full.matches.size
    and every at, found in @matches {
      found.node == full.matches[at].node
        and found.score.shortens(full.matches[at].score, places)
        and found.weighted.shortens(full.matches[at].weighted, places)
    }
}

// Whether this match's weighted bounds are wholly above the later ones', and above the limit.
pub spec fn WeightedRanking.clears_rest(self, at: Int) -> Bool {
  0 <= at < @matches.size
    and @matches[at].weighted.lower > @others_at_most
    and every later in at + 1..@matches.size {
      @matches[at].weighted.lower > @matches[later].weighted.upper
    }
}

pub spec fn WeightedRanking.lists(self, node: Int) -> Bool {
  any found in @matches { found.node == node }
}

// Whether each match that's declared ahead has its bounds wholly above those of all the rest.
pub spec fn WeightedRanking.is_cautious(self) -> Bool {
  every at, found in @matches {
    if found.is_ahead_of_rest { @clears_rest(at) }
  }
}

// Whether each match has right plain bounds, and weighted ones that are those times its weight, and
// whether every true weighted score but the subject's is within what's said of it.
pub spec fn WeightedRanking.is_right_about(
  self,
  graph: Graph,
  decay: Decay,
  weights: [Weight],
  subject: Int,
) -> Bool {
  rest = WeightedBounds { lower: 0, upper: @others_at_most }
  (every found in @matches {
    graph.has(found.node)
      and found.node != subject
      and is_right(graph, decay, subject, found.node, found.score)
      and is_product(found.weighted, found.score, weight_of(weights, found.node))
      and encloses_weighted(
        graph,
        decay,
        subject,
        found.node,
        weight_of(weights, found.node),
        found.weighted,
      )
  })
    and every node in 0..graph.sources.size {
      node == subject
        or @lists(node)
        or encloses_weighted(graph, decay, subject, node, weight_of(weights, node), rest)
    }
}

// Whether no node of weight 0 is listed, and the limit on those left out is owed to one that weighs
// at least as much as the limit.
pub spec fn WeightedRanking.ignores_weightless(
  self,
  graph: Graph,
  weights: [Weight],
  subject: Int,
) -> Bool {
  (every found in @matches { weight_of(weights, found.node) > 0 })
    and (@others_at_most == 0 or any node in 0..graph.sources.size {
      node != subject and not @lists(node) and @others_at_most <= weight_of(weights, node)
    })
}

pub spec fn WeightedRanking.covers_shared_sources(
  self,
  graph: Graph,
  decay: Decay,
  weights: [Weight],
  subject: Int,
  count: Int,
) -> Bool {
  (every found in @matches {
    found.weighted.lower.units >= weighted_figure(graph, decay, weights, subject, found.node)
  })
    and every node in 0..graph.sources.size {
      if node != subject
          and not @lists(node)
          and weighted_figure(graph, decay, weights, subject, node) > 0 {
        @matches.size == count and every found in @matches {
          found.outranks(node, weighted_figure(graph, decay, weights, subject, node))
        }
      }
    }
}

// A node's shared figure times its weight, in units, and rounded down.
spec fn weighted_figure(
  graph: Graph,
  decay: Decay,
  weights: [Weight],
  subject: Int,
  node: Int,
) -> Int {
  shared_figure(graph, decay, subject, node) * weight_of(weights, node).units / scale
}

spec fn WeightedMatch.outranks(self, node: Int, units: Int) -> Bool {
  @weighted.lower.units > units or (@weighted.lower.units == units and @node < node)
}

pub spec fn WeightedRanking.reports(
  self,
  scores: [Bounds],
  weights: [Weight],
  subject: Int,
) -> Bool {
  (every found in @matches {
    0 <= found.node < scores.size
      and found.node != subject
      and found.score == scores[found.node]
      and found.weighted == weighted_at(scores, weights, found.node)
  })
    and every node in 0..scores.size {
      node == subject or @lists(node) or weighted_at(scores, weights, node).upper <= @others_at_most
    }
}

pub spec fn WeightedRanking.is_orderly(self, count: Int) -> Bool {
  @matches.size <= count and every at, found in @matches {
    found.weighted.lower > 0 and every earlier in 0..at {
      @matches[earlier].node != found.node
        and @matches[earlier].weighted.lower >= found.weighted.lower
    }
  }
}

pub spec fn WeightedRanking.has_best_of(
  self,
  scores: [Bounds],
  weights: [Weight],
  subject: Int,
  count: Int,
) -> Bool {
  (every node in 0..scores.size {
    if node != subject and not @lists(node) and weighted_at(scores, weights, node).lower > 0 {
      @matches.size == count and every found in @matches {
        found.outranks(node, weighted_at(scores, weights, node).lower.units)
      }
    }
  })
    and (@others_at_most == 0 or any node in 0..scores.size {
      node != subject
        and not @lists(node)
        and weighted_at(scores, weights, node).upper == @others_at_most
    })
}

pub spec fn WeightedRanking.is_precise(self, count: Int, tolerance: Fraction) -> Bool {
  (@matches.size == count or @others_at_most <= tolerance) and every found in @matches {
    found.weighted.upper - found.weighted.lower <= tolerance
      and @others_at_most - found.weighted.lower <= tolerance
  }
}

internal fn WeightedRanking.meets(self, count: Size, tolerance: Score) -> Bool {
  claim result == @is_precise(count, tolerance)

  if @matches.size != count and @others_at_most > tolerance { return false }
  @matches.all(
    found => max(found.weighted.upper, @others_at_most) <= found.weighted.lower + tolerance
  )
}
