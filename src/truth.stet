// What the true scores are, and what it means for bounds to be right. Only proofs use this.

part proofs/renumbering, proofs/solution, proofs/symmetry, proofs/truth

import ./bounds { Bounds, Decay, is_decayed_mean, scale }
import ./digraph { Graph, are_below }
import ./proofs/arithmetic { diagonal_sum, scaled_le, sum_of_blend, sum_within, total_in_range }

// Scores with no rounding. SimRank's equations are linear, so their one solution is a table of
// fractions. A pair's score is `numerators[a][b] / denominator` units, and a spec's numbers have
// no size limit.
pub spec data Truth { numerators: List<List<Int>>, denominator: Int }

pub spec fn Truth.at(self, a: Int, b: Int) -> Int {
  opaque
  if 0 <= a < @numerators.size and 0 <= b < @numerators[a].size { @numerators[a][b] } else { 0 }
}

// The sum of the scores of every pair of one node from each list.
pub spec fn Truth.total(self, firsts: [u32], seconds: [u32]) -> Int {
  seconds.sum(j => firsts.sum(i => @at(i, j)))
}

// What turns the decay's units times some neighbor pairs' numerators into the units that they give.
pub spec fn Truth.divisor(self, to_a: [u32], to_b: [u32]) -> Int {
  to_a.size * to_b.size * scale * @denominator
}

// The definition of SimRank, for one pair.
pub spec fn Truth.holds_at(self, graph: Graph, decay: Decay, a: Int, b: Int) -> Bool {
  require 0 <= a < graph.sources.size, 0 <= b < graph.sources.size

  (to_a, to_b) = (graph.sources[a], graph.sources[b])
  if a == b { return @at(a, b) == scale * @denominator }
  if to_a.size == 0 or to_b.size == 0 { return @at(a, b) == 0 }
  @at(a, b) * (to_a.size * to_b.size) * scale == decay.units * @total(to_a, to_b)
}

// Whether these are the graph's true scores.
pub spec fn Truth.solves(self, graph: Graph, decay: Decay) -> Bool {
  opaque
  @denominator > 0 and every a in 0..graph.sources.size {
    every b in 0..graph.sources.size {
      0 <= @at(a, b) <= scale * @denominator and @holds_at(graph, decay, a, b)
    }
  }
}

// Every graph has true scores, so no claim about them is empty.
pub spec fn true_scores(graph: Graph, decay: Decay) -> Truth {
  opaque

  claim result.solves(graph, decay) by {
    partial_solution_solves(graph, decay, node_pairs(graph.sources.size), [])
  }

  partial_solution(graph, decay, node_pairs(graph.sources.size), [])
}

pub spec fn Truth.is_within(self, a: Int, b: Int, bounds: Bounds) -> Bool {
  bounds.lower.units * @denominator <= @at(a, b) <= bounds.upper.units * @denominator
}

// Whether the true scores of (a, b) and (b, a) are within the bounds.
pub spec fn encloses(graph: Graph, decay: Decay, a: Int, b: Int, bounds: Bounds) -> Bool {
  opaque
  every truth: Truth {
    if truth.solves(graph, decay) {
      truth.is_within(a, b, bounds) and truth.is_within(b, a, bounds)
    }
  }
}

// Whether the bounds enclose the true score, and are exact where that's 1 or 0 by definition.
pub spec fn is_right(graph: Graph, decay: Decay, a: Int, b: Int, bounds: Bounds) -> Bool {
  encloses(graph, decay, a, b, bounds)
    and if a == b { bounds.lower == 1 } else { graph.is_open(a, b) or bounds.upper == 0 }
}
