// Explains a score by the neighbor pairs that contributed most to it.

part proofs/explanation, proofs/shares

import ./bounds { Bounds, Decay, Fraction, Score, Total, decayed_mean, is_decayed_mean, scale }
import ./digraph { Graph, by_identity }
import ./figures { shared_figure }
import ./places { Places, is_rounded_up }
import ./proofs/arithmetic { scaled_le, total_gains, total_in_range, total_scaled }
import ./proofs/support { is_supported }
import ./shortlist {
  NeighborPair, Shortlist, are_distinct, best_pairs, has_pair, left_out_is_no_better,
}
import ./truth { Truth, definition_at, encloses, initial_bounds_enclose, is_right, true_scores }

// A neighbor pair of (a, b): `source_of_a` points to a, and `source_of_b` points to b.
pub data Contribution {
  source_of_a: Int,
  source_of_b: Int,
  // How alike the two sources are.
  score: Bounds,
  // How much that adds to the score of (a, b).
  share: Bounds,
}

pub data Explanation {
  score: Bounds,
  // These are in falling order of their lower bounds, and each is known to score above zero. A
  // node's score against itself is 1 by definition, so it has none.
  contributions: List<Contribution>,
  // The most that the neighbor pairs that aren't listed add up to. It's 0 if there are none, or if
  // each is known to score 0.
  rest_at_most: Score,
}

// The same contributions in the same order, with every number rounded outward to that many decimal
// places.
pub fn Explanation.shortened(self, places: Places) -> Explanation {
  claim never panics
  claim terminates
  claim result.shortens(self, places)

  Explanation {
    score: @score.shortened(places),
    contributions: @contributions.map(part => Contribution {
      ..part,
      score: part.score.shortened(places),
      share: part.share.shortened(places),
    }),
    rest_at_most: @rest_at_most.round(places, :ceiling) else never,
  }
}

// Whether it lists the same pairs in the same order, with each number shortened from its own value.
pub spec fn Explanation.shortens(self, full: Explanation, places: Places) -> Bool {
  @score.shortens(full.score, places)
    and is_rounded_up(@rest_at_most, full.rest_at_most, places)
    and @contributions.size == full.contributions.size
    and every at, part in @contributions {
      part.source_of_a == full.contributions[at].source_of_a
        and part.source_of_b == full.contributions[at].source_of_b
        and part.score.shortens(full.contributions[at].score, places)
        and part.share.shortens(full.contributions[at].share, places)
    }
}

// Whether the score's bounds are right, and each contribution is a real neighbor pair with right
// bounds, which gave at least the lower bound of its share.
pub spec fn Explanation.is_right_about(self, graph: Graph, decay: Decay, a: Int, b: Int) -> Bool {
  0 <= a < graph.sources.size
    and 0 <= b < graph.sources.size
    and is_right(graph, decay, a, b, @score)
    and every part in @contributions {
      graph.points_to(part.source_of_a, a)
        and graph.points_to(part.source_of_b, b)
        and is_right(graph, decay, part.source_of_a, part.source_of_b, part.score)
        and part.is_earned(graph.sources[a].size * graph.sources[b].size, decay)
    }
}

spec fn Contribution.is_earned(self, pair_count: Int, decay: Decay) -> Bool {
  @share.lower.units * pair_count * scale <= @score.lower.units * decay.units
}

// Whether the score, and that of each listed pair, is given as at least its shared figure.
pub spec fn Explanation.covers_shared_sources(
  self,
  graph: Graph,
  decay: Decay,
  a: Int,
  b: Int,
) -> Bool {
  @score.lower.units >= shared_figure(graph, decay, a, b) and every part in @contributions {
    part.score.lower.units >= shared_figure(graph, decay, part.source_of_a, part.source_of_b)
  }
}

// Whether each listed pair truly gave what its share says, and all the others together gave at
// most `rest_at_most`.
pub spec fn Explanation.has_right_shares(self, graph: Graph, decay: Decay, a: Int, b: Int) -> Bool {
  if not graph.is_open(a, b) { return @contributions.size == 0 and @rest_at_most == 0 }
  every truth: Truth {
    if truth.solves(graph, decay) {
      @bounds_shares(truth, decay, graph.sources[a], graph.sources[b])
    }
  }
}

// Whether the limit on the rest is 0 if no neighbor pair is left out, or only ones that score 0 by
// definition.
pub spec fn Explanation.invents_no_rest(self, graph: Graph, a: Int, b: Int) -> Bool {
  if not graph.is_open(a, b) { return @rest_at_most == 0 }
  @rest_at_most == 0 or any i in graph.sources[a] {
    any j in graph.sources[b] {
      not lists(@contributions, i, j) and (i == j or graph.is_open(i, j))
    }
  }
}

// Whether some neighbor pair that's left out isn't known to score 0.
pub spec fn Explanation.leaves_out_a_chance(
  self,
  to_a: [u32],
  to_b: [u32],
  known: fn(u32, u32) -> Bounds?,
) -> Bool {
  any i in to_a {
    any j in to_b {
      not lists(@contributions, i, j) and known(i, j) is some(score) and score.upper > 0
    }
  }
}

// A neighbor pair gives `decay.units * truth.at(i, j) / divisor` units.
spec fn Explanation.bounds_shares(
  self,
  truth: Truth,
  decay: Decay,
  to_a: [u32],
  to_b: [u32],
) -> Bool {
  opaque
  divisor = truth.divisor(to_a, to_b)
  rest = to_b.sum(j => to_a.sum(i => if lists(@contributions, i, j) { 0 } else { truth.at(i, j) }))
  decay.units * rest <= @rest_at_most.units * divisor and every part in @contributions {
    part.share.lower.units * divisor
      <= decay.units * truth.at(part.source_of_a, part.source_of_b)
      <= part.share.upper.units * divisor
  }
}

spec fn lists(parts: [Contribution], source_of_a: Int, source_of_b: Int) -> Bool {
  any part in parts {
    part.source_of_a == source_of_a and part.source_of_b == source_of_b
  }
}

// Whether there are at most `count` contributions, all different and above zero, the best first.
pub spec fn Explanation.is_orderly(self, count: Int) -> Bool {
  @contributions.size <= count
    and @contributions.all_distinct(part => (part.source_of_a, part.source_of_b))
    and every at, part in @contributions {
      part.score.lower > 0
        and every earlier in 0..at { @contributions[earlier].score.lower >= part.score.lower }
    }
}

// Whether a neighbor pair that's known to score above zero is only left out of a full list of ones
// that are as good.
pub spec fn Explanation.has_best_of(
  self,
  to_a: [u32],
  to_b: [u32],
  count: Int,
  known: fn(u32, u32) -> Bounds?,
) -> Bool {
  every i in to_a {
    every j in to_b {
      if not lists(@contributions, i, j) and known(i, j) is some(score) and score.lower > 0 {
        @contributions.size == count
          and every part in @contributions { part.score.lower >= score.lower }
      }
    }
  }
}

// Whether no neighbor pair that's left out truly gave more than a listed one, or anything at all if
// the list has room, by more than the width of the score.
pub spec fn Explanation.misses_little(
  self,
  graph: Graph,
  decay: Decay,
  a: Int,
  b: Int,
  count: Int,
) -> Bool {
  opaque
  if not graph.is_open(a, b) { return true }
  (to_a, to_b) = (graph.sources[a], graph.sources[b])
  every truth: Truth {
    every i in to_a {
      every j in to_b {
        if truth.solves(graph, decay) and not lists(@contributions, i, j) {
          @makes_up_for(truth, decay, truth.divisor(to_a, to_b), count, truth.at(i, j))
        }
      }
    }
  }
}

spec fn Explanation.makes_up_for(
  self,
  truth: Truth,
  decay: Decay,
  divisor: Int,
  count: Int,
  missed: Int,
) -> Bool {
  excess = decay.units * missed - (@score.upper.units - @score.lower.units) * divisor
  (@contributions.size == count or excess <= 0) and every part in @contributions {
    excess <= decay.units * truth.at(part.source_of_a, part.source_of_b)
  }
}

// Lists up to `count` neighbor pairs of (a, b). `known` gives the bounds of any two nodes.
pub fn explain(
  graph: Graph,
  decay: Decay,
  a: u32,
  b: u32,
  count: Size,
  score: Bounds,
  known: pure fn(u32, u32) -> Bounds?,
) -> Explanation {
  require graph.has(a), graph.has(b)

  proved require is_right(graph, decay, a, b, score)
  proved require every i: u32 {
    every j: u32 {
      if graph.has(i) and graph.has(j) {
        known(i, j) is some(bounds) and is_right(graph, decay, i, j, bounds)
      }
    }
  }

  claim result.is_right_about(graph, decay, a, b) and result.is_orderly(count)
  claim result.score == score and result.has_right_shares(graph, decay, a, b)
  claim a == b or result.has_best_of(graph.sources[a], graph.sources[b], count, known)
  claim result.invents_no_rest(graph, a, b)
  claim result.rest_at_most == 0
    or result.leaves_out_a_chance(graph.sources[a], graph.sources[b], known)
  claim every part in result.contributions {
    known(u32(part.source_of_a), u32(part.source_of_b)) == part.score
  }

  if a == b {
    return Explanation { score, contributions: [], rest_at_most: 0 }
  }

  to_a = graph.sources[a]
  to_b = graph.sources[b]
  list = best_pairs(to_a, to_b, count, is_a_lower: a < b, known)
  why = apportion(graph, decay, a, b, score, list.best, list.has_rest)
  proof shortlist_gives_best(why, list, to_a, to_b, count, known)
  proof shortlist_gives_real_rest(why, list, to_a, to_b, count, known)
  why
}

// Explains the score of two different nodes that have too many neighbor pairs to go through.
pub fn explain_by_shared_sources(
  graph: Graph,
  decay: Decay,
  a: u32,
  b: u32,
  count: Size,
  score: Bounds,
) -> Explanation {
  proved require graph.is_open(a, b), is_right(graph, decay, a, b, score)
  claim result.is_right_about(graph, decay, a, b) and result.is_orderly(count)
  claim result.score == score and result.has_right_shares(graph, decay, a, b)
  claim result.has_best_of(graph.sources[a], graph.sources[b], count, (i, j) => by_identity(i, j))
  claim every part in result.contributions { part.score.lower == 1 }
  claim result.invents_no_rest(graph, a, b)

  shared = graph.shared_sources(a, b)
  prove every source in shared { is_right(graph, decay, source, source, Bounds.exactly(1)) }

  listed = shared.first_items(count).map(source => NeighborPair {
    source_of_a: source,
    source_of_b: source,
    score: Bounds.exactly(1),
  })

  has_rest = shared.size > count or has_open_neighbors(graph, a, b)
  prove every i in graph.sources[a] {
    every j in graph.sources[b] {
      i == j or graph.is_open(i, j) or encloses(graph, decay, i, j, Bounds.exactly(0))
    }
  } by {
    initial_bounds_enclose(graph, decay, i, j)
  }

  why = apportion(graph, decay, a, b, score, listed, has_rest)
  prove every part in why.contributions { part.source_of_a == part.source_of_b }
  prove if shared.size > count { why.invents_no_rest(graph, a, b) } by {
    spec missed = shared[count]
    prove not lists(why.contributions, missed, missed)
  }

  why
}

// Whether some neighbor pair is of two different nodes that both have sources. Either the first or
// the second pair of such nodes settles that, so it's quick for two hubs.
fn has_open_neighbors(graph: Graph, a: u32, b: u32) -> Bool {
  require graph.has(a), graph.has(b)

  claim result == any i in graph.sources[a] {
    any j in graph.sources[b] { graph.is_open(i, j) }
  }

  firsts = graph.sources[a].filter(node => not graph.sources[node].is_empty())
  seconds = graph.sources[b].filter(node => not graph.sources[node].is_empty())
  firsts.any(i => seconds.any(j => i != j))
}

// Works out each listed pair's share of the score of (a, b). `has_rest` says whether any other pair
// may score above zero.
fn apportion(
  graph: Graph,
  decay: Decay,
  a: u32,
  b: u32,
  score: Bounds,
  listed: [NeighborPair],
  has_rest: Bool,
) -> Explanation {
  proved require graph.has(a), graph.has(b), a != b, is_right(graph, decay, a, b, score)
  proved require are_distinct(listed), are_neighbor_pairs(listed, graph, decay, a, b)
  proved require has_rest or every i in graph.sources[a] {
    every j in graph.sources[b] {
      has_pair(listed, i, j) or encloses(graph, decay, i, j, Bounds.exactly(0))
    }
  }

  claim has_rest or result.rest_at_most == 0
  claim result.is_right_about(graph, decay, a, b) and result.has_right_shares(graph, decay, a, b)
  claim result.score == score and result.lists_just(listed)

  pair_count = graph.neighbor_pair_count(a, b)
  var contributions = listed.map(pair => Contribution {
    source_of_a: pair.source_of_a,
    source_of_b: pair.source_of_b,
    score: pair.score,
    share: decayed_mean(Total.of(pair.score), pair_count, decay),
  })

  proof parts_are_distinct(contributions, listed)
  proof shares_fit(true_scores(graph, decay), graph, decay, a, b, score, contributions)
  unassigned = score.upper - contributions.sum(part => part.share.lower)
  spec loose = contributions

  // The whole can be better known than its parts, and a share can't exceed what the others leave.
  for edit part in contributions {
    part.share.upper = min(part.share.upper, part.share.lower + unassigned)
  }

  // With no rest, what's unassigned is only the width of the listed shares.
  why = Explanation { score, contributions, rest_at_most: if has_rest { unassigned } else { 0 } }
  prove every truth: Truth {
    if truth.solves(graph, decay) {
      why.bounds_shares(truth, decay, graph.sources[a], graph.sources[b])
    }
  } by {
    tightened_shares_hold(truth, graph, decay, a, b, loose, unassigned, why)
  }

  why
}
