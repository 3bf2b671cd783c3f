// Narrows the scores of a few pairs in a large graph, by expanding only pairs that they depend on.
//
// A pair that hasn't been expanded counts with its initial bounds, so what's left unexplored shows
// as width in the answer. pacing.stet decides when to expand, and frontier.stet which pairs.

part pacing, proofs/evidence, proofs/search

import ./bounds {
  Bounds, Decay, Fraction, PairCount, Score, Total, decayed_mean, intersection, is_rounding, scale,
}
import ./digraph { Graph, Pair, are_below, by_identity, initial_bounds }
import ./figures {
  figure_fits, figure_is_mutual, figure_of, is_zero_or_reaches_figure, mean_reaches_figure,
  shared_figure,
}
import ./frontier { Frontier, cost_of }
import ./proofs/arithmetic { diagonal_sum }
import ./proofs/shrinking { has_shrunk, mean_shrinks }
import ./proofs/support { is_supported, support_grows, support_is_mutual }
import ./rivals { Rivals }
import ./truth { encloses, is_right, mean_encloses, right_bounds_overlap }

pub type Search {
  pub readonly graph: read Graph,
  pub readonly decay: Decay,
  narrowed: Map<Pair, Bounds>,
  pub readonly frontier: Frontier,
  // An estimate of how much narrower a target could get from more sweeps, with no more pairs.
  reach: Score = 0,
}
  claim identical(@frontier.graph, @graph) and @frontier.is_thorough()
  claim every pair, bounds in @narrowed {
    has_evidence(@graph, @decay, @frontier.budget, @narrowed, pair, bounds.lower)
  }
  claim every pair, bounds in @narrowed {
    is_right(@graph, @decay, pair.low, pair.high, bounds)
      and is_right(@graph, @decay, pair.high, pair.low, bounds)
  }
  claim every pair, bounds in @narrowed {
    is_zero_or_reaches_figure(@graph, @decay, pair.low, pair.high, bounds.lower)
  }

pub fn Search.new(graph: Graph, decay: Decay, max_pairs: PairCount) -> Search {
  Search { graph, decay, narrowed: Map(), frontier: Frontier.new(graph, max_pairs) }
}

// The best bounds so far on any pair's score.
pub fn Search.known(self, a: u32, b: u32) -> Bounds {
  require @graph.has(a), @graph.has(b)

  claim is_right(@graph, @decay, a, b, result)
  claim is_zero_or_reaches_figure(@graph, @decay, a, b, result.lower) by {
    figure_is_mutual(@graph, @decay, a, b)
  }

  initial = initial_bounds(@graph, @decay, a, b)
  if initial.width() == 0 { return initial }
  @narrowed.get(Pair.of(a, b)) else initial
}

// Like `known`, but none unless both are nodes.
pub fn Search.get(self, a: u32, b: u32) -> Bounds? {
  if @graph.has(a) and @graph.has(b) { @known(a, b) } else { none }
}

// Makes a pair one of those that the search is for.
pub fn Search.add_target(edit self, pair: Pair) {
  require @graph.has(pair.high)

  claim @tracks(pair) and @tracks_all_of(old self)
  claim @lower_of(pair).units >= shared_figure(@graph, @decay, pair.low, pair.high)

  proof figure_fits(@graph, @decay, pair.low, pair.high, @known(pair.low, pair.high))
  if @known(pair.low, pair.high).width() == 0 { return }
  @frontier.offer(pair, 1.0)

  // Two hubs may have too many neighbor pairs to expand, but their shared sources are cheap to
  // find.
  shared = @graph.shared_sources(pair.low, pair.high).size
  floor = figure_of(@graph, @decay, pair.low, pair.high, shared)
  proof shared_floor_has_evidence(
    @graph,
    @decay,
    @frontier.budget,
    @narrowed,
    pair,
    shared * scale,
    floor,
  )
  _ = @narrow(pair, Bounds { lower: floor, upper: 1 })
}

// Doubles the frontier, and returns whether it took in any pair.
fn Search.expand(edit self, pause_at: i128) -> Bool {
  claim @work_left() + Int(result) <= (old self).work_left()
  claim @tracks_all_of(old self) and @is_no_lower_than(old self)
  claim result or @frontier.is_cut_short or pause_at < @frontier.budget or @frontier.is_exhausted()

  has_grown = @frontier.grow(@decay, pause_at)
  proof growing_is_work(old self, self)
  has_grown
}

// Narrows each expanded pair once, and returns the largest gain. The newest go first, so that
// what's learned far away reaches the targets in the same sweep.
fn Search.sweep(edit self) -> Score {
  claim @work_left() + Int(result > 0) <= (old self).work_left()
  claim @is_no_wider_than(old self) and @is_no_lower_than(old self)

  spec widest = (old self).widest(old @frontier.expanded)
  claim if result == 0 and @frontier.is_exhausted() { @has_converged() } by {
    stuck_at_rounding(self, widest)
  }

  var largest_gain: Score = 0
  for at in reverse 0..@frontier.expanded.size {
    // Each change narrows some pair, and so leaves less work.
    invariant @work_left() + Int(largest_gain > 0) <= (old self).work_left()
    invariant @is_no_wider_than(old self) and (largest_gain > 0 or @has_widths_of(old self))
    invariant if @frontier.is_exhausted() {
      every done in @frontier.expanded[at..] { has_shrunk(@width_of(done), widest, @decay) }
    }

    pair = @frontier.expanded[at]
    if @known(pair.low, pair.high).width() == 0 { continue }
    mean = @from_neighbors(pair.low, pair.high)
    prove if @frontier.is_exhausted() { has_shrunk(mean.width(), widest, @decay) } by {
      neighbors_are_within(self, pair, widest)
    }

    proof mean_has_evidence(self, pair, mean.lower)
    largest_gain = max(largest_gain, @narrow(pair, mean))
  }

  largest_gain
}

// Applies SimRank's equation to what's known of a pair's neighbor pairs.
fn Search.from_neighbors(self, a: u32, b: u32) -> Bounds {
  proved require @graph.is_open(a, b)
  proved require @graph.sources[a].size * @graph.sources[b].size <= @frontier.budget
  claim is_supported(@graph, @decay, a, b, result.lower.units, (i, j) => @cell(i, j).lower.units)
  claim encloses(@graph, @decay, a, b, result) by {
    mean_encloses(@graph, @decay, a, b, (i, j) => @cell(i, j), result)
  }

  claim result.lower.units >= shared_figure(@graph, @decay, a, b) by {
    mean_reaches_figure(@graph, @decay, a, b, (i, j) => @cell(i, j).lower.units, result.lower)
  }

  claim every widest: Score {
    if @has_neighbors_within(a, b, widest) { has_shrunk(result.width(), widest, @decay) }
  } by {
    mean_shrinks(
      @graph.sources[a],
      @graph.sources[b],
      @decay,
      (i, j) => @cell(i, j),
      widest,
      result,
    )
  }

  to_a = @graph.sources[a]
  to_b = @graph.sources[b]
  var total = Total {}
  for at, j in to_b {
    invariant total.is_sum_of(to_a.size * at)
    invariant total.lower == to_b[..at].sum(k => to_a.sum(i => @cell(i, k).lower.units))
    invariant total.upper == to_b[..at].sum(k => to_a.sum(i => @cell(i, k).upper.units))

    total = total.plus(@total_against(to_a, j))
  }

  decayed_mean(total, @graph.neighbor_pair_count(a, b), @decay)
}

// Adds up the scores of some nodes against one other.
fn Search.total_against(self, nodes: [u32], other: u32) -> Total {
  proved require @graph.has(other),
    are_below(nodes, @graph.sources.size),
    nodes.size <= @graph.sources.size
  claim result.is_sum_of(nodes.size)
  claim result.lower == nodes.sum(node => @cell(node, other).lower.units)
  claim result.upper == nodes.sum(node => @cell(node, other).upper.units)

  var total = Total {}
  for at, node in nodes {
    invariant total.is_sum_of(at)

    total = total.plus(Total.of(@known(node, other)))
  }

  total
}

// Like `known`, but with a value for any numbers, as a sum in a proof needs.
spec fn Search.cell(self, a: u32, b: u32) -> Bounds {
  if @graph.has(a) and @graph.has(b) { @known(a, b) } else { Bounds.at_most(1) }
}

// Returns the gain, which is how much narrower these bounds made the pair's.
pub fn Search.narrow(edit self, pair: Pair, bounds: Bounds) -> Score {
  require @graph.has(pair.high)

  proved require encloses(@graph, @decay, pair.low, pair.high, bounds)
  proved require bounds.lower == 0 or @supports(pair, bounds.lower)
  proved require is_zero_or_reaches_figure(@graph, @decay, pair.low, pair.high, bounds.lower)
  claim @width_of(pair) <= bounds.width()
  claim @lower_of(pair) >= bounds.lower and @is_no_lower_than(old self)
  claim @is_no_wider_than(old self) and (result > 0 or @has_widths_of(old self))
  claim if @frontier.expanded.has(pair) { @work_left() + Int(result > 0) <= (old self).work_left() }

  before = @known(pair.low, pair.high)
  proof right_bounds_overlap(@graph, @decay, pair.low, pair.high, before, bounds)
  after = intersection(before, bounds)
  @narrowed[pair] = after
  proof narrowing_keeps_evidence(
    @graph,
    @decay,
    @frontier.budget,
    old @narrowed,
    @narrowed,
    pair,
    after,
  )
  proof narrowing_is_work(old self, self, @frontier.expanded)
  before.width() - after.width()
}
