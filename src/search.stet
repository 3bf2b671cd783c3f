// Narrows the scores of a few pairs in a large graph, by expanding only pairs that they depend on.
//
// A pair that hasn't been expanded counts with its initial bounds, so what's left unexplored shows
// as width in the answer.

import ./bounds { Bounds, Decay, Fraction, PairCount, Total, decayed_mean, intersection, scale }
import ./digraph { Graph, Pair, initial_bounds }
import ./frontier { Frontier }

pub type Search {
  graph: read Graph,
  decay: Decay,
  narrowed: Map<Pair, Bounds>,
  pub readonly frontier: Frontier,
}

pub fn Search.new(graph: Graph, decay: Decay, max_pairs: PairCount) -> Search {
  Search { graph, decay, narrowed: Map(), frontier: Frontier.new(max_pairs) }
}

// The best bounds so far on any pair's score.
pub fn Search.known(self, a: u32, b: u32) -> Bounds {
  initial = initial_bounds(@graph, @decay, a, b)
  if initial.width() == 0 { return initial }
  @narrowed.get(Pair.of(a, b)) else initial
}

// Makes a pair one of those that the search is for.
pub fn Search.add_target(edit self, pair: Pair) {
  if @known(pair.low, pair.high).width() == 0 { return }
  @frontier.offer(@graph, pair, 1.0)

  // Two hubs may have too many neighbor pairs to expand, but their shared sources are cheap to
  // find.
  shared = @graph.shared_sources(pair.low, pair.high).size * scale
  count = @graph.neighbor_pair_count(pair.low, pair.high)
  floor = decayed_mean(Total { lower: shared, upper: shared }, count, @decay).lower
  _ = @narrow(pair, Bounds { lower: floor, upper: 1 })
}

// Expands more pairs, and then sweeps for as long as that does much for the targets. Returns false
// once there's nothing more to learn.
pub fn Search.advance(edit self, targets: [Pair]) -> Bool {
  var has_progressed = @frontier.grow(@graph, @decay)
  loop {
    width_before = @total_width(targets)
    if @sweep() { has_progressed = true }
    if (width_before - @total_width(targets)) <= width_before.div(64, :floor) {
      return has_progressed
    }
  }
}

fn Search.total_width(self, pairs: [Pair]) -> Fraction {
  pairs.sum(pair => @known(pair.low, pair.high).width())
}

// Narrows each expanded pair once, and returns whether any changed. The newest go first, so that
// what's learned far away reaches the targets in the same sweep.
fn Search.sweep(edit self) -> Bool {
  var has_changed = false
  for at in reverse 0..@frontier.expanded.size {
    pair = @frontier.expanded[at]
    if @known(pair.low, pair.high).width() == 0 { continue }
    if @narrow(pair, @from_neighbors(pair.low, pair.high)) { has_changed = true }
  }

  has_changed
}

// Applies SimRank's equation to what's known of a pair's neighbor pairs.
fn Search.from_neighbors(self, a: u32, b: u32) -> Bounds {
  var total = Total {}
  for j in @graph.sources[b] {
    for i in @graph.sources[a] { total = total.plus(Total.of(@known(i, j))) }
  }

  decayed_mean(total, @graph.neighbor_pair_count(a, b), @decay)
}

// Returns whether these bounds told us anything new.
pub fn Search.narrow(edit self, pair: Pair, bounds: Bounds) -> Bool {
  before = @known(pair.low, pair.high)
  after = intersection(before, bounds)
  @narrowed[pair] = after
  after != before
}
