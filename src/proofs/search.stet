// Why a search ends, and why only its budget or rounding can then have left a target wide.

part of search

spec fn Search.width_of(self, pair: Pair) -> Score { @cell(pair.low, pair.high).width() }

pub spec fn Search.lower_of(self, pair: Pair) -> Score { @cell(pair.low, pair.high).lower }

// This falls whenever a pair is expanded, or an expanded one is narrowed.
pub spec fn Search.work_left(self) -> Int {
  opaque

  claim result >= 0

  (@frontier.budget - @frontier.expanded.size) * (scale + 1)
    + @frontier.expanded.sum(pair => @width_of(pair).units)
}

proof fn narrowing_is_work(before: Search, after: Search, pairs: [Pair]) {
  require every pair in pairs { after.width_of(pair).units <= before.width_of(pair).units }

  spec gain =
    pairs.sum(pair => before.width_of(pair).units) - pairs.sum(pair => after.width_of(pair).units)
  claim gain >= 0,
    every pair in pairs {
      before.width_of(pair).units - after.width_of(pair).units <= gain
    }

  if pairs.size > 0 { narrowing_is_work(before, after, pairs[..pairs.size - 1]) }
}

proof fn growing_is_work(before: Search, after: Search) {
  require before.frontier.expanded.is_prefix_of(after.frontier.expanded)
  require before.frontier.budget == after.frontier.budget
  require every pair in before.frontier.expanded {
    after.width_of(pair).units == before.width_of(pair).units
  }

  claim after.work_left() + after.frontier.expanded.size
    <= before.work_left() + before.frontier.expanded.size

  spec added = after.frontier.expanded[before.frontier.expanded.size..]
  sum_same(
    before.frontier.expanded,
    pair => after.width_of(pair).units,
    pair => before.width_of(pair).units,
  )
  sum_join(before.frontier.expanded, added, pair => after.width_of(pair).units)
}

// Whether the search is working on this pair, or already knows its exact score.
pub spec fn Search.tracks(self, pair: Pair) -> Bool {
  @graph.has(pair.high) and (@frontier.has_seen(pair) or @width_of(pair) == 0)
}

pub spec fn Search.tracks_all_of(self, earlier: Search) -> Bool {
  every pair: Pair {
    if earlier.tracks(pair) { @tracks(pair) }
  }
}

spec fn Search.has_widths_of(self, earlier: Search) -> Bool {
  every pair: Pair { @width_of(pair) == earlier.width_of(pair) }
}

spec fn Search.is_no_wider_than(self, earlier: Search) -> Bool {
  every pair: Pair { @width_of(pair) <= earlier.width_of(pair) }
}

pub spec fn Search.is_no_lower_than(self, earlier: Search) -> Bool {
  every pair: Pair { @lower_of(pair) >= earlier.lower_of(pair) }
}

// Whether only rounding keeps the bounds of the tracked pairs apart.
pub spec fn Search.has_converged(self) -> Bool {
  every pair: Pair {
    if @tracks(pair) { is_rounding(@width_of(pair), @decay) }
  }
}

spec fn Search.widest(self, pairs: [Pair]) -> Score {
  opaque

  claim every pair in pairs { @width_of(pair) <= result }
  claim result == 0 or any pair in pairs { @width_of(pair) == result }

  last = pairs.last() else return 0
  max(@widest(pairs[..pairs.size - 1]), @width_of(last))
}

spec fn Search.has_neighbors_within(self, a: u32, b: u32, widest: Score) -> Bool {
  @graph.has(a) and @graph.has(b) and every i in @graph.sources[a] {
    every j in @graph.sources[b] { @cell(i, j).width() <= widest }
  }
}

proof fn neighbors_are_within(search: Search, pair: Pair, widest: Score) {
  require search.frontier.is_exhausted(), search.frontier.expanded.has(pair)
  require every other in search.frontier.expanded { search.width_of(other) <= widest }
  claim search.has_neighbors_within(pair.low, pair.high, widest)

  prove every i in search.graph.sources[pair.low] {
    every j in search.graph.sources[pair.high] { search.cell(i, j).width() <= widest }
  } by {
    prove search.frontier.has_seen(Pair.of(i, j))
    prove search.cell(i, j).width() == search.width_of(Pair.of(i, j))
  }
}

// The widest pair has shrunk too, and yet is as wide as it was.
proof fn stuck_at_rounding(search: Search, widest: Score) {
  require search.frontier.is_exhausted()
  require widest == 0 or any pair in search.frontier.expanded { search.width_of(pair) == widest }
  require every pair in search.frontier.expanded {
    search.width_of(pair) <= widest and has_shrunk(search.width_of(pair), widest, search.decay)
  }

  claim search.has_converged()
}

pub proof fn converged_is_narrow(search: Search, a: u32, b: u32, tolerance: Score) {
  require search.graph.has(a), search.graph.has(b), search.tracks(Pair.of(a, b))
  claim if search.has_converged() {
    search.known(a, b).width() <= tolerance or is_rounding(tolerance, search.decay)
  }

  claim if search.has_converged() { is_rounding(search.known(a, b).width(), search.decay) }
}
