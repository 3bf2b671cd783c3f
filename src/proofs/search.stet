// Why a search ends.

part of search

spec fn Search.width_of(self, pair: Pair) -> Int {
  claim 0 <= result <= scale

  @cell(pair.low, pair.high).upper.units - @cell(pair.low, pair.high).lower.units
}

// This falls whenever a pair is expanded, or an expanded one is narrowed.
pub spec fn Search.work_left(self) -> Int {
  opaque

  claim result >= 0

  (@frontier.budget - @frontier.expanded.size) * (scale + 1)
    + @frontier.expanded.sum(pair => @width_of(pair))
}

proof fn narrowing_is_work(before: Search, after: Search, pairs: [Pair]) {
  require every pair in pairs { after.width_of(pair) <= before.width_of(pair) }

  spec gain = pairs.sum(pair => before.width_of(pair)) - pairs.sum(pair => after.width_of(pair))
  claim gain >= 0, every pair in pairs { before.width_of(pair) - after.width_of(pair) <= gain }

  if pairs.size > 0 { narrowing_is_work(before, after, pairs[..pairs.size - 1]) }
}

proof fn growing_is_work(before: Search, after: Search) {
  require before.frontier.expanded.is_prefix_of(after.frontier.expanded)
  require before.frontier.budget == after.frontier.budget
  require every pair in before.frontier.expanded { after.width_of(pair) == before.width_of(pair) }
  claim after.work_left() + after.frontier.expanded.size
    <= before.work_left() + before.frontier.expanded.size

  spec added = after.frontier.expanded[before.frontier.expanded.size..]
  sum_same(before.frontier.expanded, pair => after.width_of(pair), pair => before.width_of(pair))
  sum_join(before.frontier.expanded, added, pair => after.width_of(pair))
  sum_bounds(added, pair => after.width_of(pair), 0, scale)
}
