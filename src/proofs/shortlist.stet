// What it means for a shortlist to have the best neighbor pairs.

part of shortlist

spec fn NeighborPair.sources(self) -> (u32, u32) { (@source_of_a, @source_of_b) }

pub spec fn are_distinct(pairs: [NeighborPair]) -> Bool {
  pairs.all_distinct(pair => pair.sources())
}

pub spec fn has_pair(pairs: [NeighborPair], i: u32, j: u32) -> Bool {
  any pair in pairs { pair.source_of_a == i and pair.source_of_b == j }
}

spec fn are_falling(pairs: [NeighborPair]) -> Bool {
  every at, pair in pairs {
    every earlier in 0..at { pairs[earlier].score.lower >= pair.score.lower }
  }
}

// Whether this pair is among the best, or else doesn't belong there.
spec fn NeighborPair.was_considered(self, best: [NeighborPair], count: Int) -> Bool {
  opaque
  @score.lower == 0
    or best.has(self)
    or best.count(pair => pair.score.lower >= @score.lower) >= count
}

pub proof fn left_out_is_no_better(other: NeighborPair, best: [NeighborPair], count: Int) {
  require best.size <= count, other.was_considered(best, count)
  claim if other.score.lower > 0 and not best.has(other) {
    best.size == count and every pair in best { pair.score.lower >= other.score.lower }
  }
}

// Whether it was offered the pairs that are done, with their known bounds, and no others.
spec fn Shortlist.was_offered_just(
  self,
  known: fn(u32, u32) -> Bounds?,
  is_done: fn(u32, u32) -> Bool,
) -> Bool {
  (every pair in @offered {
    is_done(pair.source_of_a, pair.source_of_b)
      and known(pair.source_of_a, pair.source_of_b) == pair.score
  })
    and every i: u32 {
      every j: u32 {
        if is_done(i, j) and known(i, j) is some(score) {
          @offered.has(NeighborPair { source_of_a: i, source_of_b: j, score })
        }
      }
    }
}

// Whether it was offered every pair of one node from each list, and then cut back to `count`.
pub spec fn Shortlist.is_best_of(
  self,
  to_a: [u32],
  to_b: [u32],
  count: Int,
  known: fn(u32, u32) -> Bounds?,
) -> Bool {
  @count == count
    and @best.size <= count
    and are_falling(@best)
    and @was_offered_just(known, (i, j) => to_a.has(i) and to_b.has(j))
}
