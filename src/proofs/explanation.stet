// Why an explanation has the best neighbor pairs.

part of explanation

spec fn NeighborPair.sources(self) -> (u32, u32) { (@source_of_a, @source_of_b) }

spec fn are_distinct(pairs: [NeighborPair]) -> Bool { pairs.all_distinct(pair => pair.sources()) }

spec fn are_falling(pairs: [NeighborPair]) -> Bool {
  every at, pair in pairs {
    every earlier in 0..at { pairs[earlier].score.lower >= pair.score.lower }
  }
}

// Whether this pair is among the best, or else doesn't belong there.
spec fn NeighborPair.was_weighed(self, best: [NeighborPair], count: Int) -> Bool {
  opaque
  @score.lower == 0
    or best.has(self)
    or best.count(pair => pair.score.lower >= @score.lower) >= count
}

spec fn were_weighed(
  firsts: [u32],
  seconds: [u32],
  known: fn(u32, u32) -> Bounds?,
  best: [NeighborPair],
  count: Int,
) -> Bool {
  every i in firsts {
    every j in seconds {
      if known(i, j) is some(score) {
        NeighborPair { source_of_a: i, source_of_b: j, score }.was_weighed(best, count)
      }
    }
  }
}

proof fn left_out(weighed: NeighborPair, best: [NeighborPair], count: Int) {
  require best.size <= count, weighed.was_weighed(best, count)
  claim if weighed.score.lower > 0 and not best.has(weighed) {
    best.size == count and every pair in best { pair.score.lower >= weighed.score.lower }
  }
}

spec fn has_pair(pairs: [NeighborPair], i: u32, j: u32) -> Bool {
  any pair in pairs { pair.source_of_a == i and pair.source_of_b == j }
}

// Whether these are the pairs so far that may score above zero, each once.
spec fn are_chances(
  chances: [(u32, u32)],
  known: fn(u32, u32) -> Bounds?,
  is_done: fn(u32, u32) -> Bool,
) -> Bool {
  chances.all_distinct(pair => pair) and every i: u32 {
    every j: u32 {
      chances.has((i, j)) == (is_done(i, j) and known(i, j) is some(score) and score.upper > 0)
    }
  }
}

// Counting the pairs that may score above zero shows whether any of them is left out.
proof fn all_chances_are_listed(listed: [NeighborPair], chances: [(u32, u32)]) {
  require are_distinct(listed), chances.all_distinct(pair => pair)
  require every pair in listed { chances.has(pair.sources()) }
  claim (chances.size <= listed.size) == every pair in chances { has_pair(listed, pair.0, pair.1) }

  pigeonhole(listed, pair => pair.sources(), chances)
  if every pair in chances { has_pair(listed, pair.0, pair.1) } {
    pigeonhole(chances, pair => pair, listed.map(pair => pair.sources()))
  }
}
