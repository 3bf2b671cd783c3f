// Times `all_pairs` of citation graphs under several numberings, and fails if one of them takes
// over three times as long as newest first. test/numbering.sh runs it.

import random
import simrank { AllPairs, Decay, Graph }

// The articles are numbered oldest first.
data Citations { title: Text, size: Size, edges: List<(Int, Int)>, decay: Decay }

data Wrong { what: Text }

fn chain(size: Size) -> Citations {
  edges =
    List.filled_by(size - 1, at => (at + 1, at)) + List.filled_by(size - 2, at => (at + 2, at))
  Citations { title: "A chain of {size}", size, edges, decay: 0.95 }
}

// Each article cites five, on average 100 back.
fn recent(size: Size) -> Citations {
  var rng = random.new(1), edges = List<(Int, Int)>()
  for article in 1..size {
    for _ in 0..5 {
      edges.push((article, article - 1 - rng.below(min(article, 200))))
    }
  }

  Citations { title: "{size} that cite recent ones", size, edges, decay: 0.8 }
}

fn Citations.with_mutual(take self, pairs: [(Int, Int)]) -> Citations {
  @title.add(", with {pairs.size} pairs that cite each other")
  for (a, b) in pairs { @edges += [(a, b), (b, a)] }
  self
}

// Scores all pairs with each article renamed, and returns the time that it took.
fn Citations.time(self, names: [Int], check: fn(AllPairs, [Int]) -> Bool) -> Duration {
  graph = Graph.from_edges(@size, @edges.map(edge => (names[edge.0], names[edge.1])))
  start = Clock.monotonic()
  pairs = simrank.all_pairs(graph, @decay)
  taken = Clock.monotonic() - start
  if pairs.max_width() > 0.0001 or not check(pairs, names) { fail Wrong { what: "the bounds" } }
  taken
}

fn Citations.compare(self, check: fn(AllPairs, [Int]) -> Bool) {
  newest_first = List.filled_by(@size, node => @size - 1 - node)
  var best = @time(newest_first, check)
  Console.print("{@title}: {best.ms()} ms newest first")
  for step in [1, 7919] {
    names = List.filled_by(@size, node => node * step % @size)
    var taken = @time(names, check)

    // The machine may have become busier, so both get another try.
    if taken > best * 3 {
      (best, taken) = (@time(newest_first, check), @time(names, check))
    }

    Console.print("  {taken.ms()} ms with each number times {step}")
    if taken > best * 3 { fail Wrong { what: "the time" } }
  }
}

fn holds(pairs: AllPairs, a: Int, b: Int, expected: F64) -> Bool {
  bounds = pairs.score(a, b) catch _ { return false }
  F64(bounds.lower) - 1e-10 <= expected <= F64(bounds.upper) + 1e-10
}

fn main() {
  // Articles far apart that cite each other put nearly all the others on one cycle.
  var rng = random.new(1)
  for citations in [chain(2000), recent(2000)] {
    citations.with_mutual(List.filled_by(3, _ => (rng.below(2000), rng.below(2000))))
      .compare((_, _) => true)
  }

  chain(4000)
    .with_mutual(List.filled_by(8, at => (250 + 500 * at, 251 + 500 * at)))
    .compare((_, _) => true)

  chain(10_000).compare(
    (pairs, names) => holds(pairs, names[0], names[1], 0.6345120047)
      and holds(pairs, names[9996], names[9997], 0.3503125)
      and pairs.max_width() < 0.00000004
  )
}
