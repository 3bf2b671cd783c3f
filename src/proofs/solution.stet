// Why every graph has true scores. Without that, any bounds at all would count as right.
//
// The equations are solved one at a time, while each unsolved pair is held at 0 or 1. To solve one
// more, hold it at 0, where it's too low, and then at 1, where it's too high. The equations are
// linear, so some blend of those two tables fits this pair, and every blend fits the earlier ones.

part of truth

// How far a pair's score is above what its equation asks for.
spec fn Truth.excess(self, graph: Graph, decay: Decay, a: Int, b: Int) -> Int {
  opaque
  if a == b { return @at(a, b) - scale * @denominator }
  if not graph.is_open(a, b) { return @at(a, b) }
  (to_a, to_b) = (graph.sources[a], graph.sources[b])
  @at(a, b) * (to_a.size * to_b.size) * scale - decay.units * @total(to_a, to_b)
}

spec fn Truth.is_in_range(self, size: Int) -> Bool {
  @denominator > 0 and every a in 0..size {
    every b in 0..size { 0 <= @at(a, b) <= scale * @denominator }
  }
}

// Whether the equations of `solved` hold, and the other pairs score 1 if in `ones`, or else 0.
spec fn Truth.solves_some(
  self,
  graph: Graph,
  decay: Decay,
  solved: [(Int, Int)],
  ones: [(Int, Int)],
) -> Bool {
  @is_in_range(graph.sources.size) and every a in 0..graph.sources.size {
    every b in 0..graph.sources.size {
      if solved.has((a, b)) {
        @excess(graph, decay, a, b) == 0
      } else {
        @at(a, b) == if ones.has((a, b)) { scale * @denominator } else { 0 }
      }
    }
  }
}

spec fn held(size: Int, ones: [(Int, Int)]) -> Truth {
  opaque

  claim result.denominator == 1
  claim every a in 0..size {
    every b in 0..size {
      result.at(a, b) == if ones.has((a, b)) { scale } else { 0 }
    }
  }

  nodes = range_list(0, size)
  Truth {
    numerators: nodes.map(a => nodes.map(b => if ones.has((a, b)) { scale } else { 0 })),
    denominator: 1,
  }
}

spec fn Truth.is_blend(self, size: Int, m: Int, low: Truth, n: Int, high: Truth) -> Bool {
  @denominator == m * low.denominator + n * high.denominator and every a in 0..size {
    every b in 0..size { @at(a, b) == m * low.at(a, b) + n * high.at(a, b) }
  }
}

spec fn blend(size: Int, m: Int, low: Truth, n: Int, high: Truth) -> Truth {
  opaque

  claim result.is_blend(size, m, low, n, high)

  nodes = range_list(0, size)
  Truth {
    numerators: nodes.map(a => nodes.map(b => m * low.at(a, b) + n * high.at(a, b))),
    denominator: m * low.denominator + n * high.denominator,
  }
}

spec fn partial_solution(
  graph: Graph,
  decay: Decay,
  solved: [(Int, Int)],
  ones: [(Int, Int)],
) -> Truth {
  decreases solved.size

  (a, b) = solved.last() else return held(graph.sources.size, ones)
  earlier = solved[..solved.size - 1]
  low = partial_solution(graph, decay, earlier, ones.filter(pair => pair != (a, b)))
  high = partial_solution(graph, decay, earlier, ones + [(a, b)])
  shortfall = -low.excess(graph, decay, a, b)
  if shortfall == 0 { return low }
  blend(graph.sources.size, high.excess(graph, decay, a, b), low, shortfall, high)
}

proof fn excess_of_blend(
  graph: Graph,
  decay: Decay,
  both: Truth,
  m: Int,
  low: Truth,
  n: Int,
  high: Truth,
  a: Int,
  b: Int,
) {
  require both.is_blend(graph.sources.size, m, low, n, high)
  require 0 <= a < graph.sources.size, 0 <= b < graph.sources.size
  claim both.excess(graph, decay, a, b)
    == m * low.excess(graph, decay, a, b) + n * high.excess(graph, decay, a, b)

  spec to_a = graph.sources[a]
  spec to_b = graph.sources[b]
  prove every j in to_b {
    to_a.sum(i => both.at(i, j))
      == m * to_a.sum(i => low.at(i, j)) + n * to_a.sum(i => high.at(i, j))
  } by {
    sum_of_blend(to_a, i => both.at(i, j), m, i => low.at(i, j), n, i => high.at(i, j))
  }

  sum_of_blend(
    to_b,
    j => to_a.sum(i => both.at(i, j)),
    m,
    j => to_a.sum(i => low.at(i, j)),
    n,
    j => to_a.sum(i => high.at(i, j)),
  )
}

proof fn excess_at_ends(truth: Truth, graph: Graph, decay: Decay, a: Int, b: Int) {
  require truth.is_in_range(graph.sources.size)
  claim if truth.at(a, b) == 0 { truth.excess(graph, decay, a, b) <= 0 }
  claim if truth.at(a, b) == scale * truth.denominator { truth.excess(graph, decay, a, b) >= 0 }

  if not graph.is_open(a, b) { return }
  spec to_a = graph.sources[a]
  spec to_b = graph.sources[b]
  total_in_range(to_a, to_b, (i, j) => truth.at(i, j), scale * truth.denominator)
}

proof fn blend_is_in_range(size: Int, both: Truth, m: Int, low: Truth, n: Int, high: Truth) {
  require both.is_blend(size, m, low, n, high), m >= 0, n > 0
  require low.is_in_range(size), high.is_in_range(size)
  claim both.is_in_range(size)
}

proof fn partial_solution_solves(
  graph: Graph,
  decay: Decay,
  solved: [(Int, Int)],
  ones: [(Int, Int)],
) {
  require every pair in solved {
    0 <= pair.0 < graph.sources.size and 0 <= pair.1 < graph.sources.size
  }

  claim partial_solution(graph, decay, solved, ones).solves_some(graph, decay, solved, ones)
  decreases solved.size

  if solved.size == 0 { return }
  spec size = graph.sources.size
  spec a = solved[solved.size - 1].0
  spec b = solved[solved.size - 1].1
  spec earlier = solved[..solved.size - 1]
  spec others = ones.filter(pair => pair != (a, b))
  spec low = partial_solution(graph, decay, earlier, others)
  spec high = partial_solution(graph, decay, earlier, ones + [(a, b)])
  partial_solution_solves(graph, decay, earlier, others)
  partial_solution_solves(graph, decay, earlier, ones + [(a, b)])

  spec m = high.excess(graph, decay, a, b)
  spec n = -low.excess(graph, decay, a, b)
  if n == 0 { return }

  spec both = blend(size, m, low, n, high)
  prove not earlier.has((a, b))
  excess_at_ends(low, graph, decay, a, b)
  excess_at_ends(high, graph, decay, a, b)
  blend_is_in_range(size, both, m, low, n, high)
  prove every i in 0..size {
    every j in 0..size {
      if solved.has((i, j)) { both.excess(graph, decay, i, j) == 0 }
    }
  } by {
    excess_of_blend(graph, decay, both, m, low, n, high, i, j)
    if i == a and j == b {
      // The blend was chosen so that this pair's two excesses cancel.
      prove low.excess(graph, decay, i, j) == -n and high.excess(graph, decay, i, j) == m
    } else {
      // Both tables fit an earlier pair, so any blend of them does.
      prove earlier.has((i, j))
      prove low.excess(graph, decay, i, j) == 0 and high.excess(graph, decay, i, j) == 0
    }
  }

  prove both.solves_some(graph, decay, solved, ones)
}

spec fn node_pairs(size: Int) -> [(Int, Int)] {
  opaque

  claim every pair in result { 0 <= pair.0 < size and 0 <= pair.1 < size }
  claim every a in 0..size {
    every b in 0..size { result.has((a, b)) }
  }

  range_list(0, size).flat_map(a => range_list(0, size).map(b => (a, b)))
}
