// Why bounds on a pair's true score hold both ways around.

part of truth

spec fn Truth.transposed(self, size: Int) -> Truth {
  Truth {
    numerators: range_list(0, size).map(a => range_list(0, size).map(b => @at(b, a))),
    denominator: @denominator,
  }
}

proof fn transposed_total(truth: Truth, other: Truth, firsts: [u32], seconds: [u32]) {
  require every i in firsts {
    every j in seconds { other.at(i, j) == truth.at(j, i) }
  }

  claim other.total(firsts, seconds) == truth.total(seconds, firsts)
}

proof fn transposed_solves(truth: Truth, other: Truth, graph: Graph, decay: Decay) {
  require truth.solves(graph, decay), other == truth.transposed(graph.sources.size)
  claim other.solves(graph, decay)
  claim every a in 0..graph.sources.size {
    every b in 0..graph.sources.size { other.at(a, b) == truth.at(b, a) }
  }

  spec size = graph.sources.size

  prove every a in 0..size {
    every b in 0..size {
      0 <= other.at(a, b) <= scale * other.denominator and other.holds_at(graph, decay, a, b)
    }
  } by {
    transposed_total(truth, other, graph.sources[a], graph.sources[b])
  }
}

// Swapping every pair of a solution gives a solution, so bounds on (a, b) hold for (b, a) too.
pub proof fn one_way_encloses(graph: Graph, decay: Decay, a: Int, b: Int, bounds: Bounds) {
  require 0 <= a < graph.sources.size, 0 <= b < graph.sources.size
  require every truth: Truth {
    if truth.solves(graph, decay) { truth.is_within(a, b, bounds) }
  }

  claim encloses(graph, decay, a, b, bounds)

  prove every truth: Truth {
    if truth.solves(graph, decay) { truth.is_within(b, a, bounds) }
  } by {
    spec other = truth.transposed(graph.sources.size)
    transposed_solves(truth, other, graph, decay)
  }
}
