// Why initial bounds enclose the true scores, and still do after SimRank's equation is applied to
// them, or they're intersected or widened. Wrong bounds don't.

part of truth

pub proof fn definition_at(truth: Truth, graph: Graph, decay: Decay, a: Int, b: Int) {
  require truth.solves(graph, decay), 0 <= a < graph.sources.size, 0 <= b < graph.sources.size
  claim truth.denominator > 0, 0 <= truth.at(a, b) <= scale * truth.denominator
  claim truth.holds_at(graph, decay, a, b)
}

pub spec fn Truth.is_total_within(
  self,
  firsts: [u32],
  seconds: [u32],
  lower: Int,
  upper: Int,
) -> Bool {
  lower * @denominator <= @total(firsts, seconds) <= upper * @denominator
}

proof fn total_within(
  truth: Truth,
  firsts: [u32],
  seconds: [u32],
  lower: fn(u32, u32) -> Int,
  upper: fn(u32, u32) -> Int,
) {
  require every i in firsts {
    every j in seconds {
      lower(i, j) * truth.denominator <= truth.at(i, j) <= upper(i, j) * truth.denominator
    }
  }

  claim truth.is_total_within(
    firsts,
    seconds,
    seconds.sum(j => firsts.sum(i => lower(i, j))),
    seconds.sum(j => firsts.sum(i => upper(i, j))),
  )

  spec factor = truth.denominator
  prove every j in seconds {
    firsts.sum(i => lower(i, j)) * factor
      <= firsts.sum(i => truth.at(i, j))
      <= firsts.sum(i => upper(i, j)) * factor
  } by {
    sum_within(firsts, factor, i => lower(i, j), i => truth.at(i, j), i => upper(i, j))
  }

  sum_within(
    seconds,
    factor,
    j => firsts.sum(i => lower(i, j)),
    j => firsts.sum(i => truth.at(i, j)),
    j => firsts.sum(i => upper(i, j)),
  )
}

pub proof fn own_total(truth: Truth, graph: Graph, decay: Decay, nodes: [u32]) {
  require truth.solves(graph, decay), are_below(nodes, graph.sources.size)
  claim truth.total(nodes, nodes) >= nodes.size * (scale * truth.denominator)

  diagonal_sum(nodes, nodes, (i, j) => truth.at(i, j), scale * truth.denominator)
}

proof fn mean_within(
  truth: Truth,
  graph: Graph,
  decay: Decay,
  a: Int,
  b: Int,
  lower: Int,
  upper: Int,
  mean: Bounds,
) {
  require truth.solves(graph, decay), graph.is_open(a, b)
  require truth.is_total_within(graph.sources[a], graph.sources[b], lower, upper)
  require is_decayed_mean(mean, lower, upper, graph.sources[a].size * graph.sources[b].size, decay)
  claim truth.is_within(a, b, mean)

  spec divisor = graph.sources[a].size * graph.sources[b].size * scale
  spec total = truth.total(graph.sources[a], graph.sources[b])
  spec factor = truth.denominator
  definition_at(truth, graph, decay, a, b)
  scaled_le(total, upper * factor, decay.units)
  scaled_le(mean.lower.units * divisor, lower * decay.units, factor)
}

// If the bounds of a pair's neighbor pairs are right, then so is their decayed mean.
pub proof fn mean_encloses(
  graph: Graph,
  decay: Decay,
  a: Int,
  b: Int,
  known: fn(u32, u32) -> Bounds,
  mean: Bounds,
) {
  require graph.is_open(a, b)
  require every i in graph.sources[a] {
    every j in graph.sources[b] { encloses(graph, decay, i, j, known(i, j)) }
  }

  require is_decayed_mean(
    mean,
    graph.sources[b].sum(j => graph.sources[a].sum(i => known(i, j).lower.units)),
    graph.sources[b].sum(j => graph.sources[a].sum(i => known(i, j).upper.units)),
    graph.sources[a].size * graph.sources[b].size,
    decay,
  )
  claim encloses(graph, decay, a, b, mean)

  spec to_a = graph.sources[a]
  spec to_b = graph.sources[b]
  spec lower = to_b.sum(j => to_a.sum(i => known(i, j).lower.units))
  spec upper = to_b.sum(j => to_a.sum(i => known(i, j).upper.units))
  prove every truth: Truth {
    if truth.solves(graph, decay) { truth.is_within(a, b, mean) }
  } by {
    total_within(
      truth,
      to_a,
      to_b,
      (i, j) => known(i, j).lower.units,
      (i, j) => known(i, j).upper.units,
    )
    mean_within(truth, graph, decay, a, b, lower, upper, mean)
  }

  one_way_encloses(graph, decay, a, b, mean)
}

pub proof fn initial_bounds_enclose(graph: Graph, decay: Decay, a: Int, b: Int) {
  require 0 <= a < graph.sources.size, 0 <= b < graph.sources.size
  claim if a == b { encloses(graph, decay, a, b, Bounds.exactly(1)) }
  claim if a != b and not graph.is_open(a, b) { encloses(graph, decay, a, b, Bounds.exactly(0)) }
  claim if graph.is_open(a, b) { encloses(graph, decay, a, b, Bounds.at_most(decay)) } by {
    spec to_a = graph.sources[a]
    sum_bounds(to_a, _ => scale, scale, scale)
    mean_encloses(graph, decay, a, b, (_, _) => Bounds.at_most(1), Bounds.at_most(decay))
  }
}

// Right bounds on one pair have its true score in common.
pub proof fn right_bounds_overlap(
  graph: Graph,
  decay: Decay,
  a: Int,
  b: Int,
  first: Bounds,
  second: Bounds,
) {
  require encloses(graph, decay, a, b, first), encloses(graph, decay, a, b, second)
  claim first.overlaps(second)

  spec truth = true_scores(graph, decay)
  prove truth.is_within(a, b, first) and truth.is_within(a, b, second)
  scaled_le(first.lower.units, second.upper.units, truth.denominator)
  scaled_le(second.lower.units, first.upper.units, truth.denominator)
}

pub proof fn intersection_is_right(
  graph: Graph,
  decay: Decay,
  a: Int,
  b: Int,
  first: Bounds,
  second: Bounds,
  both: Bounds,
) {
  require is_right(graph, decay, a, b, first), encloses(graph, decay, a, b, second)
  require both.lower == max(first.lower, second.lower), both.upper == min(first.upper, second.upper)
  claim is_right(graph, decay, a, b, both), is_right(graph, decay, b, a, both)
}

pub proof fn widening_encloses(
  graph: Graph,
  decay: Decay,
  a: Int,
  b: Int,
  bounds: Bounds,
  wider: Bounds,
) {
  require wider.lower <= bounds.lower, bounds.upper <= wider.upper
  claim if encloses(graph, decay, a, b, bounds) { encloses(graph, decay, a, b, wider) }
}

// Any bounds would pass if a slip in the definition left it with no solution. This shows that wrong
// ones don't, on a cycle where s = 0.5 * (1 + s) / 2, and so s is a third.
pub proof fn wrong_bounds_are_refused(graph: Graph) {
  require graph.sources == [[0], [0, 1]]
  claim not encloses(graph, 0.5, 0, 1, Bounds.at_most(0.333333333))
  claim not encloses(graph, 0.5, 0, 1, Bounds { lower: 0.333333334, upper: 1 })

  spec truth = Truth { numerators: [[3 * scale, scale], [scale, 3 * scale]], denominator: 3 }
  prove truth.solves(graph, 0.5)  // This is the solution that both bounds miss.
}
