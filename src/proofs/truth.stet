// Why initial bounds are right, and why SimRank's equation takes right bounds to right bounds.

part of truth

pub proof fn definition_at(truth: Truth, graph: Graph, decay: Decay, a: Int, b: Int) {
  require truth.solves(graph, decay), 0 <= a < graph.sources.size, 0 <= b < graph.sources.size
  claim truth.denominator > 0, 0 <= truth.at(a, b) <= scale * truth.denominator
  claim truth.holds_at(graph, decay, a, b)
}

// Bounds on each term give bounds on the sum.
proof fn sum_within(
  nodes: [u32],
  factor: Int,
  lower: fn(u32) -> Int,
  term: fn(u32) -> Int,
  upper: fn(u32) -> Int,
) {
  require every node in nodes { lower(node) * factor <= term(node) <= upper(node) * factor }
  claim nodes.sum(lower) * factor <= nodes.sum(term) <= nodes.sum(upper) * factor

  sum_scaled(nodes, factor, lower, node => lower(node) * factor)
  sum_scaled(nodes, factor, upper, node => upper(node) * factor)
  sum_le(nodes, node => lower(node) * factor, term)
  sum_le(nodes, term, node => upper(node) * factor)
}

pub spec fn Truth.is_total_within(
  self,
  firsts: [u32],
  seconds: [u32],
  lower: Int,
  upper: Int,
) -> Bool {
  lower * @denominator <= @total(firsts, seconds) <= upper * @denominator
}

proof fn total_within(
  truth: Truth,
  firsts: [u32],
  seconds: [u32],
  lower: fn(u32, u32) -> Int,
  upper: fn(u32, u32) -> Int,
) {
  require every i in firsts {
    every j in seconds {
      lower(i, j) * truth.denominator <= truth.at(i, j) <= upper(i, j) * truth.denominator
    }
  }

  claim truth.is_total_within(
    firsts,
    seconds,
    seconds.sum(j => firsts.sum(i => lower(i, j))),
    seconds.sum(j => firsts.sum(i => upper(i, j))),
  )

  spec factor = truth.denominator
  prove every j in seconds {
    firsts.sum(i => lower(i, j)) * factor
      <= firsts.sum(i => truth.at(i, j))
      <= firsts.sum(i => upper(i, j)) * factor
  } by {
    sum_within(firsts, factor, i => lower(i, j), i => truth.at(i, j), i => upper(i, j))
  }

  sum_within(
    seconds,
    factor,
    j => firsts.sum(i => lower(i, j)),
    j => firsts.sum(i => truth.at(i, j)),
    j => firsts.sum(i => upper(i, j)),
  )
}

spec fn Truth.transposed(self, size: Int) -> Truth {
  Truth {
    numerators: range_list(0, size).map(a => range_list(0, size).map(b => @at(b, a))),
    denominator: @denominator,
  }
}

proof fn transposed_total(truth: Truth, other: Truth, firsts: [u32], seconds: [u32]) {
  require every i in firsts {
    every j in seconds { other.at(i, j) == truth.at(j, i) }
  }

  claim other.total(firsts, seconds) == truth.total(seconds, firsts)
}

proof fn transposed_solves(truth: Truth, other: Truth, graph: Graph, decay: Decay) {
  require truth.solves(graph, decay), other == truth.transposed(graph.sources.size)
  claim other.solves(graph, decay)
  claim every a in 0..graph.sources.size {
    every b in 0..graph.sources.size { other.at(a, b) == truth.at(b, a) }
  }

  spec size = graph.sources.size

  prove every a in 0..size {
    every b in 0..size {
      0 <= other.at(a, b) <= scale * other.denominator and other.holds_at(graph, decay, a, b)
    }
  } by {
    transposed_total(truth, other, graph.sources[a], graph.sources[b])
  }
}

// Swapping every pair of a solution gives a solution, so bounds on (a, b) hold for (b, a) too.
pub proof fn one_way_encloses(graph: Graph, decay: Decay, a: Int, b: Int, bounds: Bounds) {
  require 0 <= a < graph.sources.size, 0 <= b < graph.sources.size
  require every truth: Truth {
    if truth.solves(graph, decay) { truth.is_within(a, b, bounds) }
  }

  claim encloses(graph, decay, a, b, bounds)

  prove every truth: Truth {
    if truth.solves(graph, decay) { truth.is_within(b, a, bounds) }
  } by {
    spec other = truth.transposed(graph.sources.size)
    transposed_solves(truth, other, graph, decay)
  }
}

// A sum over pairs is at least what the pairs of a node with itself add up to.
pub proof fn diagonal_sum(firsts: [u32], seconds: [u32], term: fn(u32, u32) -> Int, one: Int) {
  require every i in firsts {
    every j in seconds { term(i, j) >= 0 and (i != j or term(i, j) == one) }
  }

  claim seconds.sum(j => firsts.sum(i => term(i, j))) >= seconds.count(j => firsts.has(j)) * one

  if seconds.last() is some(last) { diagonal_sum(firsts, seconds[..seconds.size - 1], term, one) }
}

pub proof fn total_le(
  firsts: [u32],
  seconds: [u32],
  small: fn(u32, u32) -> Int,
  large: fn(u32, u32) -> Int,
) {
  require every i in firsts {
    every j in seconds { small(i, j) <= large(i, j) }
  }

  claim seconds.sum(j => firsts.sum(i => small(i, j)))
    <= seconds.sum(j => firsts.sum(i => large(i, j)))

  if seconds.last() is some(last) {
    total_le(firsts, seconds[..seconds.size - 1], small, large)
    sum_le(firsts, i => small(i, last), i => large(i, last))
  }
}

pub proof fn total_scaled(firsts: [u32], seconds: [u32], factor: Int, term: fn(u32, u32) -> Int) {
  claim seconds.sum(j => firsts.sum(i => term(i, j) * factor))
    == seconds.sum(j => firsts.sum(i => term(i, j))) * factor

  if seconds.last() is some(last) {
    total_scaled(firsts, seconds[..seconds.size - 1], factor, term)
  }
}

// Whether a pair's lower bound is no more than those of its neighbor pairs account for.
pub spec fn is_supported(
  graph: Graph,
  decay: Decay,
  a: Int,
  b: Int,
  lower: Int,
  lower_of: fn(u32, u32) -> Int,
) -> Bool {
  opaque
  if not graph.is_open(a, b) { return true }
  (to_a, to_b) = (graph.sources[a], graph.sources[b])
  lower * (to_a.size * to_b.size) * scale
    <= to_b.sum(j => to_a.sum(i => lower_of(i, j))) * decay.units
}

pub proof fn support_grows(
  graph: Graph,
  decay: Decay,
  a: Int,
  b: Int,
  lower: Int,
  before: fn(u32, u32) -> Int,
  after: fn(u32, u32) -> Int,
) {
  require is_supported(graph, decay, a, b, lower, before)
  require every i: u32 {
    every j: u32 {
      if graph.has(i) and graph.has(j) { before(i, j) <= after(i, j) }
    }
  }

  claim is_supported(graph, decay, a, b, lower, after)

  if not graph.is_open(a, b) { return }
  spec to_a = graph.sources[a]
  spec to_b = graph.sources[b]
  total_le(to_a, to_b, before, after)
}

pub proof fn support_is_mutual(
  graph: Graph,
  decay: Decay,
  a: Int,
  b: Int,
  lower: Int,
  lower_of: fn(u32, u32) -> Int,
) {
  require every i: u32 {
    every j: u32 { lower_of(i, j) == lower_of(j, i) }
  }

  claim is_supported(graph, decay, a, b, lower, lower_of)
    == is_supported(graph, decay, b, a, lower, lower_of)

  if not graph.is_open(a, b) { return }
  spec to_a = graph.sources[a]
  spec to_b = graph.sources[b]
  sum_by_rows_or_columns(
    to_a,
    to_b,
    lower_of,
    i => to_b.sum(j => lower_of(j, i)),
    j => to_a.sum(i => lower_of(i, j)),
  )
}

proof fn sum_gains(nodes: [u32], small: fn(u32) -> Int, large: fn(u32) -> Int) {
  require every node in nodes { small(node) <= large(node) }
  claim nodes.sum(small) <= nodes.sum(large)
  claim every node in nodes {
    large(node) - small(node) <= nodes.sum(large) - nodes.sum(small)
  }

  if nodes.size > 0 { sum_gains(nodes[..nodes.size - 1], small, large) }
}

// If no pair's term falls, their total gains at least what any one of them does.
pub proof fn total_gains(
  firsts: [u32],
  seconds: [u32],
  small: fn(u32, u32) -> Int,
  large: fn(u32, u32) -> Int,
  first: u32,
  second: u32,
) {
  require firsts.has(first), seconds.has(second)
  require every i in firsts {
    every j in seconds { small(i, j) <= large(i, j) }
  }

  claim large(first, second) - small(first, second)
    <= seconds.sum(j => firsts.sum(i => large(i, j)))
      - seconds.sum(j => firsts.sum(i => small(i, j)))

  prove every j in seconds { firsts.sum(i => small(i, j)) <= firsts.sum(i => large(i, j)) } by {
    sum_le(firsts, i => small(i, j), i => large(i, j))
  }

  sum_gains(firsts, i => small(i, second), i => large(i, second))
}

pub proof fn own_total(truth: Truth, graph: Graph, decay: Decay, nodes: [u32]) {
  require truth.solves(graph, decay), are_below(nodes, graph.sources.size)
  claim truth.total(nodes, nodes) >= nodes.size * (scale * truth.denominator)

  diagonal_sum(nodes, nodes, (i, j) => truth.at(i, j), scale * truth.denominator)
}

pub proof fn scaled_le(small: Int, large: Int, factor: Int) {
  require factor >= 0
  claim if small <= large { small * factor <= large * factor }
  claim if factor > 0 and small * factor <= large * factor { small <= large }
}

proof fn mean_within(
  truth: Truth,
  graph: Graph,
  decay: Decay,
  a: Int,
  b: Int,
  lower: Int,
  upper: Int,
  mean: Bounds,
) {
  require truth.solves(graph, decay), graph.is_open(a, b)
  require truth.is_total_within(graph.sources[a], graph.sources[b], lower, upper)
  require is_decayed_mean(mean, lower, upper, graph.sources[a].size * graph.sources[b].size, decay)
  claim truth.is_within(a, b, mean)

  spec divisor = graph.sources[a].size * graph.sources[b].size * scale
  spec total = truth.total(graph.sources[a], graph.sources[b])
  spec factor = truth.denominator
  definition_at(truth, graph, decay, a, b)
  scaled_le(total, upper * factor, decay.units)
  scaled_le(mean.lower.units * divisor, lower * decay.units, factor)
}

// If the bounds of a pair's neighbor pairs are right, then so is their decayed mean.
pub proof fn mean_encloses(
  graph: Graph,
  decay: Decay,
  a: Int,
  b: Int,
  known: fn(u32, u32) -> Bounds,
  mean: Bounds,
) {
  require graph.is_open(a, b)
  require every i in graph.sources[a] {
    every j in graph.sources[b] { encloses(graph, decay, i, j, known(i, j)) }
  }

  require is_decayed_mean(
    mean,
    graph.sources[b].sum(j => graph.sources[a].sum(i => known(i, j).lower.units)),
    graph.sources[b].sum(j => graph.sources[a].sum(i => known(i, j).upper.units)),
    graph.sources[a].size * graph.sources[b].size,
    decay,
  )
  claim encloses(graph, decay, a, b, mean)

  spec to_a = graph.sources[a]
  spec to_b = graph.sources[b]
  spec lower = to_b.sum(j => to_a.sum(i => known(i, j).lower.units))
  spec upper = to_b.sum(j => to_a.sum(i => known(i, j).upper.units))
  prove every truth: Truth {
    if truth.solves(graph, decay) { truth.is_within(a, b, mean) }
  } by {
    total_within(
      truth,
      to_a,
      to_b,
      (i, j) => known(i, j).lower.units,
      (i, j) => known(i, j).upper.units,
    )
    mean_within(truth, graph, decay, a, b, lower, upper, mean)
  }

  one_way_encloses(graph, decay, a, b, mean)
}

// Whether SimRank's step could give this width, from neighbor pairs that are at most `widest` wide.
pub spec fn has_shrunk(width: Score, widest: Score, decay: Decay) -> Bool {
  (width.units - 2) * scale < widest.units * decay.units
}

pub proof fn mean_shrinks(
  to_a: [u32],
  to_b: [u32],
  decay: Decay,
  known: fn(u32, u32) -> Bounds,
  widest: Score,
  mean: Bounds,
) {
  require to_a.size > 0, to_b.size > 0
  require every i in to_a {
    every j in to_b { known(i, j).width() <= widest }
  }

  spec lower = to_b.sum(j => to_a.sum(i => known(i, j).lower.units))
  spec upper = to_b.sum(j => to_a.sum(i => known(i, j).upper.units))
  spec count = to_a.size * to_b.size

  require is_tight_mean(mean, lower, upper, count, decay)

  claim has_shrunk(mean.width(), widest, decay)

  prove every j in to_b {
    to_a.sum(i => known(i, j).upper.units) - to_a.sum(i => known(i, j).lower.units)
      <= widest.units * to_a.size
  } by {
    sums_are_close(to_a, i => known(i, j).lower.units, i => known(i, j).upper.units, widest.units)
  }

  sums_are_close(
    to_b,
    j => to_a.sum(i => known(i, j).lower.units),
    j => to_a.sum(i => known(i, j).upper.units),
    widest.units * to_a.size,
  )
  scaled_le(upper - lower, widest.units * count, decay.units)
}

proof fn sums_are_close(nodes: [u32], small: fn(u32) -> Int, large: fn(u32) -> Int, gap: Int) {
  require every node in nodes { large(node) - small(node) <= gap }
  claim nodes.sum(large) - nodes.sum(small) <= gap * nodes.size

  if nodes.size > 0 { sums_are_close(nodes[..nodes.size - 1], small, large, gap) }
}

pub proof fn initial_bounds_enclose(graph: Graph, decay: Decay, a: Int, b: Int) {
  require 0 <= a < graph.sources.size, 0 <= b < graph.sources.size
  claim if a == b { encloses(graph, decay, a, b, Bounds.exactly(1)) }
  claim if a != b and not graph.is_open(a, b) { encloses(graph, decay, a, b, Bounds.exactly(0)) }
  claim if graph.is_open(a, b) { encloses(graph, decay, a, b, Bounds.at_most(decay)) } by {
    spec to_a = graph.sources[a]
    sum_bounds(to_a, _ => scale, scale, scale)
    mean_encloses(graph, decay, a, b, (_, _) => Bounds.at_most(1), Bounds.at_most(decay))
  }
}

// Right bounds on one pair have its true score in common.
pub proof fn right_bounds_overlap(
  graph: Graph,
  decay: Decay,
  a: Int,
  b: Int,
  first: Bounds,
  second: Bounds,
) {
  require encloses(graph, decay, a, b, first), encloses(graph, decay, a, b, second)
  claim first.overlaps(second)

  spec truth = true_scores(graph, decay)
  prove truth.is_within(a, b, first) and truth.is_within(a, b, second)
  scaled_le(first.lower.units, second.upper.units, truth.denominator)
  scaled_le(second.lower.units, first.upper.units, truth.denominator)
}

pub proof fn intersection_is_right(
  graph: Graph,
  decay: Decay,
  a: Int,
  b: Int,
  first: Bounds,
  second: Bounds,
  both: Bounds,
) {
  require is_right(graph, decay, a, b, first), encloses(graph, decay, a, b, second)
  require both.lower == max(first.lower, second.lower), both.upper == min(first.upper, second.upper)
  claim is_right(graph, decay, a, b, both), is_right(graph, decay, b, a, both)
}

proof fn shared_floor_within(
  truth: Truth,
  graph: Graph,
  decay: Decay,
  a: Int,
  b: Int,
  shared: Int,
  floor: Score,
) {
  require truth.solves(graph, decay), graph.is_open(a, b)
  require shared <= graph.sources[b].count(source => graph.sources[a].has(source)) * scale
  require floor.units * (graph.sources[a].size * graph.sources[b].size) * scale
    <= shared * decay.units
  claim truth.is_within(a, b, Bounds { lower: floor, upper: 1 })

  spec to_a = graph.sources[a]
  spec to_b = graph.sources[b]
  spec divisor = to_a.size * to_b.size * scale
  definition_at(truth, graph, decay, a, b)
  diagonal_sum(to_a, to_b, (i, j) => truth.at(i, j), scale * truth.denominator)
  scaled_le(shared, to_b.count(source => to_a.has(source)) * scale, truth.denominator)
  scaled_le(shared * truth.denominator, truth.total(to_a, to_b), decay.units)
  scaled_le(floor.units * truth.denominator, truth.at(a, b), divisor)
}

// A pair scores at least what its shared sources add, which is `shared` units before the mean.
pub proof fn shared_floor_encloses(
  graph: Graph,
  decay: Decay,
  a: Int,
  b: Int,
  shared: Int,
  floor: Score,
) {
  require graph.is_open(a, b)
  require shared <= graph.sources[b].count(source => graph.sources[a].has(source)) * scale
  require floor.units * (graph.sources[a].size * graph.sources[b].size) * scale
    <= shared * decay.units
  claim encloses(graph, decay, a, b, Bounds { lower: floor, upper: 1 })

  spec bounds = Bounds { lower: floor, upper: 1 }
  prove every truth: Truth {
    if truth.solves(graph, decay) { truth.is_within(a, b, bounds) }
  } by {
    shared_floor_within(truth, graph, decay, a, b, shared, floor)
  }

  one_way_encloses(graph, decay, a, b, bounds)
}

// Any bounds would pass if a slip in the definition left it with no solution. This shows that wrong
// ones don't, on a cycle where s = 0.5 * (1 + s) / 2, and so s is a third.
pub proof fn wrong_bounds_are_refused(graph: Graph) {
  require graph.sources == [[0], [0, 1]]
  claim not encloses(graph, 0.5, 0, 1, Bounds.at_most(0.333333333))
  claim not encloses(graph, 0.5, 0, 1, Bounds { lower: 0.333333334, upper: 1 })

  spec truth = Truth { numerators: [[3 * scale, scale], [scale, 3 * scale]], denominator: 3 }
  prove truth.solves(graph, 0.5)  // This is the solution that both bounds miss.
}

pub proof fn widening_encloses(
  graph: Graph,
  decay: Decay,
  a: Int,
  b: Int,
  bounds: Bounds,
  wider: Bounds,
) {
  require wider.lower <= bounds.lower, bounds.upper <= wider.upper
  claim if encloses(graph, decay, a, b, bounds) { encloses(graph, decay, a, b, wider) }
}
