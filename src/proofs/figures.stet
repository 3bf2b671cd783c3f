// Why a shared figure is the same both ways around, and is never above the true score.

part of figures

spec fn are_marks(marks: [Bool], graph: Graph, nodes: [u32]) -> Bool {
  marks.size == graph.sources.size and every node: u32 {
    if node < marks.size { marks[node] == nodes.has(node) }
  }
}

pub proof fn figure_is_mutual(graph: Graph, decay: Decay, a: Int, b: Int) {
  require graph.has(a), graph.has(b)
  claim shared_figure(graph, decay, a, b) == shared_figure(graph, decay, b, a)

  sharing_is_mutual(graph.sources[a], graph.sources[b])
}

proof fn shared_floor_within(
  truth: Truth,
  graph: Graph,
  decay: Decay,
  a: Int,
  b: Int,
  shared: Int,
  floor: Score,
) {
  require truth.solves(graph, decay), graph.is_open(a, b)
  require shared <= graph.sources[b].count(source => graph.sources[a].has(source)) * scale
  require floor.units * (graph.sources[a].size * graph.sources[b].size) * scale
    <= shared * decay.units
  claim truth.is_within(a, b, Bounds { lower: floor, upper: 1 })

  spec to_a = graph.sources[a]
  spec to_b = graph.sources[b]
  spec divisor = to_a.size * to_b.size * scale
  definition_at(truth, graph, decay, a, b)
  diagonal_sum(to_a, to_b, (i, j) => truth.at(i, j), scale * truth.denominator)
  scaled_le(shared, to_b.count(source => to_a.has(source)) * scale, truth.denominator)
  scaled_le(shared * truth.denominator, truth.total(to_a, to_b), decay.units)
  scaled_le(floor.units * truth.denominator, truth.at(a, b), divisor)
}

// A pair scores at least what its shared sources add, which is `shared` units before the mean.
proof fn shared_floor_encloses(
  graph: Graph,
  decay: Decay,
  a: Int,
  b: Int,
  shared: Int,
  floor: Score,
) {
  require graph.is_open(a, b)
  require shared <= graph.sources[b].count(source => graph.sources[a].has(source)) * scale
  require floor.units * (graph.sources[a].size * graph.sources[b].size) * scale
    <= shared * decay.units
  claim encloses(graph, decay, a, b, Bounds { lower: floor, upper: 1 })

  spec bounds = Bounds { lower: floor, upper: 1 }
  prove every truth: Truth {
    if truth.solves(graph, decay) { truth.is_within(a, b, bounds) }
  } by {
    shared_floor_within(truth, graph, decay, a, b, shared, floor)
  }

  one_way_encloses(graph, decay, a, b, bounds)
}

// The true score is at least the shared figure, and so is any right upper bound.
pub proof fn figure_fits(graph: Graph, decay: Decay, a: Int, b: Int, bounds: Bounds) {
  require graph.has(a), graph.has(b), is_right(graph, decay, a, b, bounds)
  claim 0 <= shared_figure(graph, decay, a, b) <= bounds.upper.units

  spec shared = graph.sources[b].count(source => graph.sources[a].has(source))
  if not graph.is_open(a, b) { return }
  spec figure = figure_of(graph, decay, u32(a), u32(b), shared)
  right_bounds_overlap(graph, decay, a, b, bounds, Bounds { lower: figure, upper: 1 })
}

// A mean of the neighbor pairs' lower bounds counts the shared sources among them.
pub proof fn mean_reaches_figure(
  graph: Graph,
  decay: Decay,
  a: Int,
  b: Int,
  lower: fn(u32, u32) -> Int,
  mean: Score,
) {
  require graph.is_open(a, b)

  spec to_a = graph.sources[a]
  spec to_b = graph.sources[b]
  spec total = to_b.sum(j => to_a.sum(i => lower(i, j)))

  require every i in to_a {
    every j in to_b { lower(i, j) >= 0 and (i != j or lower(i, j) == scale) }
  }

  require total * decay.units < (mean.units + 1) * (to_a.size * to_b.size) * scale

  claim mean.units >= shared_figure(graph, decay, a, b)

  diagonal_sum(to_a, to_b, lower, scale)
  scaled_le(to_b.count(source => to_a.has(source)) * scale, total, decay.units)
}
