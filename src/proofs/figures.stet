// Why a shared figure is the same both ways around, and is never above the true score.

part of figures

spec fn are_marks(marks: [Bool], graph: Graph, nodes: [u32]) -> Bool {
  marks.size == graph.sources.size and every node: u32 {
    if node < marks.size { marks[node] == nodes.has(node) }
  }
}

pub proof fn figure_is_mutual(graph: Graph, decay: Decay, a: Int, b: Int) {
  require graph.has(a), graph.has(b)
  claim shared_figure(graph, decay, a, b) == shared_figure(graph, decay, b, a)

  sharing_is_mutual(graph.sources[a], graph.sources[b])
}

// The true score is at least the shared figure, and so is any right upper bound.
pub proof fn figure_fits(graph: Graph, decay: Decay, a: Int, b: Int, bounds: Bounds) {
  require graph.has(a), graph.has(b), is_right(graph, decay, a, b, bounds)
  claim 0 <= shared_figure(graph, decay, a, b) <= bounds.upper.units

  spec shared = graph.sources[b].count(source => graph.sources[a].has(source))
  if not graph.is_open(a, b) { return }
  spec figure = figure_of(graph, decay, u32(a), u32(b), shared)
  right_bounds_overlap(graph, decay, a, b, bounds, Bounds { lower: figure, upper: 1 })
}

// A mean of the neighbor pairs' lower bounds counts the shared sources among them.
pub proof fn mean_reaches_figure(
  graph: Graph,
  decay: Decay,
  a: Int,
  b: Int,
  lower: fn(u32, u32) -> Int,
  mean: Score,
) {
  require graph.is_open(a, b)

  spec to_a = graph.sources[a]
  spec to_b = graph.sources[b]
  spec total = to_b.sum(j => to_a.sum(i => lower(i, j)))

  require every i in to_a {
    every j in to_b { lower(i, j) >= 0 and (i != j or lower(i, j) == scale) }
  }

  require total * decay.units < (mean.units + 1) * (to_a.size * to_b.size) * scale

  claim mean.units >= shared_figure(graph, decay, a, b)

  diagonal_sum(to_a, to_b, lower, scale)
  scaled_le(to_b.count(source => to_a.has(source)) * scale, total, decay.units)
}
