// Why a sweep keeps the matrix right.

part of matrix

// `columns` was added up from `rows` as they were before this row's changes.
proof fn mean_of_columns(
  rows: [List<Bounds>],
  graph: Graph,
  decay: Decay,
  a: Int,
  b: Int,
  columns: [Total],
  mean: Bounds,
) {
  require are_right(rows, graph, decay), graph.is_open(a, b)
  require are_column_totals(columns, rows, graph.sources[a])
  require is_decayed_mean(
    mean,
    graph.sources[b].sum(j => columns[j].lower),
    graph.sources[b].sum(j => columns[j].upper),
    graph.sources[a].size * graph.sources[b].size,
    decay,
  )
  claim encloses(graph, decay, a, b, mean)

  spec to_a = graph.sources[a]
  spec to_b = graph.sources[b]
  sum_same(to_b, j => columns[j].lower, j => to_a.sum(i => cell(rows, i, j).lower.units))
  sum_same(to_b, j => columns[j].upper, j => to_a.sum(i => cell(rows, i, j).upper.units))
  mean_encloses(graph, decay, a, b, (i, j) => cell(rows, i, j), mean)
}

spec fn cell(rows: [List<Bounds>], a: Int, b: Int) -> Bounds {
  if 0 <= a < rows.size and 0 <= b < rows[a].size { rows[a][b] } else { Bounds.at_most(1) }
}

spec fn are_column_totals(totals: [Total], rows: [List<Bounds>], nodes: [u32]) -> Bool {
  totals.size == rows.size and every j, total in totals {
    total.lower == nodes.sum(i => cell(rows, i, j).lower.units)
      and total.upper == nodes.sum(i => cell(rows, i, j).upper.units)
  }
}

// A sweep that changes anything lowers this, so the sweeps come to an end.
spec fn total_width(rows: [List<Bounds>]) -> Int {
  claim result >= 0

  rows.sum(row => row.sum(bounds => bounds.upper.units - bounds.lower.units))
}
