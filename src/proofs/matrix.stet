// Why a sweep keeps the matrix right, and why the sweeps end only once its bounds are narrow.

part of matrix

// `columns` was added up from `rows` as they were before this row's changes.
proof fn mean_of_columns(
  rows: [List<Bounds>],
  graph: Graph,
  decay: Decay,
  a: Int,
  b: Int,
  columns: [Total],
  mean: Bounds,
  widest: Score,
) {
  require are_right(rows, graph, decay), graph.is_open(a, b)
  require are_column_totals(columns, rows, graph.sources[a])
  require every row in rows {
    every bounds in row { bounds.width() <= widest }
  }

  spec to_a = graph.sources[a]
  spec to_b = graph.sources[b]
  spec lower = to_b.sum(j => columns[j].lower)
  spec upper = to_b.sum(j => columns[j].upper)

  require is_decayed_mean(mean, lower, upper, to_a.size * to_b.size, decay)
  require is_tight_mean(mean, lower, upper, to_a.size * to_b.size, decay)

  claim encloses(graph, decay, a, b, mean), has_shrunk(mean.width(), widest, decay)

  sum_same(to_b, j => columns[j].lower, j => to_a.sum(i => cell(rows, i, j).lower.units))
  sum_same(to_b, j => columns[j].upper, j => to_a.sum(i => cell(rows, i, j).upper.units))
  mean_encloses(graph, decay, a, b, (i, j) => cell(rows, i, j), mean)
  mean_shrinks(to_a, to_b, decay, (i, j) => cell(rows, i, j), widest, mean)
}

spec fn cell(rows: [List<Bounds>], a: Int, b: Int) -> Bounds {
  if 0 <= a < rows.size and 0 <= b < rows[a].size { rows[a][b] } else { Bounds.at_most(1) }
}

spec fn are_column_totals(totals: [Total], rows: [List<Bounds>], nodes: [u32]) -> Bool {
  totals.size == rows.size and every j, total in totals {
    total.lower == nodes.sum(i => cell(rows, i, j).lower.units)
      and total.upper == nodes.sum(i => cell(rows, i, j).upper.units)
  }
}

// A sweep that changes anything lowers this, so the sweeps come to an end.
spec fn total_width(rows: [List<Bounds>]) -> Int {
  claim result >= 0

  rows.sum(row => row.sum(bounds => bounds.upper.units - bounds.lower.units))
}

spec fn row_has_shrunk(
  rows: [List<Bounds>],
  a: Int,
  end: Int,
  widest: Score,
  decay: Decay,
) -> Bool {
  every b in 0..end { has_shrunk(cell(rows, a, b).width(), widest, decay) }
}

proof fn pairs_fit(graph: Graph, a: Int, b: Int) {
  require graph.is_open(a, b)
  claim if is_small(graph) {
    graph.sources[a].size * graph.sources[b].size <= max_pair_count
  }
}

// The widest pair has shrunk too, and yet is as wide as it was.
proof fn stuck_at_rounding(rows: [List<Bounds>], graph: Graph, decay: Decay, widest: Score) {
  require are_right(rows, graph, decay)
  require every a in 0..rows.size { row_has_shrunk(rows, a, a, widest, decay) }
  require widest == 0 or any row in rows {
    any bounds in row { bounds.width() == widest }
  }

  claim is_rounding(widest, decay)
}

spec fn is_rearranged(moved: [List<Bounds>], rows: [List<Bounds>], numbers: [u32]) -> Bool {
  moved.size <= numbers.size and every a, row in moved {
    row.size == numbers.size
      and every b, bounds in row { bounds == cell(rows, numbers[a], numbers[b]) }
  }
}

proof fn rearranged_are_right(
  rows: [List<Bounds>],
  moved: [List<Bounds>],
  graph: Graph,
  renumbered: Graph,
  decay: Decay,
  order: [u32],
  numbers: [u32],
) {
  require renumbered.renumbers(graph, order), are_positions(numbers, order)
  require are_right(rows, renumbered, decay)
  require is_rearranged(moved, rows, numbers), moved.size == numbers.size
  claim are_right(moved, graph, decay)

  prove every a in 0..moved.size {
    every b in 0..moved.size { is_right(graph, decay, a, b, moved[a][b]) }
  } by {
    renumbered_is_right(graph, renumbered, order, decay, numbers[a], numbers[b], moved[a][b])
  }
}
