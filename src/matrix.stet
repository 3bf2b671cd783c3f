// Scores every pair of a small graph.
//
// Each pair starts with bounds that are certainly right, and each sweep narrows them by SimRank's
// equation. So the bounds are right whenever the sweeps stop.

import ./bounds { Bounds, Decay, Score, Total, decayed_mean, intersection }
import ./digraph { Graph, initial_bounds }

// Returns a row of bounds for each node. They are narrowed to the tolerance, or else as far as
// rounding allows.
pub fn solve(graph: Graph, decay: Decay, tolerance: Score) -> List<List<Bounds>> {
  size = graph.node_count()
  var rows = List.filled_by(
    size,
    a => List.filled_by(size, b => initial_bounds(graph, decay, u32(a), u32(b))),
  )
  while max_width(rows) > tolerance {
    if not sweep(edit rows, graph, decay) { break }
  }

  rows
}

pub fn max_width(rows: [List<Bounds>]) -> Score {
  var widest: Score = 0
  for row in rows {
    for bounds in row { widest = max(widest, bounds.width()) }
  }

  widest
}

// Narrows each pair once, and returns whether any changed.
fn sweep(edit rows: List<List<Bounds>>, graph: Graph, decay: Decay) -> Bool {
  var has_changed = false
  for a in 0..rows.size {
    if narrow_row(edit rows, graph, decay, a) { has_changed = true }
  }

  has_changed
}

// Narrows the pairs of `a` with each lower node, and returns whether any changed. Those pairs share
// their sums over a's sources, which brings a sweep's cost from edges^2 down to nodes * edges.
fn narrow_row(edit rows: List<List<Bounds>>, graph: Graph, decay: Decay, a: Size) -> Bool {
  if graph.sources[a].is_empty() { return false }
  columns = column_totals(rows, graph.sources[a])

  var has_changed = false
  for b in 0..a {
    before = rows[a][b]
    if before.width() == 0 { continue }

    total = Total.over(graph.sources[b], source => columns[source])
    after = intersection(before, decayed_mean(total, graph.neighbor_pair_count(a, b), decay))
    if after != before {
      rows[a][b] = after
      rows[b][a] = after
      has_changed = true
    }
  }

  has_changed
}

// Adds up the rows of the given nodes.
fn column_totals(rows: [List<Bounds>], nodes: [u32]) -> List<Total> {
  var totals = List.filled(rows.size, Total {})
  for node in nodes { add_row(edit totals, rows[node]) }
  totals
}

fn add_row(edit totals: [Total], row: [Bounds]) {
  require totals.size == row.size

  for column, bounds in row { totals[column] = totals[column].plus(Total.of(bounds)) }
}
