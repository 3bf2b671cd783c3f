// Scores every pair of a small graph.
//
// Each pair starts with bounds that are certainly right, and each sweep narrows them by SimRank's
// equation. So the bounds are right whenever the sweeps stop.

part proofs/matrix

import ./bounds { Bounds, Decay, Score, Total, decayed_mean, intersection, is_decayed_mean }
import ./digraph { Graph, initial_bounds }
import ./truth { encloses, intersection_is_right, is_right, mean_encloses }

// Whether the rows have right bounds for every pair, and the same ones both ways around.
pub spec fn are_right(rows: [List<Bounds>], graph: Graph, decay: Decay) -> Bool {
  rows.size == graph.sources.size
    and (every row in rows { row.size == rows.size })
    and every a in 0..rows.size {
      every b in 0..rows.size {
        is_right(graph, decay, a, b, rows[a][b]) and rows[a][b] == rows[b][a]
      }
    }
}

// Returns a row of bounds for each node. They are narrowed to the tolerance, or else as far as
// rounding allows.
pub fn solve(graph: Graph, decay: Decay, tolerance: Score) -> List<List<Bounds>> {
  claim are_right(result, graph, decay)

  size = graph.node_count()
  var rows = List.filled_by(
    size,
    a => List.filled_by(size, b => initial_bounds(graph, decay, u32(a), u32(b))),
  )
  while max_width(rows) > tolerance {
    if not sweep(edit rows, graph, decay) { break }
  }

  rows
}

pub fn max_width(rows: [List<Bounds>]) -> Score {
  var widest: Score = 0
  for row in rows {
    for bounds in row { widest = max(widest, bounds.width()) }
  }

  widest
}

// Narrows each pair once, and returns whether any changed.
fn sweep(edit rows: List<List<Bounds>>, graph: Graph, decay: Decay) -> Bool {
  proved require are_right(rows, graph, decay)
  claim are_right(rows, graph, decay)

  var has_changed = false
  for a in 0..rows.size {
    if narrow_row(edit rows, graph, decay, a) { has_changed = true }
  }

  has_changed
}

// Narrows the pairs of `a` with each lower node, and returns whether any changed. Those pairs share
// their sums over a's sources, which brings a sweep's cost from edges^2 down to nodes * edges.
fn narrow_row(edit rows: List<List<Bounds>>, graph: Graph, decay: Decay, a: Size) -> Bool {
  proved require are_right(rows, graph, decay)
  claim are_right(rows, graph, decay)

  if graph.sources[a].is_empty() { return false }
  columns = column_totals(rows, graph.sources[a])
  spec summed = rows

  var has_changed = false
  for b in 0..a {
    invariant are_right(rows, graph, decay)

    before = rows[a][b]
    if before.width() == 0 { continue }

    total = sum_columns(columns, graph.sources[b])
    mean = decayed_mean(total, graph.neighbor_pair_count(a, b), decay)
    after = intersection(before, mean)
    proof mean_of_columns(summed, graph, decay, a, b, columns, mean)
    proof intersection_is_right(graph, decay, a, b, before, mean, after)
    if after != before {
      rows[a][b] = after
      rows[b][a] = after
      has_changed = true
    }
  }

  has_changed
}

fn sum_columns(columns: [Total], nodes: [u32]) -> Total {
  claim result.lower == nodes.sum(j => columns[j].lower)
  claim result.upper == nodes.sum(j => columns[j].upper)

  var total = Total {}
  for node in nodes { total = total.plus(columns[node]) }
  total
}

// Adds up the rows of the given nodes.
fn column_totals(rows: [List<Bounds>], nodes: [u32]) -> List<Total> {
  claim are_column_totals(result, rows, nodes)

  var totals = List.filled(rows.size, Total {})
  for node in nodes { add_row(edit totals, rows[node]) }

  totals
}

fn add_row(edit totals: [Total], row: [Bounds]) {
  require totals.size == row.size

  claim every j, total in totals { total.lower == (old totals)[j].lower + row[j].lower.units }
  claim every j, total in totals { total.upper == (old totals)[j].upper + row[j].upper.units }

  for column, bounds in row { totals[column] = totals[column].plus(Total.of(bounds)) }
}
