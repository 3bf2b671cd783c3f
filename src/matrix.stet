// Scores every pair of a small graph.
//
// Each pair starts with bounds that are certainly right, and each sweep narrows them by SimRank's
// equation. So the bounds are right whenever the sweeps stop.

part proofs/matrix

import ./bounds {
  Bounds, Decay, Score, Total, decayed_mean, intersection, is_decayed_mean, is_rounding,
  is_tight_mean, max_pair_count,
}
import ./digraph { Graph, are_below, are_positions, initial_bounds, positions_in }
import ./ordering { sources_first }
import ./proofs/shrinking { has_shrunk, mean_shrinks }
import ./truth {
  encloses, intersection_is_right, is_right, mean_encloses, renumbered_is_right,
  right_bounds_overlap,
}

// Whether the rows have right bounds for every pair, and the same ones both ways around.
pub spec fn are_right(rows: [List<Bounds>], graph: Graph, decay: Decay) -> Bool {
  rows.size == graph.sources.size
    and (every row in rows { row.size == rows.size })
    and every a in 0..rows.size {
      every b in 0..rows.size {
        is_right(graph, decay, a, b, rows[a][b]) and rows[a][b] == rows[b][a]
      }
    }
}

// Whether no two nodes can have more neighbor pairs than a Total holds. That's up to 94,868 nodes.
pub spec fn is_small(graph: Graph) -> Bool {
  graph.sources.size * graph.sources.size <= max_pair_count
}

// Returns a row of bounds for each node. They are narrowed to the tolerance, or else as far as
// rounding allows.
pub fn solve(graph: Graph, decay: Decay, tolerance: Score) -> List<List<Bounds>> {
  claim are_right(result, graph, decay)
  claim if is_small(graph) {
    max_width(result) <= tolerance or is_rounding(max_width(result), decay)
  }

  // A sweep goes by node number, so with sources first, it takes just one if there are no cycles.
  // Renumbering is faster than sweeping out of order, which would jump about in memory.
  order = sources_first(graph)
  numbers = positions_in(order)
  renumbered = graph.renumbered(order, numbers)
  rows = solve_by_number(renumbered, decay, tolerance)
  spec solved = rows
  restored = rearranged(rows, numbers)
  proof rearranged_are_right(solved, restored, graph, renumbered, decay, order, numbers)
  restored
}

// Gives each pair the bounds that its nodes' numbers have. Each old row is freed as it's used,
// since a second matrix would double the memory.
fn rearranged(take rows: List<List<Bounds>>, numbers: [u32]) -> List<List<Bounds>> {
  proved require are_below(numbers, rows.size), numbers.all_distinct(number => number)
  proved require every row in rows { row.size == rows.size }
  claim is_rearranged(result, old rows, numbers) and result.size == numbers.size

  var moved = List<List<Bounds>>()
  for at, a in numbers {
    invariant every later in at..numbers.size { rows[numbers[later]] == (old rows)[numbers[later]] }

    row = replace(edit rows[a], [])
    moved.push(numbers.map(b => row[b]))
  }

  moved
}

fn solve_by_number(graph: Graph, decay: Decay, tolerance: Score) -> List<List<Bounds>> {
  claim are_right(result, graph, decay)
  claim if is_small(graph) {
    max_width(result) <= tolerance or is_rounding(max_width(result), decay)
  }

  var rows = List.filled_by(graph.sources.size, a => initial_row(graph, decay, u32(a)))
  while max_width(rows) > tolerance {
    decreases total_width(rows)

    if not sweep(edit rows, graph, decay) { break }
  }

  rows
}

fn initial_row(graph: Graph, decay: Decay, a: u32) -> List<Bounds> {
  require graph.has(a)

  claim result.size == graph.sources.size
  claim every b, bounds in result { bounds == initial_bounds(graph, decay, a, u32(b)) }

  List.filled_by(graph.sources.size, b => initial_bounds(graph, decay, a, u32(b)))
}

pub fn max_width(rows: [List<Bounds>]) -> Score {
  claim every row in rows {
    every bounds in row { bounds.width() <= result }
  }

  claim result == 0 or any row in rows {
    any bounds in row { bounds.width() == result }
  }

  var widest: Score = 0
  for row in rows {
    for bounds in row { widest = max(widest, bounds.width()) }
  }

  widest
}

// Narrows each pair once, and returns whether any changed.
fn sweep(edit rows: List<List<Bounds>>, graph: Graph, decay: Decay) -> Bool {
  proved require are_right(rows, graph, decay)
  claim are_right(rows, graph, decay)
  claim total_width(rows) + Int(result) <= total_width(old rows)
  claim if is_small(graph) and not result { is_rounding(max_width(rows), decay) } by {
    stuck_at_rounding(rows, graph, decay, max_width(old rows))
  }

  var has_changed = false
  for a in 0..rows.size {
    invariant has_changed or rows == old rows
    invariant if is_small(graph) and not has_changed {
      every done in 0..a { row_has_shrunk(rows, done, done, max_width(old rows), decay) }
    }

    if narrow_row(edit rows, graph, decay, a) { has_changed = true }
  }

  has_changed
}

// Narrows the pairs of `a` with each lower node, and returns whether any changed. Those pairs share
// their sums over a's sources, which brings a sweep's cost from edges^2 down to nodes * edges.
fn narrow_row(edit rows: List<List<Bounds>>, graph: Graph, decay: Decay, a: Size) -> Bool {
  proved require are_right(rows, graph, decay), graph.has(a)
  claim are_right(rows, graph, decay)
  claim total_width(rows) + Int(result) <= total_width(old rows)
  claim result or rows == old rows
  claim if is_small(graph) and not result { row_has_shrunk(rows, a, a, max_width(old rows), decay) }

  if graph.sources[a].is_empty() { return false }
  columns = column_totals(rows, graph.sources[a])
  spec summed = rows

  var has_changed = false
  for b in 0..a {
    invariant are_right(rows, graph, decay)
    invariant total_width(rows) + Int(has_changed) <= total_width(summed)
    invariant has_changed or rows == summed
    invariant if is_small(graph) and not has_changed {
      row_has_shrunk(summed, a, b, max_width(summed), decay)
    }

    before = rows[a][b]
    if before.width() == 0 { continue }

    // Two hubs that have more neighbor pairs than a Total can hold keep their initial bounds.
    count = graph.neighbor_pair_count(a, b)
    proof pairs_fit(graph, a, b)
    if count > max_pair_count { continue }

    total = sum_columns(columns, graph.sources[b], proof_only(graph.sources[a].size))
    mean = decayed_mean(total, count, decay)
    proof mean_of_columns(summed, graph, decay, a, b, columns, mean, max_width(summed))
    proof right_bounds_overlap(graph, decay, a, b, before, mean)
    after = intersection(before, mean)
    proof intersection_is_right(graph, decay, a, b, before, mean, after)
    if after != before {
      rows[a][b] = after
      rows[b][a] = after
      has_changed = true
    }
  }

  has_changed
}

fn sum_columns(columns: [Total], nodes: [u32], height: ProofOnly<Size>) -> Total {
  proved require are_below(nodes, columns.size), height * nodes.size <= max_pair_count
  proved require every column in columns { column.is_sum_of(height) }
  claim result.is_sum_of(height * nodes.size)
  claim result.lower == nodes.sum(j => columns[j].lower)
  claim result.upper == nodes.sum(j => columns[j].upper)

  var total = Total {}
  for at, node in nodes {
    invariant total.is_sum_of(height * at)

    total = total.plus(columns[node])
  }

  total
}

// Adds up the rows of the given nodes.
fn column_totals(rows: [List<Bounds>], nodes: [u32]) -> List<Total> {
  proved require are_below(nodes, rows.size), nodes.size <= max_pair_count
  proved require every row in rows { row.size == rows.size }
  claim are_column_totals(result, rows, nodes)
  claim every total in result { total.is_sum_of(nodes.size) }

  var totals = List.filled(rows.size, Total {})
  for at, node in nodes {
    invariant every total in totals { total.is_sum_of(at) }

    add_row(edit totals, rows[node])
  }

  totals
}

fn add_row(edit totals: [Total], row: [Bounds]) {
  require totals.size == row.size

  proved require every total in totals { total.is_sum_of(max_pair_count) }
  claim every j, total in totals { total.lower == (old totals)[j].lower + row[j].lower.units }
  claim every j, total in totals { total.upper == (old totals)[j].upper + row[j].upper.units }

  for column, bounds in row { totals[column] = totals[column].plus(Total.of(bounds)) }
}
