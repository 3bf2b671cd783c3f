// What it means for a lower bound to rest on those of the pair's neighbor pairs, and why it still
// does when those rise, or the pair is swapped.

import ../bounds { Decay, scale }
import ../digraph { Graph }
import ./arithmetic { total_le }

// Whether a pair's lower bound is no more than those of its neighbor pairs account for.
pub spec fn is_supported(
  graph: Graph,
  decay: Decay,
  a: Int,
  b: Int,
  lower: Int,
  lower_of: fn(u32, u32) -> Int,
) -> Bool {
  opaque
  if not graph.is_open(a, b) { return true }
  (to_a, to_b) = (graph.sources[a], graph.sources[b])
  lower * (to_a.size * to_b.size) * scale
    <= to_b.sum(j => to_a.sum(i => lower_of(i, j))) * decay.units
}

pub proof fn support_grows(
  graph: Graph,
  decay: Decay,
  a: Int,
  b: Int,
  lower: Int,
  before: fn(u32, u32) -> Int,
  after: fn(u32, u32) -> Int,
) {
  require is_supported(graph, decay, a, b, lower, before)
  require every i: u32 {
    every j: u32 {
      if graph.has(i) and graph.has(j) { before(i, j) <= after(i, j) }
    }
  }

  claim is_supported(graph, decay, a, b, lower, after)

  if not graph.is_open(a, b) { return }
  spec to_a = graph.sources[a]
  spec to_b = graph.sources[b]
  total_le(to_a, to_b, before, after)
}

pub proof fn support_is_mutual(
  graph: Graph,
  decay: Decay,
  a: Int,
  b: Int,
  lower: Int,
  lower_of: fn(u32, u32) -> Int,
) {
  require every i: u32 {
    every j: u32 { lower_of(i, j) == lower_of(j, i) }
  }

  claim is_supported(graph, decay, a, b, lower, lower_of)
    == is_supported(graph, decay, b, a, lower, lower_of)

  if not graph.is_open(a, b) { return }
  spec to_a = graph.sources[a]
  spec to_b = graph.sources[b]
  sum_by_rows_or_columns(
    to_a,
    to_b,
    lower_of,
    i => to_b.sum(j => lower_of(j, i)),
    j => to_a.sum(i => lower_of(i, j)),
  )
}
