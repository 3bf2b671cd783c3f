// A pair's shared figure is what the nodes that point to both give by themselves. It takes no
// search to find, so it's the least that any question should say of the pair's score.

part proofs/figures

import parallel
import ./bounds { Bounds, Decay, Fraction, Score, scale }
import ./digraph { Graph, sharing_is_mutual }
import ./proofs/arithmetic { diagonal_sum, scaled_le }
import ./truth { Truth, definition_at, encloses, is_right, one_way_encloses, right_bounds_overlap }

// Whether a lower bound that says anything says as much as the shared figure.
pub spec fn is_zero_or_reaches_figure(
  graph: Graph,
  decay: Decay,
  a: Int,
  b: Int,
  lower: Score,
) -> Bool {
  lower == 0 or lower.units >= shared_figure(graph, decay, a, b)
}

// In units, and rounded down.
pub spec fn shared_figure(graph: Graph, decay: Decay, a: Int, b: Int) -> Int {
  opaque

  claim result <= decay.units

  if not 0 <= a < graph.sources.size or not 0 <= b < graph.sources.size { return 0 }
  (to_a, to_b) = (graph.sources[a], graph.sources[b])
  if to_a.size == 0 or to_b.size == 0 { return 0 }
  decay.units * to_b.count(source => to_a.has(source)) / (to_a.size * to_b.size)
}

// The shared figure of two nodes that have `shared` sources in common.
pub fn figure_of(graph: Graph, decay: Decay, a: u32, b: u32, shared: Size) -> Score {
  proved require graph.is_open(a, b)
  proved require shared == graph.sources[b].count(source => graph.sources[a].has(source))
  claim result.units == shared_figure(graph, decay, a, b)
  claim result.units * (graph.sources[a].size * graph.sources[b].size) <= shared * decay.units
  claim encloses(graph, decay, a, b, Bounds { lower: result, upper: 1 }) by {
    shared_floor_encloses(graph, decay, a, b, shared * scale, result)
  }

  Fraction.units(Int(u64(decay.units * shared) / graph.neighbor_pair_count(a, b)))
}

// Whether right bounds were raised to the pair's shared figure, and are otherwise as they were.
pub spec fn is_raised(
  graph: Graph,
  decay: Decay,
  a: Int,
  b: Int,
  before: Bounds,
  after: Bounds,
) -> Bool {
  is_right(graph, decay, a, b, after)
    and after.lower.units == max(before.lower.units, shared_figure(graph, decay, a, b))
    and after.upper == before.upper
}

// Raises the subject's score against each node to their shared figure, in one pass over the edges.
pub fn raise_to_figures(edit scores: [Bounds], graph: Graph, decay: Decay, subject: u32) {
  proved require graph.has(subject), scores.size == graph.sources.size
  proved require every node, score in scores { is_right(graph, decay, subject, node, score) }
  claim every node, score in scores {
    is_raised(graph, decay, subject, node, (old scores)[node], score)
  }

  var is_source = List.filled(graph.node_count(), false)
  for source in graph.sources[subject] { is_source[source] = true }

  parallel.each_index(scores.size, node => {
    invariant every done in 0..node {
      is_raised(graph, decay, subject, done, (old scores)[done], scores[done])
    }

    scores[node] = raised(graph, decay, subject, is_source, u32(node), scores[node])
  })
}

fn raised(
  graph: Graph,
  decay: Decay,
  a: u32,
  points_to_a: [Bool],
  b: u32,
  score: Bounds,
) -> Bounds {
  proved require graph.has(a), graph.has(b), are_marks(points_to_a, graph, graph.sources[a])
  proved require is_right(graph, decay, a, b, score)
  claim is_raised(graph, decay, a, b, score, result)

  proof figure_fits(graph, decay, a, b, score)
  if score.width() == 0 { return score }
  shared = graph.sources[b].count(source => points_to_a[source])
  if shared == 0 { return score }
  Bounds { ..score, lower: max(score.lower, figure_of(graph, decay, a, b, shared)) }
}
