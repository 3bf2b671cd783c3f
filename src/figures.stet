// A pair's shared figure is what the nodes that point to both give by themselves. It takes no
// search to find, so it's the least that any question should say of the pair's score.

import parallel
import ./bounds { Bounds, Decay, Fraction, Score }
import ./digraph { Graph }

// In units, and rounded down.
pub spec fn shared_figure(graph: Graph, decay: Decay, a: Int, b: Int) -> Int {
  opaque
  if not 0 <= a < graph.sources.size or not 0 <= b < graph.sources.size { return 0 }
  (to_a, to_b) = (graph.sources[a], graph.sources[b])
  if to_a.size == 0 or to_b.size == 0 { return 0 }
  decay.units * to_b.count(source => to_a.has(source)) / (to_a.size * to_b.size)
}

// The shared figure of two nodes that have `shared` sources in common.
pub fn figure_of(graph: Graph, decay: Decay, a: u32, b: u32, shared: Size) -> Score {
  Fraction.units(Int(u64(decay.units * shared) / graph.neighbor_pair_count(a, b)))
}

// Raises the subject's score against each node to their shared figure, in one pass over the edges.
pub fn raise_to_figures(edit scores: [Bounds], graph: Graph, decay: Decay, subject: u32) {
  var is_source = List.filled(graph.node_count(), false)
  for source in graph.sources[subject] { is_source[source] = true }

  parallel.each_index(scores.size, node => {
    score = scores[node]
    if score.width() == 0 { return }
    shared = graph.sources[node].count(source => is_source[source])
    if shared == 0 { return }
    scores[node].lower = max(score.lower, figure_of(graph, decay, subject, u32(node), shared))
  })
}
