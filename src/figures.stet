// A pair's shared figure is what the nodes that point to both give by themselves. It takes no search
// to find, so it's the least that any question should say of the pair's score.

import ./bounds { Decay }
import ./digraph { Graph }

// In units, and rounded down.
pub spec fn shared_figure(graph: Graph, decay: Decay, a: Int, b: Int) -> Int {
  opaque
  if not 0 <= a < graph.sources.size or not 0 <= b < graph.sources.size { return 0 }
  (to_a, to_b) = (graph.sources[a], graph.sources[b])
  if to_a.size == 0 or to_b.size == 0 { return 0 }
  decay.units * to_b.count(source => to_a.has(source)) / (to_a.size * to_b.size)
}
