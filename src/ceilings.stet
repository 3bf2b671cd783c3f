// Finds an upper bound on one node's score against every node, without expanding any pair.
//
// Let two walks start from two nodes and follow edges backward at random. The nodes' score is the
// mean of decay^steps at the walks' first meeting. Counting later meetings too overstates that, but
// lets each walk be followed alone, at the cost of two passes over the edges for each step. Where
// pairs multiply too fast to expand, walks seldom meet twice, so that's where this bound is best.

import parallel
import ./bounds { Decay, Fraction, Score, decayed, scale }
import ./digraph { Graph }

// Follows the walks until further steps could add at most half the tolerance, or for `max_depth`
// steps. Each step holds 8 bytes per node.
pub fn score_ceilings(
  graph: Graph,
  decay: Decay,
  subject: u32,
  tolerance: Score,
  max_depth: Size,
) -> List<Score> {
  // The chance that the subject's walk is at each node, in units of a score.
  var chances = List.filled(graph.node_count(), 0)
  chances[subject] = scale

  var steps = List<List<Int>>()
  while steps.size < max_depth and is_worth_following(chances, steps.size, decay, tolerance) {
    next = step_back(graph, chances)
    steps.push(chances)
    chances = next
  }

  // Whatever is still walking is taken to meet at once.
  var ceilings = List.filled(graph.node_count(), chances.sum())
  for earlier in reverse steps { ceilings = step_forward(graph, decay, earlier, ceilings) }
  ceilings.map(units => Score(Fraction.units(min(units, scale))))
}

fn is_worth_following(chances: [Int], depth: Size, decay: Decay, tolerance: Score) -> Bool {
  F64(chances.sum()) * F64(decay).powi(depth) > F64(tolerance.units) / 2.0
}

// Splits each node's chance among its sources, rounding up. A walk ends at a node that has none.
fn step_back(graph: Graph, chances: [Int]) -> List<Int> {
  var next = List.filled(chances.size, 0)
  for node, chance in chances {
    if chance == 0 or graph.sources[node].is_empty() { continue }
    share = chance.ceil_div(graph.sources[node].size)
    for source in graph.sources[node] { next[source] += share }
  }

  next
}

// Bounds each node's mean score against where the walk is, given the same for one step later.
fn step_forward(graph: Graph, decay: Decay, chances: [Int], later: [Int]) -> List<Int> {
  parallel.filled_by(
    chances.size,
    node => ceiling(graph.sources[node], decay, chances[node], later),
  )
}

// A meeting at this node counts in full. It's subtracted from the sources' total, which would
// otherwise count it again whenever both walks went on to the same source.
fn ceiling(sources: [u32], decay: Decay, chance: Int, later: [Int]) -> Int {
  if sources.is_empty() { return chance }
  beyond = sources.sum(source => later[source]) - chance
  chance + decayed(beyond, decay, :ceiling).ceil_div(sources.size)
}
