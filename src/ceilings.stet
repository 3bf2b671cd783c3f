// Finds an upper bound on one node's score against every node, without expanding any pair.
//
// Let two walks start from two nodes and follow edges backward at random. The nodes' score is the
// mean of decay^steps at the walks' first meeting. Counting later meetings too overstates that, but
// lets each walk be followed alone, at the cost of two passes over the edges for each step. Where
// pairs multiply too fast to expand, walks seldom meet twice, so that's where this bound is best.

part proofs/ceilings

import parallel
import ./bounds { Bounds, Decay, Fraction, Score, decayed, scale }
import ./digraph { Graph, are_below }
import ./truth { Truth, definition_at, encloses, one_way_encloses, own_total, scaled_le }

// Follows the walks until further steps could add at most half the tolerance, or for `max_depth`
// steps. Each step holds 8 bytes per node.
pub fn score_ceilings(
  graph: Graph,
  decay: Decay,
  subject: u32,
  tolerance: Score,
  max_depth: Size,
) -> List<Bounds> {
  claim step_back.calls.size <= max_depth
  claim result.size == graph.sources.size
  claim every node, bounds in result { encloses(graph, decay, subject, node, bounds) }

  // The chance that the subject's walk is at each node, in units of a score.
  var chances = List.filled(graph.node_count(), 0)
  chances[subject] = scale
  spec start = chances

  var steps = List<List<Int>>()
  while steps.size < max_depth and is_worth_following(chances, steps.size, decay, tolerance) {
    invariant are_chances(graph, chances) and (steps + [chances])[0] == start
    invariant every k in 0..steps.size { is_step_back(graph, steps[k], (steps + [chances])[k + 1]) }

    next = step_back(graph, chances)
    steps.push(chances)
    chances = next
  }

  // Whatever is still walking is taken to meet at once.
  var ceilings = List.filled(graph.node_count(), chances.sum())
  spec walk = steps + [chances]
  proof whole_chance_is_ceiling(graph, decay, chances, ceilings)
  for depth in reverse 0..steps.size {
    // The ceilings always go with the step that the loop has come back to.
    invariant are_ceilings(graph, decay, walk[depth], ceilings)

    earlier = step_forward(graph, decay, steps[depth], ceilings)
    proof step_keeps_ceilings(graph, decay, steps[depth], walk[depth + 1], ceilings, earlier)
    ceilings = earlier
  }

  scores = ceilings.map(units => Bounds.at_most(Fraction.units(min(units, scale))))
  prove every node, bounds in scores { encloses(graph, decay, subject, node, bounds) } by {
    first_ceiling_encloses(graph, decay, start, ceilings, subject, node, bounds)
  }

  scores
}

fn is_worth_following(chances: [Int], depth: Size, decay: Decay, tolerance: Score) -> Bool {
  F64(chances.sum()) * F64(decay).powi(depth) > F64(tolerance.units) / 2.0
}

// Splits each node's chance among its sources, rounding up. A walk ends at a node that has none.
fn step_back(graph: Graph, chances: [Int]) -> List<Int> {
  proved require are_chances(graph, chances)
  claim are_chances(graph, result) and is_step_back(graph, chances, result)

  var next = List.filled(chances.size, 0)
  for node, chance in chances {
    invariant are_chances(graph, next)
    invariant every i, total in next { total == received(graph, chances, node, i) }

    sources = graph.sources[node]
    if chance == 0 or sources.is_empty() { continue }
    share = chance.ceil_div(sources.size)
    for at, source in sources {
      invariant are_chances(graph, next)
      invariant every i, total in next {
        total == received(graph, chances, node, i) + given(sources[..at], share, i)
      }

      next[source] += share
    }
  }

  next
}

// Bounds each node's mean score against where the walk is, given the same for one step later.
fn step_forward(graph: Graph, decay: Decay, chances: [Int], later: [Int]) -> List<Int> {
  claim is_step_forward(graph, decay, chances, later, result)

  parallel.filled_by(
    chances.size,
    node => ceiling(graph.sources[node], decay, chances[node], later),
  )
}

// A meeting at this node counts in full. It's subtracted from the sources' total, which would
// otherwise count it again whenever both walks went on to the same source.
fn ceiling(sources: [u32], decay: Decay, chance: Int, later: [Int]) -> Int {
  claim is_ceiling(sources, decay, chance, later, result)

  if sources.is_empty() { return chance }
  beyond = sources.sum(source => later[source]) - chance
  chance + decayed(beyond, decay, :ceiling).ceil_div(sources.size)
}
