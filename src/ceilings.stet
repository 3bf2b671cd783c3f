// Finds an upper bound on one node's score against every node, without expanding any pair.
//
// Let two walks start from two nodes and follow edges backward at random. The nodes' score is the
// mean of decay^steps at the walks' first meeting. Counting later meetings too overstates that, but
// lets each walk be followed alone, at the cost of two passes over the edges for each step. Where
// pairs multiply too fast to expand, walks seldom meet twice, so that's where this bound is best.

part proofs/ceilings

import parallel
import ./bounds { Bounds, Decay, Fraction, Score, decayed, scale }
import ./digraph { Graph, are_below }
import ./proofs/arithmetic { scaled_le }
import ./truth { Truth, definition_at, encloses, one_way_encloses, own_total }

// A chance is in units of a score. Rounding up lets a walk's total creep above 1, by up to a unit
// for each edge and step. It's kept within this, so that adding two can't overflow.
const max_chance = (1 << 62) - 1

type Chance = Int where 0 <= it <= max_chance

// Follows the walks until further steps could add at most half the tolerance, or for `max_depth`
// steps. Each step holds 8 bytes per node.
pub fn score_ceilings(
  graph: Graph,
  decay: Decay,
  subject: u32,
  tolerance: Score,
  max_depth: Size,
) -> List<Bounds> {
  require graph.has(subject)

  claim step_back.calls.size <= max_depth
  claim result.size == graph.sources.size
  claim every node, bounds in result {
    bounds.lower == 0 and encloses(graph, decay, subject, node, bounds)
  }

  // The chance that the subject's walk is at each node.
  var chances = List.filled(graph.node_count(), Chance(0))
  chances[subject] = scale
  spec start = chances

  var steps = List<List<Chance>>(), total: Chance = scale
  while steps.size < max_depth and is_worth_following(total, steps.size, decay, tolerance) {
    invariant are_chances(graph, chances) and (steps + [chances])[0] == start
    invariant every k in 0..steps.size { is_step_back(graph, steps[k], (steps + [chances])[k + 1]) }

    next = step_back(graph, chances)
    total = Chance.of(next.sum(chance => i128(chance))) else break
    steps.push(chances)
    chances = next
  }

  // Whatever is still walking is taken to meet at once.
  var ceilings = List.filled(graph.node_count(), total)
  spec walk = steps + [chances]
  proof whole_chance_is_ceiling(graph, decay, chances, ceilings)
  for depth in reverse 0..steps.size {
    // The ceilings always go with the step that the loop has come back to.
    invariant are_ceilings(graph, decay, walk[depth], ceilings)

    earlier = step_forward(graph, decay, steps[depth], ceilings)
    proof step_keeps_ceilings(graph, decay, steps[depth], walk[depth + 1], ceilings, earlier)
    ceilings = earlier
  }

  scores = ceilings.map(units => Bounds.at_most(Fraction.units(min(units, scale))))
  prove every node, bounds in scores { encloses(graph, decay, subject, node, bounds) } by {
    first_ceiling_encloses(graph, decay, start, ceilings, subject, node, bounds)
  }

  scores
}

// No bound can show less than a unit, so a tolerance of zero asks for no more steps than that does.
fn is_worth_following(total: Chance, depth: Size, decay: Decay, tolerance: Score) -> Bool {
  F64(total) * F64(decay).powi(depth) > F64(max(tolerance.units, 1)) / 2.0
}

// Splits each node's chance among its sources, rounding up. A walk ends at a node that has none.
fn step_back(graph: Graph, chances: [Chance]) -> List<Chance> {
  proved require are_chances(graph, chances), chances.sum() <= max_chance
  claim are_chances(graph, result) and is_step_back(graph, chances, result)

  var next = List.filled(chances.size, Chance(0))
  for node, chance in chances {
    invariant are_chances(graph, next)
    invariant every i, total in next { total == received(graph, chances, node, i) }

    sources = graph.sources[node]
    prove every i in 0..next.size {
      received(graph, chances, node + 1, i)
        == received(graph, chances, node, i) + given(sources, share_of(graph, chances, node), i)
    }

    prove every i in 0..next.size { given(sources, 0, i) == 0 }
    if chance == 0 or sources.is_empty() { continue }
    share = chance.ceil_div(sources.size)
    for at, source in sources {
      invariant are_chances(graph, next)
      invariant every i, total in next {
        total == received(graph, chances, node, i) + given(sources[..at], share, i)
      }

      prove every i in 0..next.size {
        given(sources[..at + 1], share, i)
          == given(sources[..at], share, i) + if source == i { share } else { 0 }
      }

      proof received_is_bounded(graph, chances, node + 1, source)
      next[source] += share
    }
  }

  next
}

// Bounds each node's mean score against where the walk is, given the same for one step later.
fn step_forward(graph: Graph, decay: Decay, chances: [Chance], later: [Chance]) -> List<Chance> {
  proved require chances.size == graph.sources.size, later.size == chances.size
  claim is_step_forward(graph, decay, chances, later, result)

  parallel.filled_by(
    chances.size,
    node => ceiling(graph.sources[node], decay, chances[node], later),
  )
}

// A meeting at this node counts in full. It's subtracted from the sources' total, which would
// otherwise count it again whenever both walks went on to the same source.
fn ceiling(sources: [u32], decay: Decay, chance: Chance, later: [Chance]) -> Chance {
  proved require are_below(sources, later.size)
  claim result == max_chance or is_ceiling(sources, decay, chance, later, result)

  if sources.is_empty() { return chance }

  // No score is above 1, so the most that a walk's chances add up to is always a ceiling.
  total = Chance.of(sources.sum(source => i128(later[source]))) else return max_chance
  min(chance + decayed(total - chance, decay, :ceiling).ceil_div(sources.size), max_chance)
}
