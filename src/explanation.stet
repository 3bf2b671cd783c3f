// Explains a score by the neighbor pairs that contributed most to it.

import ./bounds { Bounds, Decay, Score, Total, decayed_mean, scale }
import ./digraph { Graph }
import ./truth { initial_bounds_enclose, is_right }

// A neighbor pair of (a, b): `source_of_a` points to a, and `source_of_b` points to b.
pub data Contribution {
  source_of_a: Int,
  source_of_b: Int,
  // How alike the two sources are.
  score: Bounds,
  // How much that adds to the score of (a, b).
  share: Bounds,
}

pub data Explanation {
  score: Bounds,
  // These are in falling order of their lower bounds, and each is known to score above zero. A
  // node's score against itself is 1 by definition, so it has none.
  contributions: List<Contribution>,
  // The most that the neighbor pairs that aren't listed add up to.
  rest_at_most: Score,
}

// Whether the score's bounds are right, and each contribution is a real neighbor pair with right
// bounds, which gave at least the lower bound of its share.
pub spec fn Explanation.is_right_about(self, graph: Graph, decay: Decay, a: Int, b: Int) -> Bool {
  0 <= a < graph.sources.size
    and 0 <= b < graph.sources.size
    and is_right(graph, decay, a, b, @score)
    and every part in @contributions {
      graph.points_to(part.source_of_a, a)
        and graph.points_to(part.source_of_b, b)
        and is_right(graph, decay, part.source_of_a, part.source_of_b, part.score)
        and part.is_earned(graph.sources[a].size * graph.sources[b].size, decay)
    }
}

spec fn Contribution.is_earned(self, pair_count: Int, decay: Decay) -> Bool {
  @share.lower.units * pair_count * scale <= @score.lower.units * decay.units
}

data NeighborPair { source_of_a: u32, source_of_b: u32, score: Bounds }

spec fn NeighborPair.is_right_about(self, graph: Graph, decay: Decay, a: Int, b: Int) -> Bool {
  graph.points_to(@source_of_a, a)
    and graph.points_to(@source_of_b, b)
    and is_right(graph, decay, @source_of_a, @source_of_b, @score)
}

// Lists up to `count` neighbor pairs of (a, b). `known` gives the bounds of any pair.
pub fn explain(
  graph: Graph,
  decay: Decay,
  a: u32,
  b: u32,
  count: Size,
  known: pure fn(u32, u32) -> Bounds,
) -> Explanation {
  require graph.has(a), graph.has(b)

  proved require every i: u32 {
    every j: u32 {
      if known(i, j) returns score { is_right(graph, decay, i, j, score) }
    }
  }

  claim result.is_right_about(graph, decay, a, b)

  if a == b {
    return Explanation { score: known(a, b), contributions: [], rest_at_most: 0 }
  }

  var best = List<NeighborPair>()
  for source_of_a in graph.sources[a] {
    invariant every pair in best { pair.is_right_about(graph, decay, a, b) }

    for source_of_b in graph.sources[b] {
      score = known(source_of_a, source_of_b)
      if score.lower > 0 { best.push(NeighborPair { source_of_a, source_of_b, score }) }
      if best.size > 2 * count { keep_best(edit best, count, a < b) }
    }
  }

  keep_best(edit best, count, a < b)
  apportion(known(a, b), best, graph.neighbor_pair_count(a, b), decay)
}

// Explains the score of two different nodes that have too many neighbor pairs to go through.
pub fn explain_by_shared_sources(
  graph: Graph,
  decay: Decay,
  a: u32,
  b: u32,
  count: Size,
  score: Bounds,
) -> Explanation {
  proved require is_right(graph, decay, a, b, score)
  claim result.is_right_about(graph, decay, a, b)

  shared = graph.shared_sources(a, b)
  prove every source in shared { is_right(graph, decay, source, source, Bounds.exactly(1)) } by {
    initial_bounds_enclose(graph, decay, source, source)
  }

  listed = shared.first_items(count).map(source => NeighborPair {
    source_of_a: source,
    source_of_b: source,
    score: Bounds.exactly(1),
  })

  apportion(score, listed, graph.neighbor_pair_count(a, b), decay)
}

// Ties go by the sources of the lower node, so that (a, b) and (b, a) list the same pairs.
fn keep_best(edit pairs: List<NeighborPair>, count: Size, is_a_lower: Bool) {
  claim every pair in pairs { (old pairs).has(pair) }

  pairs.sort_by(pair => if is_a_lower {
    (-pair.score.lower.units, pair.source_of_a, pair.source_of_b)
  } else {
    (-pair.score.lower.units, pair.source_of_b, pair.source_of_a)
  })

  pairs.truncate(count)
}

// Works out each listed pair's share of a score that's made of `pair_count` neighbor pairs.
fn apportion(score: Bounds, listed: [NeighborPair], pair_count: u64, decay: Decay) -> Explanation {
  require listed.is_empty() or pair_count > 0

  claim result.score == score and result.contributions.size == listed.size
  claim every at, part in result.contributions {
    part.source_of_a == listed[at].source_of_a
      and part.source_of_b == listed[at].source_of_b
      and part.score == listed[at].score
      and part.is_earned(pair_count, decay)
  }

  var contributions = listed.map(pair => Contribution {
    source_of_a: pair.source_of_a,
    source_of_b: pair.source_of_b,
    score: pair.score,
    share: decayed_mean(Total.of(pair.score), pair_count, decay),
  })

  rest_at_most = score.upper - contributions.sum(part => part.share.lower)

  // The whole can be better known than its parts, and a share can't exceed what the others leave.
  for edit part in contributions {
    part.share.upper = min(part.share.upper, part.share.lower + rest_at_most)
  }

  Explanation { score, contributions, rest_at_most }
}
