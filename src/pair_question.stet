// Scores or explains one pair in a large graph, by searching until its bounds meet the tolerance.

import ./answers { Answer, Effort, answer }
import ./bounds { Bounds, Decay, Score, is_rounding }
import ./ceilings { score_ceilings }
import ./digraph { Graph, Pair }
import ./explanation { Explanation, best_miss_little }
import ./figures { figure_is_mutual, shared_figure }
import ./search { Search, converged_is_narrow, evidence_supports }
import ./truth { is_right }

pub fn score(graph: Graph, decay: Decay, pair: Pair, effort: Effort) -> Answer<Bounds> {
  require graph.has(pair.high)

  claim is_right(graph, decay, pair.low, pair.high, result.value)
  claim is_right(graph, decay, pair.high, pair.low, result.value)
  claim result.value.lower.units >= shared_figure(graph, decay, pair.low, pair.high)
  claim result.value.lower.units >= shared_figure(graph, decay, pair.high, pair.low) by {
    figure_is_mutual(graph, decay, pair.low, pair.high)
  }

  claim (result.ending == :precise) == (result.value.width() <= effort.tolerance)
  claim result.ending.has_cause(graph, decay, effort)

  search = search_pair(graph, decay, pair, effort)
  bounds = search.known(pair.low, pair.high)
  answer(bounds, bounds.width() <= effort.tolerance, search)
}

pub fn explain(
  graph: Graph,
  decay: Decay,
  a: u32,
  b: u32,
  count: Size,
  effort: Effort,
) -> Answer<Explanation> {
  require graph.has(a), graph.has(b)

  claim result.value.is_right_about(graph, decay, a, b) and result.value.is_orderly(count)
  claim result.value.covers_shared_sources(graph, decay, a, b) by {
    figure_is_mutual(graph, decay, a, b)
  }

  claim result.value.has_right_shares(graph, decay, a, b)
  claim result.value.invents_no_rest(graph, a, b)
  claim result.value.misses_little(graph, decay, a, b, count)
  claim (result.ending == :precise) == (result.value.score.width() <= effort.tolerance)
  claim result.ending.has_cause(graph, decay, effort)

  search = search_pair(graph, decay, Pair.of(a, b), effort)
  bounds = search.known(a, b)
  why = if graph.neighbor_pair_count(a, b) <= effort.max_pairs or a == b {
    explanation.explain(graph, decay, a, b, count, bounds, (i, j) => search.get(i, j))
  } else {
    explanation.explain_by_shared_sources(graph, decay, a, b, count, bounds)
  }

  prove if graph.is_open(a, b) { why.misses_little(graph, decay, a, b, count) } by {
    evidence_supports(search, a, b)
    best_miss_little(why, graph, decay, a, b, count, (i, j) => search.evidence(Pair.of(a, b), i, j))
  }

  answer(why, why.score.width() <= effort.tolerance, search)
}

fn search_pair(graph: Graph, decay: Decay, pair: Pair, effort: Effort) -> Search {
  require graph.has(pair.high)

  claim identical(result.graph, graph) and result.decay == decay
  claim result.frontier.budget == effort.max_pairs
  claim result.lower_of(pair).units >= shared_figure(graph, decay, pair.low, pair.high)
  claim result.known(pair.low, pair.high).width() <= effort.tolerance
    or is_limited(result, effort.tolerance)

  var search = Search.new(graph, decay, effort.max_pairs)
  search.add_target(pair)
  narrow_target(edit search, pair, effort.tolerance, pause_at: graph.size)

  // Ceilings read the whole graph, so they wait until the search has had as much work. They often
  // settle a score that would otherwise take far more pairs.
  if search.known(pair.low, pair.high).width() > effort.tolerance
      and search.frontier.has_loose_ends() {
    ceilings = score_ceilings(graph, decay, pair.low, effort.tolerance, effort.max_depth)
    _ = search.narrow(pair, ceilings[pair.high])
  }

  narrow_target(edit search, pair, effort.tolerance, pause_at: effort.max_pairs)
  search
}

// Advances the search until the pair's bounds meet the tolerance, or it can do no more.
fn narrow_target(edit search: Search, pair: Pair, tolerance: Score, pause_at: i128) {
  proved require search.tracks(pair)
  claim search.tracks(pair) and search.lower_of(pair) >= (old search).lower_of(pair)
  claim search.known(pair.low, pair.high).width() <= tolerance
    or pause_at < search.frontier.budget
    or is_limited(search, tolerance)

  while search.known(pair.low, pair.high).width() > tolerance {
    decreases search.work_left()

    if search.advance([pair], pause_at, :narrow_pair(pair, tolerance)) { continue }

    // With no pause or budget in the way, only rounding can have stopped it.
    proof converged_is_narrow(search, pair.low, pair.high, tolerance)
    return
  }
}

// Whether the budget or rounding may have kept a search from meeting the tolerance.
spec fn is_limited(search: Search, tolerance: Score) -> Bool {
  search.frontier.is_cut_short or is_rounding(tolerance, search.decay)
}
