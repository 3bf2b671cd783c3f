// Answers one question about a large graph, by searching until the answer is precise enough.

import parallel
import ./bounds { Bounds, Decay, PairCount, Score, intersection, is_rounding }
import ./ceilings { score_ceilings }
import ./digraph { Graph, Pair, are_below }
import ./explanation { Explanation, best_miss_little }
import ./figures { figure_is_mutual, raise_to_figures, shared_figure }
import ./ranking { Ranking }
import ./rivals {
  Rivals, admitting_unsettles_none, are_narrowed, narrowing_unsettles_none, settled_is_precise,
}
import ./search { Search, converged_is_narrow, evidence_supports }
import ./selection { rank_by_weight, unweighted, unweighted_is_right }
import ./truth { encloses, is_right, right_bounds_overlap }
import ./weighted_bounds { is_weighted_rounding, plain_tolerance, weighing_magnifies_rounding }
import ./weighted_ranking { WeightedRanking, ranking_covers_shared_sources, ranking_is_right }
import ./weighting { Weight, Weighting, weight_of }

// How far apart a score's bounds may be, unless the caller says otherwise.
pub const default_tolerance: Score = 0.0001

// How hard a question is worked on.
pub data Effort {
  // The work stops once the bounds are at most this far apart.
  tolerance: Score = default_tolerance,
  // How many neighbor pairs may be taken in. That limits memory, and time for a given decay.
  max_pairs: PairCount = 1_000_000,
  // How many edges back to follow single nodes, for an upper bound on what wasn't expanded. Each
  // step passes over the whole graph, and holds 8 bytes per node.
  max_depth: Size = 100,
}

// Why the work stopped. The bounds are right in every case, but only `precise` meets the tolerance.
pub type Ending =
  | precise
  | out_of_pairs   // Some pair didn't fit in max_pairs. A larger max_depth may help too.
  | out_of_digits  // Rounding to nine places keeps the bounds apart.

// Whether the limit that an ending blames is low enough to have stopped a question.
pub spec fn Ending.has_cause(self, graph: Graph, decay: Decay, effort: Effort) -> Bool {
  match self {
    :precise => true
    :out_of_pairs => effort.max_pairs < graph.edge_count() * graph.edge_count()
    :out_of_digits => is_rounding(effort.tolerance, decay)
  }
}

// The same for a ranking with weights, where a heavy node magnifies rounding.
pub spec fn Ending.has_weighted_cause(
  self,
  graph: Graph,
  decay: Decay,
  weights: [Weight],
  subject: Int,
  effort: Effort,
) -> Bool {
  match self {
    :out_of_digits => is_too_fine(effort.tolerance, graph, decay, weights, subject)
    :precise | :out_of_pairs => @has_cause(graph, decay, effort)
  }
}

// Whether rounding could keep the weighted bounds of some node but the subject wider than this.
spec fn is_too_fine(
  tolerance: Score,
  graph: Graph,
  decay: Decay,
  weights: [Weight],
  subject: Int,
) -> Bool {
  any node in 0..graph.sources.size {
    node != subject and is_weighted_rounding(tolerance, decay, weight_of(weights, node))
  }
}

pub data Answer<T: Owned> { value: T, ending: Ending, pairs_expanded: Size }

pub fn score(graph: Graph, decay: Decay, pair: Pair, effort: Effort) -> Answer<Bounds> {
  require graph.has(pair.high)

  claim is_right(graph, decay, pair.low, pair.high, result.value)
  claim is_right(graph, decay, pair.high, pair.low, result.value)
  claim result.value.lower.units >= shared_figure(graph, decay, pair.low, pair.high)
  claim result.value.lower.units >= shared_figure(graph, decay, pair.high, pair.low) by {
    figure_is_mutual(graph, decay, pair.low, pair.high)
  }

  claim (result.ending == :precise) == (result.value.width() <= effort.tolerance)
  claim result.ending.has_cause(graph, decay, effort)

  search = search_pair(graph, decay, pair, effort)
  bounds = search.known(pair.low, pair.high)
  answer(bounds, bounds.width() <= effort.tolerance, search)
}

pub fn explain(
  graph: Graph,
  decay: Decay,
  a: u32,
  b: u32,
  count: Size,
  effort: Effort,
) -> Answer<Explanation> {
  require graph.has(a), graph.has(b)

  claim result.value.is_right_about(graph, decay, a, b) and result.value.is_orderly(count)
  claim result.value.covers_shared_sources(graph, decay, a, b) by {
    figure_is_mutual(graph, decay, a, b)
  }

  claim result.value.has_right_shares(graph, decay, a, b)
  claim result.value.invents_no_rest(graph, a, b)
  claim result.value.misses_little(graph, decay, a, b, count)
  claim (result.ending == :precise) == (result.value.score.width() <= effort.tolerance)
  claim result.ending.has_cause(graph, decay, effort)

  search = search_pair(graph, decay, Pair.of(a, b), effort)
  bounds = search.known(a, b)
  why = if graph.neighbor_pair_count(a, b) <= effort.max_pairs or a == b {
    explanation.explain(graph, decay, a, b, count, bounds, (i, j) => search.get(i, j))
  } else {
    explanation.explain_by_shared_sources(graph, decay, a, b, count, bounds)
  }

  prove if graph.is_open(a, b) { why.misses_little(graph, decay, a, b, count) } by {
    evidence_supports(search, a, b)
    best_miss_little(why, graph, decay, a, b, count, (i, j) => search.evidence(Pair.of(a, b), i, j))
  }

  answer(why, why.score.width() <= effort.tolerance, search)
}

fn search_pair(graph: Graph, decay: Decay, pair: Pair, effort: Effort) -> Search {
  require graph.has(pair.high)

  claim identical(result.graph, graph) and result.decay == decay
  claim result.frontier.budget == effort.max_pairs
  claim result.lower_of(pair).units >= shared_figure(graph, decay, pair.low, pair.high)
  claim result.known(pair.low, pair.high).width() <= effort.tolerance
    or is_limited(result, effort.tolerance)

  var search = Search.new(graph, decay, effort.max_pairs)
  search.add_target(pair)
  narrow_target(edit search, pair, effort.tolerance, pause_at: graph.size)

  // Ceilings read the whole graph, so they wait until the search has had as much work. They often
  // settle a score that would otherwise take far more pairs.
  if search.known(pair.low, pair.high).width() > effort.tolerance
      and search.frontier.has_loose_ends() {
    ceilings = score_ceilings(graph, decay, pair.low, effort.tolerance, effort.max_depth)
    _ = search.narrow(pair, ceilings[pair.high])
  }

  narrow_target(edit search, pair, effort.tolerance, pause_at: effort.max_pairs)
  search
}

// Advances the search until the pair's bounds meet the tolerance, or it can do no more.
fn narrow_target(edit search: Search, pair: Pair, tolerance: Score, pause_at: i128) {
  proved require search.tracks(pair)
  claim search.tracks(pair) and search.lower_of(pair) >= (old search).lower_of(pair)
  claim search.known(pair.low, pair.high).width() <= tolerance
    or pause_at < search.frontier.budget
    or is_limited(search, tolerance)

  while search.known(pair.low, pair.high).width() > tolerance {
    decreases search.work_left()

    is_within_reach = search.known(pair.low, pair.high).width() <= tolerance + search.reach
    if search.advance([pair], pause_at, is_within_reach) { continue }

    // With no pause or budget in the way, only rounding can have stopped it.
    proof converged_is_narrow(search, pair.low, pair.high, tolerance)
    return
  }
}

// Whether the budget or rounding may have kept a search from meeting the tolerance.
spec fn is_limited(search: Search, tolerance: Score) -> Bool {
  search.frontier.is_cut_short or is_rounding(tolerance, search.decay)
}

pub fn closest(
  graph: Graph,
  decay: Decay,
  subject: u32,
  count: Size,
  effort: Effort,
) -> Answer<Ranking> {
  require graph.has(subject)

  claim result.value.is_cautious() and result.value.is_right_about(graph, decay, subject)
  claim result.value.covers_shared_sources(graph, decay, subject, count)
  claim result.value.is_orderly(count)
  claim (result.ending == :precise) == result.value.is_precise(count, effort.tolerance)
  claim result.ending.has_cause(graph, decay, effort) and result.pairs_expanded <= effort.max_pairs

  found = closest_by_weight(graph, decay, subject, count, :unweighted, effort)
  proof unweighted_is_right(found.value, graph, decay, subject)
  Answer {
    value: unweighted(found.value),
    ending: found.ending,
    pairs_expanded: found.pairs_expanded,
  }
}

// Ceilings rule most nodes out. The rest become targets in batches, highest weighted ceiling first,
// until none is in doubt.
pub fn closest_by_weight(
  graph: Graph,
  decay: Decay,
  subject: u32,
  count: Size,
  weighting: Weighting,
  effort: Effort,
) -> Answer<WeightedRanking> {
  require graph.has(subject)

  proved require weighting.covers(graph.sources.size)
  claim result.value.is_cautious() and result.value.is_orderly(count)
  claim result.value.is_right_about(graph, decay, weighting.given(), subject)
  claim result.value.ignores_weightless(graph, weighting.given(), subject)
  claim result.value.covers_shared_sources(graph, decay, weighting.given(), subject, count)
  claim (result.ending == :precise) == result.value.is_precise(count, effort.tolerance)
  claim result.ending.has_weighted_cause(graph, decay, weighting.given(), subject, effort)
  claim result.pairs_expanded <= effort.max_pairs

  // A weight magnifies the slack in its node's ceiling, so the heaviest says how far back to go.
  slack = plain_tolerance(effort.tolerance, weighting.heaviest_other(subject))
  var search = Search.new(graph, decay, effort.max_pairs)
  var scores = first_scores(search, subject, slack, effort.max_depth)
  raise_to_figures(edit scores, graph, decay, subject)
  var rivals = Rivals.new(scores, weighting, subject, count, effort.tolerance)
  settle(edit search, edit scores, edit rivals, subject)

  ranking = rank_by_weight(scores, weighting, subject, count)
  proof ranking_is_right(ranking, scores, weighting.given(), graph, decay, subject)
  proof ranking_covers_shared_sources(
    ranking,
    scores,
    weighting.given(),
    graph,
    decay,
    subject,
    count,
  )
  proof settled_is_precise(rivals, scores, ranking)
  answer(ranking, ranking.meets(count, effort.tolerance), search)
}

// The subject's score against each node, before any pair is expanded.
fn first_scores(search: Search, subject: u32, tolerance: Score, max_depth: Size) -> List<Bounds> {
  proved require search.graph.has(subject)
  claim are_right(result, search.graph, search.decay, subject)

  var scores = score_ceilings(search.graph, search.decay, subject, tolerance, max_depth)
  spec ceilings = scores
  parallel.each_index(scores.size, node => {
    invariant every done in 0..node {
      is_right(search.graph, search.decay, subject, done, scores[done])
    }

    invariant every later in node..scores.size { scores[later] == ceilings[later] }

    scores[node] = combined(search, subject, u32(node), scores[node])
  })

  scores
}

fn settle(edit search: Search, edit scores: List<Bounds>, edit rivals: Rivals, subject: u32) {
  proved require are_in_step(search, scores, rivals, subject), rivals.in_doubt.size == 0
  claim are_in_step(search, scores, rivals, subject) and rivals.waiting.size == 0
  claim rivals.in_doubt.size == 0 or is_ranking_limited(search, rivals)
  claim are_narrowed(old scores, scores)

  loop {
    decreases rivals.waiting.size
    invariant are_tracked(search, subject, rivals.in_doubt) and are_narrowed(old scores, scores)

    spec before = rivals
    batch = rivals.admit_batch() else return
    proof admitting_unsettles_none(before, rivals, batch, scores)
    search_batch(edit search, edit scores, edit rivals, subject, batch)
  }
}

// Adds a batch of rivals to the search, and narrows the subject's scores until no admitted rival is
// in doubt, or the search can do no more.
fn search_batch(
  edit search: Search,
  edit scores: List<Bounds>,
  edit rivals: Rivals,
  subject: u32,
  batch: [u32],
) {
  proved require are_in_step(search, scores, rivals, subject), are_below(batch, scores.size)
  proved require every node in rivals.in_doubt {
    batch.has(node) or search.tracks(Pair.of(subject, node))
  }

  claim are_in_step(search, scores, rivals, subject)
    and are_tracked(search, subject, rivals.in_doubt)
  claim rivals.in_doubt.size == 0 or is_ranking_limited(search, rivals)
  claim rivals.waiting.size <= (old rivals).waiting.size and are_narrowed(old scores, scores)

  for at, node in batch {
    invariant search.tracks_all_of(old search) and are_tracked(search, subject, batch[..at])

    search.add_target(Pair.of(subject, node))
  }

  // Shared sources may have settled the batch already, so each round looks before it advances.
  var has_progressed = true
  loop {
    decreases search.work_left() + Int(has_progressed)
    invariant are_in_step(search, scores, rivals, subject)
    invariant are_tracked(search, subject, rivals.in_doubt) and are_narrowed(old scores, scores)
    invariant has_progressed or search.frontier.is_cut_short or search.has_converged()

    spec before = scores
    update_scores(edit scores, search, subject, rivals.admitted)
    proof narrowing_unsettles_none(rivals, before, scores)
    rivals.drop_settled(scores)
    if rivals.in_doubt.is_empty() { return }

    spec doubted = rivals.in_doubt[0]
    proof converged_is_narrow(search, subject, doubted, rivals.tolerance)
    proof weighing_magnifies_rounding(
      scores[doubted],
      weight_of(rivals.weighting.given(), doubted),
      search.decay,
      rivals.tolerance,
    )
    if not has_progressed { return }
    targets = rivals.in_doubt.map(node => Pair.of(subject, node))
    is_within_reach = rivals.could_settle(scores, search.reach)
    has_progressed = search.advance(targets, pause_at: search.frontier.budget, is_within_reach)
  }
}

fn update_scores(edit scores: List<Bounds>, search: Search, subject: u32, nodes: [u32]) {
  proved require search.graph.has(subject), are_below(nodes, scores.size)
  proved require are_right(scores, search.graph, search.decay, subject)
  claim are_right(scores, search.graph, search.decay, subject) and are_narrowed(old scores, scores)
  claim every node in nodes { scores[node].width() <= search.known(subject, node).width() }

  for node in nodes { scores[node] = combined(search, subject, node, scores[node]) }
}

// Like `is_limited`, for the rivals' weighted scores.
spec fn is_ranking_limited(search: Search, rivals: Rivals) -> Bool {
  search.frontier.is_cut_short
    or is_too_fine(
      rivals.tolerance,
      search.graph,
      search.decay,
      rivals.weighting.given(),
      rivals.subject,
    )
}

spec fn are_in_step(search: Search, scores: [Bounds], rivals: Rivals, subject: u32) -> Bool {
  search.graph.has(subject)
    and are_right(scores, search.graph, search.decay, subject)
    and rivals.node_count == scores.size
    and rivals.subject == subject
    and rivals.accounts_for(scores)
}

spec fn are_tracked(search: Search, subject: u32, nodes: [u32]) -> Bool {
  every node in nodes { search.tracks(Pair.of(subject, node)) }
}

spec fn are_right(scores: [Bounds], graph: Graph, decay: Decay, subject: u32) -> Bool {
  scores.size == graph.sources.size
    and every node, bounds in scores { is_right(graph, decay, subject, node, bounds) }
}

// What the search knows of a pair's score, combined with what was known before.
fn combined(search: Search, a: u32, b: u32, before: Bounds) -> Bounds {
  proved require search.graph.has(a), search.graph.has(b)
  proved require encloses(search.graph, search.decay, a, b, before)
  claim is_right(search.graph, search.decay, a, b, result)

  known = search.known(a, b)
  proof right_bounds_overlap(search.graph, search.decay, a, b, known, before)
  intersection(known, before)
}

fn answer<T: Owned>(take value: T, is_precise: Bool, search: Search) -> Answer<T> {
  shortfall: Ending = if search.frontier.is_cut_short { :out_of_pairs } else { :out_of_digits }
  Answer {
    value,
    ending: if is_precise { :precise } else { shortfall },
    pairs_expanded: search.frontier.expanded.size,
  }
}
