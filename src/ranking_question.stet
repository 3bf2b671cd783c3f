// Ranks a node's matches in a large graph, by searching until no rival is in doubt.

import parallel
import ./answers { Answer, Effort, answer, is_too_fine }
import ./bounds { Bounds, Decay, Score, intersection }
import ./ceilings { score_ceilings }
import ./digraph { Graph, Pair, are_below }
import ./figures { raise_to_figures }
import ./ranking { Ranking }
import ./rivals {
  Rivals, admitting_unsettles_none, are_narrowed, narrowing_unsettles_none, settled_is_precise,
}
import ./search { Search, converged_is_narrow }
import ./selection { rank_by_weight, unweighted, unweighted_is_right }
import ./truth { encloses, is_right, right_bounds_overlap }
import ./weighted_bounds { plain_tolerance, weighing_magnifies_rounding }
import ./weighted_ranking { WeightedRanking, ranking_covers_shared_sources, ranking_is_right }
import ./weighting { Weighting, weight_of }

pub fn closest(
  graph: Graph,
  decay: Decay,
  subject: u32,
  count: Size,
  effort: Effort,
) -> Answer<Ranking> {
  require graph.has(subject)

  claim result.value.is_cautious() and result.value.is_right_about(graph, decay, subject)
  claim result.value.covers_shared_sources(graph, decay, subject, count)
  claim result.value.is_orderly(count)
  claim (result.ending == :precise) == result.value.is_precise(count, effort.tolerance)
  claim result.ending.has_cause(graph, decay, effort) and result.pairs_expanded <= effort.max_pairs

  found = closest_by_weight(graph, decay, subject, count, :unweighted, effort)
  proof unweighted_is_right(found.value, graph, decay, subject)
  Answer {
    value: unweighted(found.value),
    ending: found.ending,
    pairs_expanded: found.pairs_expanded,
  }
}

// Ceilings rule most nodes out. The rest become targets in batches, highest weighted ceiling first,
// until none is in doubt.
pub fn closest_by_weight(
  graph: Graph,
  decay: Decay,
  subject: u32,
  count: Size,
  weighting: Weighting,
  effort: Effort,
) -> Answer<WeightedRanking> {
  require graph.has(subject)

  proved require weighting.covers(graph.sources.size)
  claim result.value.is_cautious() and result.value.is_orderly(count)
  claim result.value.is_right_about(graph, decay, weighting.given(), subject)
  claim result.value.ignores_weightless(graph, weighting.given(), subject)
  claim result.value.covers_shared_sources(graph, decay, weighting.given(), subject, count)
  claim (result.ending == :precise) == result.value.is_precise(count, effort.tolerance)
  claim result.ending.has_weighted_cause(graph, decay, weighting.given(), subject, effort)
  claim result.pairs_expanded <= effort.max_pairs

  // A weight magnifies the slack in its node's ceiling, so the heaviest says how far back to go.
  slack = plain_tolerance(effort.tolerance, weighting.heaviest_other(subject))
  var search = Search.new(graph, decay, effort.max_pairs)
  var scores = first_scores(search, subject, slack, effort.max_depth)
  raise_to_figures(edit scores, graph, decay, subject)
  var rivals = Rivals.new(scores, weighting, subject, count, effort.tolerance)
  settle(edit search, edit scores, edit rivals, subject)

  ranking = rank_by_weight(scores, weighting, subject, count)
  proof ranking_is_right(ranking, scores, weighting.given(), graph, decay, subject)
  proof ranking_covers_shared_sources(
    ranking,
    scores,
    weighting.given(),
    graph,
    decay,
    subject,
    count,
  )
  proof settled_is_precise(rivals, scores, ranking)
  answer(ranking, ranking.meets(count, effort.tolerance), search)
}

// The subject's score against each node, before any pair is expanded.
fn first_scores(search: Search, subject: u32, tolerance: Score, max_depth: Size) -> List<Bounds> {
  proved require search.graph.has(subject)
  claim are_right(result, search.graph, search.decay, subject)

  var scores = score_ceilings(search.graph, search.decay, subject, tolerance, max_depth)
  spec ceilings = scores
  parallel.each_index(scores.size, node => {
    invariant every done in 0..node {
      is_right(search.graph, search.decay, subject, done, scores[done])
    }

    invariant every later in node..scores.size { scores[later] == ceilings[later] }

    scores[node] = combined(search, subject, u32(node), scores[node])
  })

  scores
}

fn settle(edit search: Search, edit scores: List<Bounds>, edit rivals: Rivals, subject: u32) {
  proved require are_in_step(search, scores, rivals, subject), rivals.in_doubt.size == 0
  claim are_in_step(search, scores, rivals, subject) and rivals.waiting.size == 0
  claim rivals.in_doubt.size == 0 or is_ranking_limited(search, rivals)
  claim are_narrowed(old scores, scores)

  loop {
    decreases rivals.waiting.size
    invariant are_tracked(search, subject, rivals.in_doubt) and are_narrowed(old scores, scores)

    spec before = rivals
    batch = rivals.admit_batch() else return
    proof admitting_unsettles_none(before, rivals, batch, scores)
    search_batch(edit search, edit scores, edit rivals, subject, batch)
  }
}

// Adds a batch of rivals to the search, and narrows the subject's scores until no admitted rival is
// in doubt, or the search can do no more.
fn search_batch(
  edit search: Search,
  edit scores: List<Bounds>,
  edit rivals: Rivals,
  subject: u32,
  batch: [u32],
) {
  proved require are_in_step(search, scores, rivals, subject), are_below(batch, scores.size)
  proved require every node in rivals.in_doubt {
    batch.has(node) or search.tracks(Pair.of(subject, node))
  }

  claim are_in_step(search, scores, rivals, subject)
    and are_tracked(search, subject, rivals.in_doubt)
  claim rivals.in_doubt.size == 0 or is_ranking_limited(search, rivals)
  claim rivals.waiting.size <= (old rivals).waiting.size and are_narrowed(old scores, scores)

  for at, node in batch {
    invariant search.tracks_all_of(old search) and are_tracked(search, subject, batch[..at])

    search.add_target(Pair.of(subject, node))
  }

  // Shared sources may have settled the batch already, so each round looks before it advances.
  var has_progressed = true
  loop {
    decreases search.work_left() + Int(has_progressed)
    invariant are_in_step(search, scores, rivals, subject)
    invariant are_tracked(search, subject, rivals.in_doubt) and are_narrowed(old scores, scores)
    invariant has_progressed or search.frontier.is_cut_short or search.has_converged()

    spec before = scores
    update_scores(edit scores, search, subject, rivals.admitted)
    proof narrowing_unsettles_none(rivals, before, scores)
    rivals.drop_settled(scores)
    if rivals.in_doubt.is_empty() { return }

    spec doubted = rivals.in_doubt[0]
    proof converged_is_narrow(search, subject, doubted, rivals.tolerance)
    proof weighing_magnifies_rounding(
      scores[doubted],
      weight_of(rivals.weighting.given(), doubted),
      search.decay,
      rivals.tolerance,
    )
    if not has_progressed { return }
    targets = rivals.in_doubt.map(node => Pair.of(subject, node))
    has_progressed =
      search.advance(targets, pause_at: search.frontier.budget, :settle_rivals(rivals, scores))
  }
}

fn update_scores(edit scores: List<Bounds>, search: Search, subject: u32, nodes: [u32]) {
  proved require search.graph.has(subject), are_below(nodes, scores.size)
  proved require are_right(scores, search.graph, search.decay, subject)
  claim are_right(scores, search.graph, search.decay, subject) and are_narrowed(old scores, scores)
  claim every node in nodes { scores[node].width() <= search.known(subject, node).width() }

  for node in nodes { scores[node] = combined(search, subject, node, scores[node]) }
}

// Whether the budget or rounding may have kept a search from settling the rivals.
spec fn is_ranking_limited(search: Search, rivals: Rivals) -> Bool {
  search.frontier.is_cut_short
    or is_too_fine(
      rivals.tolerance,
      search.graph,
      search.decay,
      rivals.weighting.given(),
      rivals.subject,
    )
}

spec fn are_in_step(search: Search, scores: [Bounds], rivals: Rivals, subject: u32) -> Bool {
  search.graph.has(subject)
    and are_right(scores, search.graph, search.decay, subject)
    and rivals.node_count == scores.size
    and rivals.subject == subject
    and rivals.accounts_for(scores)
}

spec fn are_tracked(search: Search, subject: u32, nodes: [u32]) -> Bool {
  every node in nodes { search.tracks(Pair.of(subject, node)) }
}

spec fn are_right(scores: [Bounds], graph: Graph, decay: Decay, subject: u32) -> Bool {
  scores.size == graph.sources.size
    and every node, bounds in scores { is_right(graph, decay, subject, node, bounds) }
}

// What the search knows of a pair's score, combined with what was known before.
fn combined(search: Search, a: u32, b: u32, before: Bounds) -> Bounds {
  proved require search.graph.has(a), search.graph.has(b)
  proved require encloses(search.graph, search.decay, a, b, before)
  claim is_right(search.graph, search.decay, a, b, result)

  known = search.known(a, b)
  proof right_bounds_overlap(search.graph, search.decay, a, b, known, before)
  intersection(known, before)
}
