// Builds a ranking, with weights or without, from the subject's score against each node.

part proofs/selection

import ./bounds { Bounds, Decay }
import ./digraph { Graph }
import ./leads { withdraw_unsure_leads }
import ./ranking { Match, Ranking }
import ./truth { encloses, one_way_encloses }
import ./weighted_bounds { WeightedScore, weighted_at }
import ./weighted_ranking { WeightedMatch, WeightedRanking }
import ./weighting { Weighting, max_weight }

// Lists up to `count` matches, given the subject's score against each node.
pub fn rank(scores: [Bounds], subject: u32, count: Size) -> Ranking {
  claim result.is_cautious() and result.is_orderly(count)
  claim result.reports(scores, subject) and result.has_best_of(scores, subject, count)

  unweighted(rank_by_weight(scores, :unweighted, subject, count))
}

// Drops the weighted bounds from a ranking in which every node weighs 1.
pub fn unweighted(ranking: WeightedRanking) -> Ranking {
  proved require ranking.others_at_most <= 1

  Ranking {
    matches: ranking.matches.map(found => Match {
      node: found.node,
      score: found.score,
      is_ahead_of_rest: found.is_ahead_of_rest,
    }),
    others_at_most: ranking.others_at_most,
  }
}

// This and `best_candidates` are inline, so that `rank` gets loops that don't ask about weights.
pub inline fn rank_by_weight(
  scores: [Bounds],
  weighting: Weighting,
  subject: u32,
  count: Size,
) -> WeightedRanking {
  proved require weighting.covers(scores.size)
  claim result.is_cautious() and result.is_orderly(count)
  claim result.reports(scores, weighting.given(), subject)
    and result.has_best_of(scores, weighting.given(), subject, count)

  listed = best_candidates(scores, weighting, subject, count)
  others_at_most = highest_unlisted(scores, weighting, subject, listed)

  // Each match starts out ahead, and only stays so if its bounds settle that.
  var matches = listed.map(best => WeightedMatch {
    node: best.node,
    score: scores[best.node],
    weighted: weighting.apply(best.node, scores[best.node]),
    is_ahead_of_rest: true,
  })

  withdraw_unsure_leads(
    edit matches,
    others_at_most,
    found => found.weighted,
    found => WeightedMatch { ..found, is_ahead_of_rest: false },
  )
  WeightedRanking { matches, others_at_most }
}

// A node, and the lower bound on its weighted score.
data Candidate { node: Size, lower: WeightedScore }

inline fn best_candidates(
  scores: [Bounds],
  weighting: Weighting,
  subject: u32,
  count: Size,
) -> List<Candidate> {
  proved require weighting.covers(scores.size)
  claim result.size <= count and are_best_first(result)
  claim are_candidates(result, scores, weighting, subject)
  claim every node in 0..scores.size {
    node == subject or candidate_at(scores, weighting, node).was_considered(result, count)
  }

  // Nearly every node may score above zero, so the list is cut back now and then, and from there on
  // a node has to beat the last one that was kept.
  var best = List<Candidate>(), to_beat: WeightedScore = 0
  for node, score in scores {
    invariant every other in best { other.node < node }
    invariant every done in 0..node {
      done == subject or candidate_at(scores, weighting, done).was_considered(best, count)
    }

    invariant to_beat == 0 or best.count(other => other.lower >= to_beat) >= count

    lower = weighting.apply(node, score).lower
    if node == subject or lower <= to_beat { continue }
    best.push(Candidate { node, lower })
    if best.size > 2 * count {
      keep_best(edit best, count)
      to_beat = best.last()?.lower else max_weight
    }
  }

  keep_best(edit best, count)
  best
}

fn keep_best(edit best: List<Candidate>, count: Size) {
  proved require has_ties_in_order(best)
  claim best.size == min(old best.size, count) and are_best_first(best)
  claim every kept in best { (old best).has(kept) }
  claim every other: Candidate {
    if other.was_considered(old best, count) { other.was_considered(best, count) }
  }

  best.sort_by_int(candidate => -candidate.lower.units)
  prove are_best_first(best)
  best.truncate(count)
}

fn highest_unlisted(
  scores: [Bounds],
  weighting: Weighting,
  subject: u32,
  listed: [Candidate],
) -> WeightedScore {
  proved require weighting.covers(scores.size), every best in listed { best.node < scores.size }
  claim every node in 0..scores.size {
    node == subject
      or has_node(listed, node)
      or weighted_at(scores, weighting.given(), node).upper <= result
  }

  claim result == 0 or any node in 0..scores.size {
    node != subject
      and not has_node(listed, node)
      and weighted_at(scores, weighting.given(), node).upper == result
  }

  var is_listed = List.filled(scores.size, false)
  for best in listed { is_listed[best.node] = true }

  // With no branch in it, this loop runs on vectors.
  var highest: WeightedScore = 0
  for node in 0..scores.size {
    upper = weighting.apply(node, scores[node]).upper
    highest = max(highest, if node == subject or is_listed[node] { 0 } else { upper })
  }

  highest
}
