// Builds a ranking, with weights or without, from the subject's score against each node.

part proofs/selection

import ./bounds { Bounds, Decay }
import ./digraph { Graph }
import ./leads { withdraw_unsure_leads }
import ./ranking { Match, Ranking }
import ./truth { encloses, one_way_encloses }
import ./weighted_bounds { WeightedScore, weigh_node, weighted_at }
import ./weighted_ranking { WeightedMatch, WeightedRanking }
import ./weighting { Weight, max_weight, no_weights }

// Lists up to `count` matches, given the subject's score against each node.
pub fn rank(scores: [Bounds], subject: u32, count: Size) -> Ranking {
  claim result.is_cautious() and result.is_orderly(count)
  claim result.reports(scores, subject) and result.has_best_of(scores, subject, count)

  unweighted(rank_by_weight(scores, no_weights, subject, count))
}

// Drops the weighted bounds from a ranking in which every node weighs 1.
pub fn unweighted(ranking: WeightedRanking) -> Ranking {
  proved require ranking.others_at_most <= 1

  Ranking {
    matches: ranking.matches.map(found => Match {
      node: found.node,
      score: found.score,
      is_ahead_of_rest: found.is_ahead_of_rest,
    }),
    others_at_most: ranking.others_at_most,
  }
}

pub fn rank_by_weight(
  scores: [Bounds],
  weights: [Weight],
  subject: u32,
  count: Size,
) -> WeightedRanking {
  claim result.is_cautious() and result.is_orderly(count)
  claim result.reports(scores, weights, subject)
    and result.has_best_of(scores, weights, subject, count)

  listed = best_nodes(scores, weights, subject, count)
  others_at_most = highest_unlisted(scores, weights, subject, listed)

  var matches = listed.map(node => WeightedMatch {
    node,
    score: scores[node],
    weighted: weigh_node(scores, weights, node),
    is_ahead_of_rest: true,
  })

  withdraw_unsure_leads(
    edit matches,
    others_at_most,
    found => found.weighted,
    found => WeightedMatch { ..found, is_ahead_of_rest: false },
  )
  WeightedRanking { matches, others_at_most }
}

// This is inline so that a ranking without weights gets a loop that doesn't ask for them.
inline fn best_nodes(scores: [Bounds], weights: [Weight], subject: u32, count: Size) -> List<Int> {
  claim result.size <= count
  claim every node in result {
    0 <= node < scores.size and node != subject and lower_of(scores, weights, node) > 0
  }

  claim every at, node in result {
    every earlier in 0..at {
      result[earlier] != node
        and lower_of(scores, weights, result[earlier]) >= lower_of(scores, weights, node)
    }
  }

  claim every node in 0..scores.size {
    if node != subject and not result.has(node) and lower_of(scores, weights, node) > 0 {
      result.size == count and every best in result { goes_before(scores, weights, best, node) }
    }
  }

  // Nearly every node may score above zero, so the list is cut back now and then, and from there on
  // a node has to beat the last one that was kept.
  var nodes = List<Int>(), to_beat: WeightedScore = 0
  for node in 0..scores.size {
    invariant nodes.all_distinct(other => other) and every other in nodes {
      0 <= other < node and other != subject and lower_of(scores, weights, other) > 0
    }

    invariant has_ties_in_order(scores, weights, nodes)
    invariant every done in 0..node {
      done == subject or was_considered(scores, weights, done, nodes, count)
    }

    invariant to_beat == 0
      or nodes.count(other => lower_of(scores, weights, other) >= to_beat) >= count

    if node == subject or weigh_node(scores, weights, node).lower <= to_beat { continue }
    nodes.push(node)
    if nodes.size > 2 * count {
      keep_best(edit nodes, scores, weights, count)
      to_beat = if nodes.last() is some(last) {
        weigh_node(scores, weights, last).lower
      } else {
        max_weight
      }
    }
  }

  keep_best(edit nodes, scores, weights, count)
  nodes
}

fn keep_best(edit nodes: List<Int>, scores: [Bounds], weights: [Weight], count: Size) {
  proved require nodes.all_distinct(node => node), every node in nodes { 0 <= node < scores.size }
  proved require has_ties_in_order(scores, weights, nodes)
  claim nodes.size == min(old nodes.size, count) and every node in nodes { (old nodes).has(node) }
  claim every at, node in nodes {
    every earlier in 0..at { goes_before(scores, weights, nodes[earlier], node) }
  }

  claim every node in 0..scores.size {
    if was_considered(scores, weights, node, old nodes, count) {
      was_considered(scores, weights, node, nodes, count)
    }
  }

  // A sort that asked about weights at each comparison would slow a ranking that has none.
  if weights.is_empty() {
    nodes.sort_by_int(node => -scores[node].lower.units)
  } else {
    nodes.sort_by_int(node => -weigh_node(scores, weights, node).lower.units)
  }

  spec sorted = nodes
  prove every at, node in sorted {
    every earlier in 0..at { goes_before(scores, weights, sorted[earlier], node) }
  }

  nodes.truncate(count)
  prove every node in 0..scores.size {
    if was_considered(scores, weights, node, old nodes, count) {
      was_considered(scores, weights, node, nodes, count)
    }
  } by {
    cutting_forgets_none(scores, weights, node, old nodes, sorted, count)
  }
}

fn highest_unlisted(
  scores: [Bounds],
  weights: [Weight],
  subject: u32,
  listed: [Int],
) -> WeightedScore {
  proved require every node in listed { 0 <= node < scores.size }
  claim every node in 0..scores.size {
    node == subject or listed.has(node) or weighted_at(scores, weights, node).upper <= result
  }

  claim result == 0 or any node in 0..scores.size {
    node != subject and not listed.has(node) and weighted_at(scores, weights, node).upper == result
  }

  var is_listed = List.filled(scores.size, false)
  for node in listed { is_listed[node] = true }

  // With no branch in it, this loop runs on vectors.
  var highest: WeightedScore = 0
  for node in 0..scores.size {
    upper = weigh_node(scores, weights, node).upper
    highest = max(highest, if node == subject or is_listed[node] { 0 } else { upper })
  }

  highest
}
