// Picks a node's closest matches, and declares only the order that their bounds settle.

part proofs/ranking

import ./bounds { Bounds, Decay, Score }
import ./digraph { Graph }
import ./figures { shared_figure }
import ./places { Places, is_rounded_up }
import ./truth { encloses, is_right, one_way_encloses }
import ./weighted_bounds { WeightedBounds, WeightedScore, weigh_node, weighted_at }
import ./weighted_ranking { WeightedMatch, WeightedRanking }
import ./weighting { Weight, max_weight, no_weights }

pub data Match {
  node: Int,
  score: Bounds,
  // Whether it's certainly ahead of every later match, and of every node that isn't listed.
  is_ahead_of_rest: Bool,
}

pub data Ranking {
  // These are in falling order of their lower bounds, which may not be the true order where bounds
  // overlap. Each is known to score above zero.
  matches: List<Match>,
  // No node that's left out scores more than this, apart from the one that was asked about.
  others_at_most: Score,
}

// The same matches in the same order, with every number rounded outward to that many decimal
// places. A match is no longer ahead of the rest if its bounds now overlap theirs.
pub fn Ranking.shortened(self, places: Places) -> Ranking {
  claim never panics
  claim terminates
  claim result.shortens(self, places) and result.is_cautious()
  claim every at, found in result.matches {
    found.is_ahead_of_rest == (@matches[at].is_ahead_of_rest and result.clears_rest(at))
  }

  unweighted(weighted_by_one(self).shortened(places))
}

// Whether it lists the same nodes in the same order, with each number shortened from its own value.
pub spec fn Ranking.shortens(self, full: Ranking, places: Places) -> Bool {
  is_rounded_up(@others_at_most, full.others_at_most, places)
    and @matches.size == full.matches.size
    and every at, found in @matches {
      found.node == full.matches[at].node and found.score.shortens(full.matches[at].score, places)
    }
}

// Whether this match's bounds are wholly above the later ones', and above the limit.
pub spec fn Ranking.clears_rest(self, at: Int) -> Bool {
  0 <= at < @matches.size
    and @matches[at].score.lower > @others_at_most
    and every later in at + 1..@matches.size {
      @matches[at].score.lower > @matches[later].score.upper
    }
}

pub spec fn Ranking.lists(self, node: Int) -> Bool {
  any found in @matches { found.node == node }
}

// Whether each match that's declared ahead has its bounds wholly above those of all the rest.
pub spec fn Ranking.is_cautious(self) -> Bool {
  every at, found in @matches {
    if found.is_ahead_of_rest {
      found.score.lower > @others_at_most
        and every later in at + 1..@matches.size { found.score.lower > @matches[later].score.upper }
    }
  }
}

// Whether the bounds hold for every node but the subject, be it listed or not.
pub spec fn Ranking.is_right_about(self, graph: Graph, decay: Decay, subject: Int) -> Bool {
  (every found in @matches {
    found.node != subject and is_right(graph, decay, subject, found.node, found.score)
  })
    and every node in 0..graph.sources.size {
      node == subject
        or @lists(node)
        or encloses(graph, decay, subject, node, Bounds.at_most(@others_at_most))
    }
}

// Whether it does no worse than counting shared sources. Each match has at least its shared figure,
// and a node whose figure is above zero is only left out of a full list of matches that outrank it.
pub spec fn Ranking.covers_shared_sources(
  self,
  graph: Graph,
  decay: Decay,
  subject: Int,
  count: Int,
) -> Bool {
  (every found in @matches {
    found.score.lower.units >= shared_figure(graph, decay, subject, found.node)
  })
    and every node in 0..graph.sources.size {
      if node != subject and not @lists(node) and shared_figure(graph, decay, subject, node) > 0 {
        @matches.size == count and every found in @matches {
          found.outranks(node, shared_figure(graph, decay, subject, node))
        }
      }
    }
}

// Whether it goes before a node whose lower bound is this many units.
spec fn Match.outranks(self, node: Int, units: Int) -> Bool {
  @score.lower.units > units or (@score.lower.units == units and @node < node)
}

// Whether the ranking reports these scores faithfully.
pub spec fn Ranking.reports(self, scores: [Bounds], subject: Int) -> Bool {
  (every found in @matches {
    0 <= found.node < scores.size and found.node != subject and found.score == scores[found.node]
  })
    and every node, score in scores {
      node == subject or @lists(node) or score.upper <= @others_at_most
    }
}

// Whether there are at most `count` matches, all different and above zero, with the best first.
pub spec fn Ranking.is_orderly(self, count: Int) -> Bool {
  @matches.size <= count and every at, found in @matches {
    found.score.lower > 0 and every earlier in 0..at {
      @matches[earlier].node != found.node and @matches[earlier].score.lower >= found.score.lower
    }
  }
}

// Whether a node that's known to score above zero is only left out of a full list of ones that
// outrank it, and `others_at_most` is no higher than it has to be.
pub spec fn Ranking.has_best_of(self, scores: [Bounds], subject: Int, count: Int) -> Bool {
  (every node, score in scores {
    if node != subject and not @lists(node) and score.lower > 0 {
      @matches.size == count and every found in @matches { found.outranks(node, score.lower.units) }
    }
  })
    and (@others_at_most == 0 or any node, score in scores {
      node != subject and not @lists(node) and score.upper == @others_at_most
    })
}

// What the ending `precise` promises: each match is narrow, and nothing that's left out can beat a
// match, or zero if the list has room, by more than the tolerance.
pub spec fn Ranking.is_precise(self, count: Int, tolerance: Score) -> Bool {
  (@matches.size == count or @others_at_most <= tolerance) and every found in @matches {
    found.score.upper - found.score.lower <= tolerance
      and @others_at_most - found.score.lower <= tolerance
  }
}

// Lists up to `count` matches, given the subject's score against each node.
pub fn rank(scores: [Bounds], subject: u32, count: Size) -> Ranking {
  claim result.is_cautious() and result.is_orderly(count)
  claim result.reports(scores, subject) and result.has_best_of(scores, subject, count)

  unweighted(rank_by_weight(scores, no_weights, subject, count))
}

// Drops the weighted bounds from a ranking in which every node weighs 1.
pub fn unweighted(ranking: WeightedRanking) -> Ranking {
  proved require ranking.others_at_most <= 1

  Ranking {
    matches: ranking.matches.map(found => Match {
      node: found.node,
      score: found.score,
      is_ahead_of_rest: found.is_ahead_of_rest,
    }),
    others_at_most: ranking.others_at_most,
  }
}

fn weighted_by_one(ranking: Ranking) -> WeightedRanking {
  WeightedRanking {
    matches: ranking.matches.map(found => WeightedMatch {
      node: found.node,
      score: found.score,
      weighted: WeightedBounds { lower: found.score.lower, upper: found.score.upper },
      is_ahead_of_rest: found.is_ahead_of_rest,
    }),
    others_at_most: ranking.others_at_most,
  }
}

pub fn rank_by_weight(
  scores: [Bounds],
  weights: [Weight],
  subject: u32,
  count: Size,
) -> WeightedRanking {
  claim result.is_cautious() and result.is_orderly(count)
  claim result.reports(scores, weights, subject)
    and result.has_best_of(scores, weights, subject, count)

  listed = best_nodes(scores, weights, subject, count)
  others_at_most = highest_unlisted(scores, weights, subject, listed)

  var matches = listed.map(node => WeightedMatch {
    node,
    score: scores[node],
    weighted: weigh_node(scores, weights, node),
    is_ahead_of_rest: false,
  })

  var rest_at_most = others_at_most
  for at in reverse 0..matches.size {
    invariant matches.size == listed.size and rest_at_most >= others_at_most

    // Stating this keeps the proof of the order of ties short.
    invariant every k, found in matches {
      found.node == listed[k]
        and found.score == scores[listed[k]]
        and found.weighted == weighted_at(scores, weights, listed[k])
    }

    invariant every k in at..matches.size { matches[k].weighted.upper <= rest_at_most }

    weighted = matches[at].weighted
    matches[at].is_ahead_of_rest = weighted.lower > rest_at_most
    rest_at_most = max(rest_at_most, weighted.upper)
  }

  WeightedRanking { matches, others_at_most }
}

// This is inline so that a ranking without weights gets a loop that doesn't ask for them.
inline fn best_nodes(scores: [Bounds], weights: [Weight], subject: u32, count: Size) -> List<Int> {
  claim result.size <= count
  claim every node in result {
    0 <= node < scores.size and node != subject and lower_of(scores, weights, node) > 0
  }

  claim every at, node in result {
    every earlier in 0..at {
      result[earlier] != node
        and lower_of(scores, weights, result[earlier]) >= lower_of(scores, weights, node)
    }
  }

  claim every node in 0..scores.size {
    if node != subject and not result.has(node) and lower_of(scores, weights, node) > 0 {
      result.size == count and every best in result { goes_before(scores, weights, best, node) }
    }
  }

  // Nearly every node may score above zero, so the list is cut back now and then, and from there on
  // a node has to beat the last one that was kept.
  var nodes = List<Int>(), to_beat: WeightedScore = 0
  for node in 0..scores.size {
    invariant nodes.all_distinct(other => other) and every other in nodes {
      0 <= other < node and other != subject and lower_of(scores, weights, other) > 0
    }

    invariant has_ties_in_order(scores, weights, nodes)
    invariant every done in 0..node {
      done == subject or was_considered(scores, weights, done, nodes, count)
    }

    invariant to_beat == 0
      or nodes.count(other => lower_of(scores, weights, other) >= to_beat) >= count

    if node == subject or weigh_node(scores, weights, node).lower <= to_beat { continue }
    nodes.push(node)
    if nodes.size > 2 * count {
      keep_best(edit nodes, scores, weights, count)
      to_beat = if nodes.last() is some(last) {
        weigh_node(scores, weights, last).lower
      } else {
        max_weight
      }
    }
  }

  keep_best(edit nodes, scores, weights, count)
  nodes
}

fn keep_best(edit nodes: List<Int>, scores: [Bounds], weights: [Weight], count: Size) {
  proved require nodes.all_distinct(node => node), every node in nodes { 0 <= node < scores.size }
  proved require has_ties_in_order(scores, weights, nodes)
  claim nodes.size == min(old nodes.size, count) and every node in nodes { (old nodes).has(node) }
  claim every at, node in nodes {
    every earlier in 0..at { goes_before(scores, weights, nodes[earlier], node) }
  }

  claim every node in 0..scores.size {
    if was_considered(scores, weights, node, old nodes, count) {
      was_considered(scores, weights, node, nodes, count)
    }
  }

  // A sort that asked about weights at each comparison would slow a ranking that has none.
  if weights.is_empty() {
    nodes.sort_by_int(node => -scores[node].lower.units)
  } else {
    nodes.sort_by_int(node => -weigh_node(scores, weights, node).lower.units)
  }

  spec sorted = nodes
  prove every at, node in sorted {
    every earlier in 0..at { goes_before(scores, weights, sorted[earlier], node) }
  }

  nodes.truncate(count)
  prove every node in 0..scores.size {
    if was_considered(scores, weights, node, old nodes, count) {
      was_considered(scores, weights, node, nodes, count)
    }
  } by {
    cutting_forgets_none(scores, weights, node, old nodes, sorted, count)
  }
}

fn highest_unlisted(
  scores: [Bounds],
  weights: [Weight],
  subject: u32,
  listed: [Int],
) -> WeightedScore {
  proved require every node in listed { 0 <= node < scores.size }
  claim every node in 0..scores.size {
    node == subject or listed.has(node) or weighted_at(scores, weights, node).upper <= result
  }

  claim result == 0 or any node in 0..scores.size {
    node != subject and not listed.has(node) and weighted_at(scores, weights, node).upper == result
  }

  var is_listed = List.filled(scores.size, false)
  for node in listed { is_listed[node] = true }

  // With no branch in it, this loop runs on vectors.
  var highest: WeightedScore = 0
  for node in 0..scores.size {
    upper = weigh_node(scores, weights, node).upper
    highest = max(highest, if node == subject or is_listed[node] { 0 } else { upper })
  }

  highest
}
