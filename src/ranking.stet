// Picks a node's closest matches, and declares only the order that their bounds settle.

part proofs/ranking

import ./bounds { Bounds, Decay, Score }
import ./digraph { Graph }
import ./figures { shared_figure }
import ./truth { encloses, is_right }

pub data Match {
  node: Int,
  score: Bounds,
  // Whether it's certainly ahead of every later match, and of every node that isn't listed.
  is_ahead_of_rest: Bool,
}

pub data Ranking {
  // These are in falling order of their lower bounds, which may not be the true order where bounds
  // overlap. Each is known to score above zero.
  matches: List<Match>,
  // No node that's left out scores more than this, apart from the one that was asked about.
  others_at_most: Score,
}

pub spec fn Ranking.lists(self, node: Int) -> Bool {
  any found in @matches { found.node == node }
}

// Whether each match that's declared ahead has its bounds wholly above those of all the rest.
pub spec fn Ranking.is_cautious(self) -> Bool {
  every at, found in @matches {
    if found.is_ahead_of_rest {
      found.score.lower > @others_at_most
        and every later in at + 1..@matches.size { found.score.lower > @matches[later].score.upper }
    }
  }
}

// Whether the bounds hold for every node but the subject, be it listed or not.
pub spec fn Ranking.is_right_about(self, graph: Graph, decay: Decay, subject: Int) -> Bool {
  (every found in @matches {
    found.node != subject and is_right(graph, decay, subject, found.node, found.score)
  })
    and every node in 0..graph.sources.size {
      node == subject
        or @lists(node)
        or encloses(graph, decay, subject, node, Bounds.at_most(@others_at_most))
    }
}

// Whether it does no worse than counting shared sources. Each match has at least its shared figure,
// and a node whose figure is above zero is only left out of a full list of matches that outrank it.
pub spec fn Ranking.covers_shared_sources(
  self,
  graph: Graph,
  decay: Decay,
  subject: Int,
  count: Int,
) -> Bool {
  (every found in @matches {
    found.score.lower.units >= shared_figure(graph, decay, subject, found.node)
  })
    and every node in 0..graph.sources.size {
      if node != subject and not @lists(node) and shared_figure(graph, decay, subject, node) > 0 {
        @matches.size == count and every found in @matches {
          found.outranks(node, shared_figure(graph, decay, subject, node))
        }
      }
    }
}

// Whether it goes before a node whose lower bound is this many units.
spec fn Match.outranks(self, node: Int, units: Int) -> Bool {
  @score.lower.units > units or (@score.lower.units == units and @node < node)
}

// Whether the ranking reports these scores faithfully.
pub spec fn Ranking.reports(self, scores: [Bounds], subject: Int) -> Bool {
  (every found in @matches {
    0 <= found.node < scores.size and found.node != subject and found.score == scores[found.node]
  })
    and every node, score in scores {
      node == subject or @lists(node) or score.upper <= @others_at_most
    }
}

// Whether there are at most `count` matches, all different and above zero, with the best first.
pub spec fn Ranking.is_orderly(self, count: Int) -> Bool {
  @matches.size <= count and every at, found in @matches {
    found.score.lower > 0 and every earlier in 0..at {
      @matches[earlier].node != found.node and @matches[earlier].score.lower >= found.score.lower
    }
  }
}

// Whether a node that's known to score above zero is only left out of a full list of ones that
// outrank it, and `others_at_most` is no higher than it has to be.
pub spec fn Ranking.has_best_of(self, scores: [Bounds], subject: Int, count: Int) -> Bool {
  (every node, score in scores {
    if node != subject and not @lists(node) and score.lower > 0 {
      @matches.size == count and every found in @matches { found.outranks(node, score.lower.units) }
    }
  })
    and (@others_at_most == 0 or any node, score in scores {
      node != subject and not @lists(node) and score.upper == @others_at_most
    })
}

// What the ending `precise` promises: each match is narrow, and nothing that's left out can beat a
// match, or zero if the list has room, by more than the tolerance.
pub spec fn Ranking.is_precise(self, count: Int, tolerance: Score) -> Bool {
  (@matches.size == count or @others_at_most <= tolerance) and every found in @matches {
    found.score.upper - found.score.lower <= tolerance
      and @others_at_most - found.score.lower <= tolerance
  }
}

internal fn Ranking.meets(self, count: Size, tolerance: Score) -> Bool {
  claim result == @is_precise(count, tolerance)

  if @matches.size != count and @others_at_most > tolerance { return false }
  @matches.all(found => max(found.score.upper, @others_at_most) <= found.score.lower + tolerance)
}

// Lists up to `count` matches, given the subject's score against each node.
pub fn rank(scores: [Bounds], subject: u32, count: Size) -> Ranking {
  claim result.is_cautious() and result.is_orderly(count)
  claim result.reports(scores, subject) and result.has_best_of(scores, subject, count)

  listed = best_nodes(scores, subject, count)
  others_at_most = highest_unlisted(scores, subject, listed)

  var matches = listed.map(node => Match { node, score: scores[node], is_ahead_of_rest: false })
  var rest_at_most = others_at_most
  for at in reverse 0..matches.size {
    invariant matches.size == listed.size and rest_at_most >= others_at_most

    // Stating this keeps the proof of the order of ties short.
    invariant every k, found in matches {
      found.node == listed[k] and found.score == scores[listed[k]]
    }

    invariant every k in at..matches.size { matches[k].score.upper <= rest_at_most }

    score = matches[at].score
    matches[at].is_ahead_of_rest = score.is_ahead_of(Bounds.at_most(rest_at_most))
    rest_at_most = max(rest_at_most, score.upper)
  }

  Ranking { matches, others_at_most }
}

fn best_nodes(scores: [Bounds], subject: u32, count: Size) -> List<Int> {
  claim result.size <= count
  claim every node in result {
    0 <= node < scores.size and node != subject and scores[node].lower > 0
  }

  claim every at, node in result {
    every earlier in 0..at {
      result[earlier] != node and scores[result[earlier]].lower >= scores[node].lower
    }
  }

  claim every node, score in scores {
    if node != subject and not result.has(node) and score.lower > 0 {
      result.size == count and every best in result { goes_before(scores, best, node) }
    }
  }

  // Nearly every node may score above zero, so the list is cut back now and then, and from there on
  // a node has to beat the last one that was kept.
  var nodes = List<Int>(), to_beat: Score = 0
  for node, score in scores {
    invariant nodes.all_distinct(other => other) and every other in nodes {
      0 <= other < node and other != subject and scores[other].lower > 0
    }

    invariant has_ties_in_order(scores, nodes)
    invariant every done in 0..node { done == subject or was_weighed(scores, done, nodes, count) }
    invariant to_beat == 0 or nodes.count(other => lower_of(scores, other) >= to_beat) >= count

    if node == subject or score.lower <= to_beat { continue }
    nodes.push(node)
    if nodes.size > 2 * count {
      keep_best(edit nodes, scores, count)
      to_beat = if nodes.last() is some(last) { scores[last].lower } else { 1 }
    }
  }

  keep_best(edit nodes, scores, count)
  nodes
}

fn keep_best(edit nodes: List<Int>, scores: [Bounds], count: Size) {
  proved require nodes.all_distinct(node => node), every node in nodes { 0 <= node < scores.size }
  proved require has_ties_in_order(scores, nodes)
  claim nodes.size == min(old nodes.size, count) and every node in nodes { (old nodes).has(node) }
  claim every at, node in nodes {
    every earlier in 0..at { goes_before(scores, nodes[earlier], node) }
  }

  claim every node in 0..scores.size {
    if was_weighed(scores, node, old nodes, count) { was_weighed(scores, node, nodes, count) }
  }

  nodes.sort_by_int(node => -scores[node].lower.units)
  nodes.truncate(count)
}

fn highest_unlisted(scores: [Bounds], subject: u32, listed: [Int]) -> Score {
  claim every node, score in scores { node == subject or listed.has(node) or score.upper <= result }
  claim result == 0 or any node, score in scores {
    node != subject and not listed.has(node) and score.upper == result
  }

  skipped = Set.of(listed)
  var highest: Score = 0
  for node, score in scores {
    if score.upper > highest and node != subject and not skipped.has(node) { highest = score.upper }
  }

  highest
}
