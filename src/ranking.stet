// Picks a node's closest matches, and declares only the order that their bounds settle.

import ./bounds { Bounds, Decay, Score }
import ./digraph { Graph }
import ./truth { encloses, is_right }

pub data Match {
  node: Int,
  score: Bounds,
  // Whether it's certainly ahead of every later match, and of every node that isn't listed.
  is_ahead_of_rest: Bool,
}

pub data Ranking {
  // These are in falling order of their lower bounds, which may not be the true order where bounds
  // overlap. Each is known to score above zero.
  matches: List<Match>,
  // No node that's left out scores more than this, apart from the one that was asked about.
  others_at_most: Score,
}

pub spec fn Ranking.lists(self, node: Int) -> Bool {
  any found in @matches { found.node == node }
}

// Whether each match that's declared ahead has its bounds wholly above those of all the rest.
pub spec fn Ranking.is_cautious(self) -> Bool {
  every at, found in @matches {
    if found.is_ahead_of_rest {
      found.score.lower > @others_at_most
        and every later in at + 1..@matches.size { found.score.lower > @matches[later].score.upper }
    }
  }
}

// Whether the bounds hold for every node but the subject, be it listed or not.
pub spec fn Ranking.is_right_about(self, graph: Graph, decay: Decay, subject: Int) -> Bool {
  (every found in @matches {
    found.node != subject and is_right(graph, decay, subject, found.node, found.score)
  })
    and every node in 0..graph.sources.size {
      node == subject
        or @lists(node)
        or encloses(graph, decay, subject, node, Bounds.at_most(@others_at_most))
    }
}

// Whether the ranking reports these scores faithfully.
pub spec fn Ranking.reports(self, scores: [Bounds], subject: Int) -> Bool {
  (every found in @matches {
    0 <= found.node < scores.size and found.node != subject and found.score == scores[found.node]
  })
    and every node, score in scores {
      node == subject or @lists(node) or score.upper <= @others_at_most
    }
}

// Lists up to `count` matches, given the subject's score against each node.
pub fn rank(scores: [Bounds], subject: u32, count: Size) -> Ranking {
  claim result.is_cautious() and result.matches.size <= count
  claim result.reports(scores, subject)

  listed = best_nodes(scores, subject, count)
  others_at_most = highest_unlisted(scores, subject, listed)

  var matches = listed.map(node => Match { node, score: scores[node], is_ahead_of_rest: false })
  var rest_at_most = others_at_most
  for at in reverse 0..matches.size {
    invariant matches.size == listed.size and rest_at_most >= others_at_most

    invariant every k in at..matches.size { matches[k].score.upper <= rest_at_most }

    score = matches[at].score
    matches[at].is_ahead_of_rest = score.is_ahead_of(Bounds.at_most(rest_at_most))
    rest_at_most = max(rest_at_most, score.upper)
  }

  Ranking { matches, others_at_most }
}

fn best_nodes(scores: [Bounds], subject: u32, count: Size) -> List<Int> {
  claim result.size <= count
  claim every node in result { 0 <= node < scores.size and node != subject }

  var nodes = List<Int>()
  for node, score in scores {
    if node != subject and score.lower > 0 { nodes.push(node) }
  }

  nodes.sort_by(node => -scores[node].lower.units)
  nodes.truncate(count)
  nodes
}

fn highest_unlisted(scores: [Bounds], subject: u32, listed: [Int]) -> Score {
  claim every node, score in scores { node == subject or listed.has(node) or score.upper <= result }

  skipped = Set.of(listed)
  var highest: Score = 0
  for node, score in scores {
    if node != subject and not skipped.has(node) { highest = max(highest, score.upper) }
  }

  highest
}

pub proof fn ranking_is_right(
  ranking: Ranking,
  scores: [Bounds],
  graph: Graph,
  decay: Decay,
  subject: Int,
) {
  require ranking.reports(scores, subject), scores.size == graph.sources.size
  require every node, score in scores { is_right(graph, decay, subject, node, score) }
  claim ranking.is_right_about(graph, decay, subject)
}
