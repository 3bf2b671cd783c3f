// Picks a node's closest matches, and declares only the order that their bounds settle.

import ./bounds { Bounds, Score }

pub data Match {
  node: Int,
  score: Bounds,
  // Whether it's certainly ahead of every later match, and of every node that isn't listed.
  is_ahead_of_rest: Bool,
}

pub data Ranking {
  // These are in falling order of their lower bounds, which may not be the true order where bounds
  // overlap. Each is known to score above zero.
  matches: List<Match>,
  // No node that's left out scores more than this, apart from the one that was asked about.
  others_at_most: Score,
}

// Lists up to `count` matches, given the subject's score against each node.
pub fn rank(scores: [Bounds], subject: u32, count: Size) -> Ranking {
  listed = best_nodes(scores, subject, count)
  others_at_most = highest_unlisted(scores, subject, listed)

  var matches = listed.map(node => Match { node, score: scores[node], is_ahead_of_rest: false })
  var rest_at_most = others_at_most
  for at in reverse 0..matches.size {
    score = matches[at].score
    matches[at].is_ahead_of_rest = score.is_ahead_of(Bounds.at_most(rest_at_most))
    rest_at_most = max(rest_at_most, score.upper)
  }

  Ranking { matches, others_at_most }
}

fn best_nodes(scores: [Bounds], subject: u32, count: Size) -> List<Int> {
  var nodes = List<Int>()
  for node, score in scores {
    if node != subject and score.lower > 0 { nodes.push(node) }
  }

  nodes.sort_by(node => -scores[node].lower.units)
  nodes.truncate(count)
  nodes
}

fn highest_unlisted(scores: [Bounds], subject: u32, listed: [Int]) -> Score {
  skipped = Set.of(listed)
  var highest: Score = 0
  for node, score in scores {
    if node != subject and not skipped.has(node) { highest = max(highest, score.upper) }
  }

  highest
}
