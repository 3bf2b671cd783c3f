// What it means to have the best candidates, and why a ranking in which every node weighs 1 is
// still right without its weighted bounds.

part of selection

spec fn candidate_at(scores: [Bounds], weighting: Weighting, node: Size) -> Candidate {
  opaque

  require node < scores.size
  claim result.node == node

  Candidate { node, lower: weighted_at(scores, weighting.given(), node).lower }
}

// Whether each is a node other than the subject, with its own lower bound, which is above zero.
spec fn are_candidates(
  best: [Candidate],
  scores: [Bounds],
  weighting: Weighting,
  subject: u32,
) -> Bool {
  every other in best {
    other.node < scores.size
      and other.node != subject
      and other == candidate_at(scores, weighting, other.node)
      and other.lower > 0
  }
}

spec fn has_node(best: [Candidate], node: Int) -> Bool {
  any other in best { other.node == node }
}

spec fn Candidate.goes_before(self, other: Candidate) -> Bool {
  @lower > other.lower or (@lower == other.lower and @node < other.node)
}

spec fn are_best_first(best: [Candidate]) -> Bool {
  every at, other in best {
    every earlier in 0..at { best[earlier].goes_before(other) }
  }
}

// The sort is stable, so it keeps this.
spec fn has_ties_in_order(best: [Candidate]) -> Bool {
  every at, other in best {
    every earlier in 0..at {
      best[earlier].lower != other.lower or best[earlier].node < other.node
    }
  }
}

// Whether it's among the best, or else doesn't belong there.
spec fn Candidate.was_considered(self, best: [Candidate], count: Int) -> Bool {
  opaque
  @lower == 0 or best.has(self) or best.count(other => other.goes_before(self)) >= count
}

pub proof fn unweighted_is_right(
  ranking: WeightedRanking,
  graph: Graph,
  decay: Decay,
  subject: Int,
) {
  require graph.has(subject), ranking.others_at_most <= 1
  require ranking.is_right_about(graph, decay, Weighting.unweighted.given(), subject)
  claim unweighted(ranking).is_right_about(graph, decay, subject)

  spec rest = Bounds.at_most(ranking.others_at_most)
  prove every node in 0..graph.sources.size {
    if node != subject and not ranking.lists(node) { encloses(graph, decay, subject, node, rest) }
  } by {
    one_way_encloses(graph, decay, subject, node, rest)
  }
}
