// A ranking of a node's closest matches, and the rules that it keeps. selection.stet builds one.

import ./bounds { Bounds, Decay, Fraction, Score }
import ./digraph { Graph }
import ./figures { shared_figure }
import ./leads { withdraw_unsure_leads }
import ./places { Places, is_rounded_up }
import ./truth { encloses, is_right }
import ./weighted_bounds { weigh_by_one }

pub data Match {
  node: Int,
  score: Bounds,
  // Whether it's certainly ahead of every later match, and of every node that isn't listed.
  is_ahead_of_rest: Bool,
}

pub data Ranking {
  // These are in falling order of their lower bounds, which may not be the true order where bounds
  // overlap. Each is known to score above zero.
  matches: List<Match>,
  // No node that's left out scores more than this, apart from the one that was asked about.
  others_at_most: Score,
}

// The same matches in the same order, with every number rounded outward to that many decimal
// places. A match is no longer ahead of the rest if its bounds now overlap theirs.
pub fn Ranking.shortened(self, places: Places) -> Ranking {
  claim never panics
  claim terminates
  claim result.shortens(self, places) and result.is_cautious()
  claim every at, found in result.matches {
    found.is_ahead_of_rest == (@matches[at].is_ahead_of_rest and result.clears_rest(at))
  }

  others_at_most: Score = @others_at_most.round(places, :ceiling) else never
  var matches = @matches.map(found => Match { ..found, score: found.score.shortened(places) })
  withdraw_unsure_leads(
    edit matches,
    others_at_most,
    found => weigh_by_one(found.score),
    found => Match { ..found, is_ahead_of_rest: false },
  )
  Ranking { matches, others_at_most }
}

// Whether it lists the same nodes in the same order, with each number shortened from its own value.
pub spec fn Ranking.shortens(self, full: Ranking, places: Places) -> Bool {
  is_rounded_up(@others_at_most, full.others_at_most, places)
    and @matches.size == full.matches.size
    and every at, found in @matches {
      found.node == full.matches[at].node and found.score.shortens(full.matches[at].score, places)
    }
}

// Whether this match's bounds are wholly above the later ones', and above the limit.
pub spec fn Ranking.clears_rest(self, at: Int) -> Bool {
  0 <= at < @matches.size
    and @matches[at].score.lower > @others_at_most
    and every later in at + 1..@matches.size {
      @matches[at].score.lower > @matches[later].score.upper
    }
}

pub spec fn Ranking.lists(self, node: Int) -> Bool {
  any found in @matches { found.node == node }
}

// Whether each match that's declared ahead has its bounds wholly above those of all the rest.
pub spec fn Ranking.is_cautious(self) -> Bool {
  every at, found in @matches {
    if found.is_ahead_of_rest { @clears_rest(at) }
  }
}

// Whether the bounds hold for every node but the subject, be it listed or not.
pub spec fn Ranking.is_right_about(self, graph: Graph, decay: Decay, subject: Int) -> Bool {
  (every found in @matches {
    found.node != subject and is_right(graph, decay, subject, found.node, found.score)
  })
    and every node in 0..graph.sources.size {
      node == subject
        or @lists(node)
        or encloses(graph, decay, subject, node, Bounds.at_most(@others_at_most))
    }
}

// Whether it does no worse than counting shared sources. Each match has at least its shared figure,
// and a node whose figure is above zero is only left out of a full list of matches that outrank it.
pub spec fn Ranking.covers_shared_sources(
  self,
  graph: Graph,
  decay: Decay,
  subject: Int,
  count: Int,
) -> Bool {
  (every found in @matches {
    found.score.lower.units >= shared_figure(graph, decay, subject, found.node)
  })
    and every node in 0..graph.sources.size {
      if node != subject and not @lists(node) and shared_figure(graph, decay, subject, node) > 0 {
        @matches.size == count and every found in @matches {
          found.outranks(node, shared_figure(graph, decay, subject, node))
        }
      }
    }
}

// Whether it goes before a node whose lower bound is this many units.
spec fn Match.outranks(self, node: Int, units: Int) -> Bool {
  @score.lower.units > units or (@score.lower.units == units and @node < node)
}

// Whether the ranking reports these scores faithfully.
pub spec fn Ranking.reports(self, scores: [Bounds], subject: Int) -> Bool {
  (every found in @matches {
    0 <= found.node < scores.size and found.node != subject and found.score == scores[found.node]
  })
    and every node, score in scores {
      node == subject or @lists(node) or score.upper <= @others_at_most
    }
}

// Whether there are at most `count` matches, all different and above zero, with the best first.
pub spec fn Ranking.is_orderly(self, count: Int) -> Bool {
  @matches.size <= count and every at, found in @matches {
    found.score.lower > 0 and every earlier in 0..at {
      @matches[earlier].node != found.node and @matches[earlier].score.lower >= found.score.lower
    }
  }
}

// Whether a node that's known to score above zero is only left out of a full list of ones that
// outrank it, and `others_at_most` is no higher than it has to be.
pub spec fn Ranking.has_best_of(self, scores: [Bounds], subject: Int, count: Int) -> Bool {
  (every node, score in scores {
    if node != subject and not @lists(node) and score.lower > 0 {
      @matches.size == count and every found in @matches { found.outranks(node, score.lower.units) }
    }
  })
    and (@others_at_most == 0 or any node, score in scores {
      node != subject and not @lists(node) and score.upper == @others_at_most
    })
}

// What the ending `precise` promises: each match is narrow, and nothing that's left out can beat a
// match, or zero if the list has room, by more than the tolerance.
pub spec fn Ranking.is_precise(self, count: Int, tolerance: Fraction) -> Bool {
  (@matches.size == count or @others_at_most <= tolerance) and every found in @matches {
    found.score.upper - found.score.lower <= tolerance
      and @others_at_most - found.score.lower <= tolerance
  }
}
