// Why a ranking is precise once no rival is waiting or in doubt.

part of rivals

spec fn Rivals.lower_of(self, scores: [Bounds], node: u32) -> WeightedScore {
  if node < scores.size { weighted_at(scores, @weighting.given(), node).lower } else { 0 }
}

spec fn are_others(nodes: [u32], node_count: Int, subject: u32) -> Bool {
  are_below(nodes, node_count) and not nodes.has(subject) and nodes.all_distinct(node => node)
}

spec fn Rivals.contenders(self) -> [u32] { @leaders + @admitted }

pub spec fn Rivals.has_contenders_of(self, earlier: Rivals) -> Bool {
  every node in earlier.contenders() { @contenders().has(node) }
}

// How many of the contenders are known to score at least this many units.
spec fn Rivals.reaching(self, scores: [Bounds], units: Int) -> Int {
  @contenders().count(node => @lower_of(scores, node).units >= units)
}

spec fn Rivals.is_settled(self, scores: [Bounds], score: WeightedBounds) -> Bool {
  score.width() <= @tolerance or @reaching(scores, score.upper.units - @tolerance.units) >= @count
}

pub spec fn Rivals.accounts_for(self, scores: [Bounds]) -> Bool {
  opaque
  every node: u32 {
    if node < scores.size and node != @subject {
      @waiting.has(node)
        or @in_doubt.has(node)
        or @is_settled(scores, weighted_at(scores, @weighting.given(), node))
    }
  }
}

pub spec fn are_narrowed(before: [Bounds], after: [Bounds]) -> Bool {
  after.size == before.size and every node, score in after {
    before[node].lower <= score.lower and score.upper <= before[node].upper
  }
}

proof fn beaten_is_settled(
  rivals: Rivals,
  scores: [Bounds],
  lowers: [WeightedScore],
  to_beat: WeightedScore,
  score: WeightedBounds,
) {
  require is_permutation(lowers, rivals.contenders().map(node => rivals.lower_of(scores, node)))
  require to_beat == 0
    or (rivals.count <= lowers.size
      and every lower in lowers[lowers.size - rivals.count..] { lower >= to_beat })
  claim is_in_doubt(score, to_beat, rivals.tolerance) or rivals.is_settled(scores, score)

  spec units = score.upper.units - rivals.tolerance.units
  if to_beat == 0 or to_beat.units < units { return }
  spec cut = lowers.size - rivals.count
  prove lowers[cut..].count(lower => lower.units >= units) == rivals.count
}

spec fn Rivals.settles_beaten(self, scores: [Bounds], to_beat: WeightedScore) -> Bool {
  opaque
  every score: WeightedBounds {
    is_in_doubt(score, to_beat, @tolerance) or @is_settled(scores, score)
  }
}

proof fn dropping_unsettles_none(
  before: Rivals,
  after: Rivals,
  scores: [Bounds],
  to_beat: WeightedScore,
) {
  require before.accounts_for(scores), before.settles_beaten(scores, to_beat)
  require identical(after.leaders, before.leaders), identical(after.admitted, before.admitted)
  require after.subject == before.subject,
    identical(after.weighting, before.weighting),
    after.count == before.count,
    after.tolerance == before.tolerance
  require every node: u32 {
    if node < scores.size
        and is_in_doubt(
          weighted_at(scores, before.weighting.given(), node),
          to_beat,
          before.tolerance,
        ) {
      after.waiting.has(node) == before.waiting.has(node)
        and after.in_doubt.has(node) == before.in_doubt.has(node)
    }
  }

  claim after.accounts_for(scores)
}

pub proof fn narrowing_unsettles_none(rivals: Rivals, before: [Bounds], after: [Bounds]) {
  require rivals.accounts_for(before), are_narrowed(before, after)
  claim rivals.accounts_for(after)

  prove every node in 0..after.size {
    weighted_at(before, rivals.weighting.given(), node).lower
        <= weighted_at(after, rivals.weighting.given(), node).lower
      and weighted_at(after, rivals.weighting.given(), node).upper
        <= weighted_at(before, rivals.weighting.given(), node).upper
  }
}

pub proof fn admitting_unsettles_none(
  before: Rivals,
  after: Rivals,
  batch: [u32],
  scores: [Bounds],
) {
  require before.accounts_for(scores), before.waiting == after.waiting + batch
  require after.has_contenders_of(before), after.in_doubt == before.in_doubt + batch
  require after.subject == before.subject,
    after.weighting == before.weighting,
    after.count == before.count,
    after.tolerance == before.tolerance
  claim after.accounts_for(scores)

  prove every units: Int {
    before.reaching(scores, units) <= after.reaching(scores, units)
  } by {
    pigeonhole(
      before.contenders().filter(node => before.lower_of(scores, node).units >= units),
      node => node,
      after.contenders().filter(node => after.lower_of(scores, node).units >= units),
    )
  }
}

// If `count` nodes reach a score, then either one was left out for better ones, or they are the
// matches.
proof fn matches_reach(rivals: Rivals, scores: [Bounds], ranking: WeightedRanking, units: Int) {
  require ranking.reports(scores, rivals.weighting.given(), rivals.subject),
    ranking.matches.size <= rivals.count
  require ranking.has_best_of(scores, rivals.weighting.given(), rivals.subject, rivals.count)
  require units > 0, rivals.reaching(scores, units) >= rivals.count
  claim ranking.matches.size == rivals.count
  claim every found in ranking.matches { found.weighted.lower.units >= units }

  spec nodes = rivals.contenders().filter(node => rivals.lower_of(scores, node).units >= units)
  if every node in nodes { ranking.lists(node) } {
    spec listed = ranking.matches.map(found => found.node)
    pigeonhole(nodes, node => Int(node), listed)
  }
}

pub proof fn settled_is_precise(rivals: Rivals, scores: [Bounds], ranking: WeightedRanking) {
  require ranking.reports(scores, rivals.weighting.given(), rivals.subject),
    ranking.matches.size <= rivals.count
  require ranking.has_best_of(scores, rivals.weighting.given(), rivals.subject, rivals.count),
    scores.size < 1 << 32
  require rivals.accounts_for(scores), rivals.waiting.size == 0
  claim if rivals.in_doubt.size == 0 { ranking.is_precise(rivals.count, rivals.tolerance) }

  if rivals.in_doubt.size > 0 { return }
  prove every node in 0..scores.size {
    if node != rivals.subject
        and weighted_at(scores, rivals.weighting.given(), node).width() > rivals.tolerance {
      ranking.matches.size == rivals.count and every found in ranking.matches {
        weighted_at(scores, rivals.weighting.given(), node).upper - found.weighted.lower
          <= rivals.tolerance
      }
    }
  } by {
    matches_reach(
      rivals,
      scores,
      ranking,
      weighted_at(scores, rivals.weighting.given(), node).upper.units - rivals.tolerance.units,
    )
  }
}
