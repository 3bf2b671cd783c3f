// Tracks which nodes still need work before a list of closest matches is precise. It goes by
// weighted scores throughout.

part proofs/rivals

import ./bounds { Bounds, Score }
import ./digraph { are_below }
import ./selection { rank_by_weight }
import ./weighted_bounds { WeightedBounds, WeightedScore, weighted_at }
import ./weighted_ranking { WeightedRanking }
import ./weighting { Weighting }

pub type Rivals {
  pub readonly node_count: ProofOnly<Size>,
  pub readonly subject: ProofOnly<u32>,
  pub readonly weighting: Weighting,
  pub readonly count: Size,
  pub readonly tolerance: Score,
  // The nodes that haven't been searched yet. The last has the highest upper bound, and of those
  // that tie, the lowest number.
  pub readonly waiting: List<u32>,
  // The best matches by their shared figures, until they're admitted. They can beat a rival without
  // being searched, which saves narrowing one that only has a high upper bound.
  leaders: List<u32>,
  pub readonly admitted: List<u32> = [],
  // The admitted nodes that aren't settled.
  pub readonly in_doubt: List<u32> = [],
}
  claim @weighting.covers(@node_count)
  claim are_below(@waiting, @node_count) and are_below(@admitted, @node_count)
  claim are_below(@in_doubt, @node_count) and @waiting.size + @in_doubt.size <= @node_count
  claim @count > 0 or @waiting.size == 0
  claim (@waiting + @admitted).all_distinct(node => node)
  claim not @waiting.has(@subject) and not @admitted.has(@subject)
  claim every node in @in_doubt { @admitted.has(node) }
  claim are_below(@leaders, @node_count) and not @leaders.has(@subject)
  claim @contenders().all_distinct(node => node)

// `scores` has the subject's score against each node, and `count` matches are wanted.
pub fn Rivals.new(
  scores: [Bounds],
  weighting: Weighting,
  subject: u32,
  count: Size,
  tolerance: Score,
) -> Rivals {
  from weighting
  require scores.size < 1 << 32

  proved require weighting.covers(scores.size)
  claim result.node_count == scores.size and result.subject == subject
  claim result.weighting == weighting and result.count == count and result.tolerance == tolerance
  claim result.in_doubt.size == 0 and result.accounts_for(scores)

  Rivals {
    node_count: proof_only(scores.size),
    subject: proof_only(subject),
    weighting,
    count,
    tolerance,
    waiting: if count > 0 { by_promise(scores, weighting, subject, tolerance) } else { [] },
    leaders: best_so_far(scores, weighting, subject, count),
  }
}

// The nodes that may score above the tolerance, with the most promising last. That includes those
// whose bounds are already narrow, or else the first batch would fill up with nodes that they beat.
fn by_promise(scores: [Bounds], weighting: Weighting, subject: u32, tolerance: Score) -> List<u32> {
  require scores.size < 1 << 32

  proved require weighting.covers(scores.size)
  claim are_others(result, scores.size, subject) and result.size <= scores.size
  claim every node: u32 {
    if node < scores.size and node != subject {
      result.has(node) or weighted_at(scores, weighting.given(), node).width() <= tolerance
    }
  }

  var nodes = List<u32>()
  for node in 0..scores.size {
    invariant nodes.all_distinct(other => other) and every other in nodes { other < node }

    if node != subject and weighting.apply(node, scores[node]).upper > tolerance {
      nodes.push(u32(node))
    }
  }

  nodes.sort_by(node => (weighting.apply(node, scores[node]).upper.units, -Int(node)))
  nodes
}

fn best_so_far(scores: [Bounds], weighting: Weighting, subject: u32, count: Size) -> List<u32> {
  require scores.size < 1 << 32

  proved require weighting.covers(scores.size)
  claim are_others(result, scores.size, subject)

  rank_by_weight(scores, weighting, subject, count).matches.map(found => u32(found.node))
}

// Admits the most promising nodes, if any are left. Batches double, so there are few of them.
pub fn Rivals.admit_batch(edit self) -> List<u32>? {
  claim if result is some(batch) {
    are_below(batch, @node_count) and @waiting.size < old @waiting.size
  }

  claim if result is some(batch) {
    old @waiting == @waiting + batch
      and @admitted == old @admitted + batch
      and @in_doubt == old @in_doubt + batch
      and @has_contenders_of(old self)
  } else {
    @waiting.size == 0 and identical(self, old self)
  }

  if @waiting.is_empty() { return none }
  size = min(max(@count, @admitted.size), @waiting.size)
  batch = @waiting.split_off(@waiting.size - size)
  newcomers = Set.of(batch)
  @leaders.retain(node => not newcomers.has(node))
  @admitted.extend(batch)
  @in_doubt.extend(batch)
  batch
}

// A node is settled once its bounds are narrow, or it can't beat the last of the matches by more
// than the tolerance.
pub fn Rivals.drop_settled(edit self, scores: [Bounds]) {
  proved require scores.size == @node_count, @accounts_for(scores)
  claim @accounts_for(scores) and @waiting.size <= old @waiting.size
  claim every node in @in_doubt {
    (old @in_doubt).has(node) and weighted_at(scores, @weighting.given(), node).width() > @tolerance
  }

  to_beat = @score_to_beat(scores, gain: 0)
  spec before = self
  @waiting.retain(node => is_in_doubt(@weighting.apply(node, scores[node]), to_beat, @tolerance))
  @in_doubt.retain(node => is_in_doubt(@weighting.apply(node, scores[node]), to_beat, @tolerance))
  proof dropping_unsettles_none(before, self, scores, to_beat)
}

// Whether every rival in doubt might be settled if each plain score got narrower by up to `gain`.
pub fn Rivals.could_settle(self, scores: [Bounds], gain: Score) -> Bool {
  proved require scores.size == @node_count

  to_beat = @score_to_beat(scores, gain)
  @in_doubt.all(node => not is_in_doubt(@at_best(scores, node, gain), to_beat, @tolerance))
}

// The lower bound that would take the last of `count` places if each plain score got narrower by up
// to `gain`, or 0 if there's room for more.
fn Rivals.score_to_beat(self, scores: [Bounds], gain: Score) -> WeightedScore {
  proved require scores.size == @node_count
  claim if gain == 0 { @settles_beaten(scores, result) }

  contenders = @leaders + @admitted
  var lowers = contenders.map(node => @at_best(scores, node, gain).lower)

  // Stating this keeps the proof short enough for an importer to find again.
  prove if gain == 0 { lowers == @contenders().map(node => @lower_of(scores, node)) }
  lowers.sort()
  to_beat: WeightedScore = if 0 < @count <= lowers.size { lowers[lowers.size - @count] } else { 0 }
  prove every score: WeightedBounds {
    if gain == 0 {
      is_in_doubt(score, to_beat, @tolerance) or @is_settled(scores, score)
    }
  } by {
    beaten_is_settled(self, scores, lowers, to_beat, score)
  }

  to_beat
}

// The gain could come at either end of a node's bounds, so this moves both.
fn Rivals.at_best(self, scores: [Bounds], node: u32, gain: Score) -> WeightedBounds {
  require node < scores.size, @weighting.covers(scores.size)

  claim if gain == 0 { result == weighted_at(scores, @weighting.given(), node) }

  lower = min(scores[node].lower + gain, scores[node].upper)
  @weighting.apply(node, Bounds { lower, upper: max(scores[node].upper - gain, lower) })
}

fn is_in_doubt(score: WeightedBounds, to_beat: WeightedScore, tolerance: Score) -> Bool {
  score.upper > max(score.lower, to_beat) + tolerance
}
