// Decides when a search sweeps, and when it expands.
//
// A sweep narrows each pair that has been expanded. Expanding takes in more pairs, which costs
// memory and slows every later sweep. At a high decay, it takes many sweeps to show whether more
// pairs are needed at all. So each time that a search advances:
//
// 1. If sweeps alone might reach its goal, it sweeps until they stall, and expands nothing.
// 2. Otherwise, or if they changed nothing, it doubles its frontier and then sweeps until they
//    stall.
//
// A poor choice here can waste time or pairs, but can't make any bounds wrong.

part of search

// Sweeps have stalled once one takes no more than 1/64 off the targets' width. That's only tuning:
// a higher number sweeps for longer before it asks whether to expand.
const stall_divisor = 64

// What would settle a question.
pub type Goal =
  | narrow_pair(Pair, Score)              // The pair's bounds are within this tolerance.
  | settle_rivals(read Rivals, [Bounds])  // No rival is in doubt, going by the subject's scores.

// Narrows the targets. Returns false once there's nothing more to learn from `pause_at` neighbor
// pairs, or the budget if that's less.
pub fn Search.advance(edit self, targets: [Pair], pause_at: i128, goal: Goal) -> Bool {
  proved require @can_target(targets), @can_aim_for(goal)
  claim @work_left() + Int(result) <= (old self).work_left()
  claim @tracks_all_of(old self) and @is_no_lower_than(old self)
  claim result or @frontier.is_cut_short or pause_at < @frontier.budget or @has_converged()

  // Putting off the last doubling would save too few pairs to be worth the sweeps.
  is_last_doubling = 2 * @frontier.spent >= pause_at
  should_sweep_first = not is_last_doubling and @is_within_reach(goal)
  if should_sweep_first {
    alone = @sweep_until_stalled(targets)
    @reach = alone.reach
    if alone.has_changed { return true }
  }

  has_grown = @expand(pause_at)
  sweeps = @sweep_until_stalled(targets)
  @reach = sweeps.reach
  has_grown or sweeps.has_changed
}

// Whether the goal might be met if each target got narrower by `reach`.
fn Search.is_within_reach(self, goal: Goal) -> Bool {
  proved require @can_aim_for(goal)

  match goal {
    :narrow_pair(pair, tolerance) => @known(pair.low, pair.high).width() <= tolerance + @reach
    :settle_rivals(rivals, scores) => rivals.could_settle(scores, @reach)
  }
}

// Whether some sweeps changed any pair, and the search's `reach` after them.
data Sweeps { has_changed: Bool, reach: Score }

fn Search.sweep_until_stalled(edit self, targets: [Pair]) -> Sweeps {
  proved require @can_target(targets)
  claim @work_left() + Int(result.has_changed) <= (old self).work_left()
  claim @tracks_all_of(old self) and @is_no_lower_than(old self)
  claim if not result.has_changed and @frontier.is_exhausted() { @has_converged() }

  var has_changed = false
  loop {
    decreases @total_width(targets).units
    invariant @work_left() + Int(has_changed) <= (old self).work_left()
    invariant @tracks_all_of(old self) and @is_no_lower_than(old self)

    width_before = @total_width(targets)
    largest_gain = @sweep()
    if largest_gain > 0 { has_changed = true }
    width = @total_width(targets)
    own_gain = width_before - width
    prove own_gain >= 0  // No sweep widens a pair. An importer's proof needs this stated.
    if own_gain <= width_before.div(stall_divisor, :floor) {
      return Sweeps { has_changed, reach: @estimate_reach(width, own_gain, largest_gain) }
    }
  }
}

// Takes the targets' total width, what the last sweep took off it, and the most that it took off
// any one pair. Each sweep gains at most the decay times the largest gain of the one before.
//
// The largest gain is often at a pair that hardly matters. So if the pairs that are waiting account
// for most of the width, this goes by the targets' own gain. If they don't, evidence may be on its
// way that hasn't moved the targets at all yet.
fn Search.estimate_reach(self, width: Fraction, own_gain: Fraction, largest_gain: Score) -> Score {
  proved require own_gain >= 0

  is_accounted_for = @frontier.waiting_influence >= F64(width) / 2.0
  gain = if is_accounted_for { min(own_gain.units, largest_gain.units) } else { largest_gain.units }
  Fraction.units(min(gain * @decay.units / (scale - @decay.units), scale))
}

fn Search.total_width(self, pairs: [Pair]) -> Fraction {
  proved require @can_target(pairs)
  claim 0 <= result.units <= pairs.size * scale

  pairs.sum(pair => @known(pair.low, pair.high).width())
}

pub spec fn Search.can_target(self, pairs: [Pair]) -> Bool {
  pairs.size <= @graph.sources.size and every pair in pairs { @graph.has(pair.high) }
}

pub spec fn Search.can_aim_for(self, goal: Goal) -> Bool {
  match goal {
    :narrow_pair(pair, _) => @graph.has(pair.high)
    :settle_rivals(rivals, scores) => scores.size == rivals.node_count
  }
}
