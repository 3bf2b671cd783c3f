// Picks the best neighbor pairs for an explanation, and notes whether any other may score.

part proofs/shortlist

import ./bounds { Bounds }

pub data NeighborPair { source_of_a: u32, source_of_b: u32, score: Bounds }

pub type Shortlist {
  pub readonly count: Size,
  // Ties go by the sources of the lower node, so that (a, b) and (b, a) list the same pairs.
  is_a_lower: Bool,
  pub readonly best: List<NeighborPair> = [],
  // Whether some pair that was left out may score above zero.
  pub readonly has_rest: Bool = false,
  pub readonly offered: ProofOnly<List<NeighborPair>> = proof_only([]),
}
  claim are_distinct(@best) and every pair in @best { @offered.has(pair) and pair.score.lower > 0 }
  claim every pair in @offered { pair.was_considered(@best, @count) }
  claim @has_rest == any pair in @offered { pair.score.upper > 0 and not @best.has(pair) }

// Picks up to `count` pairs of one node from each list. `known` gives the bounds of each.
pub fn best_pairs(
  to_a: [u32],
  to_b: [u32],
  count: Size,
  is_a_lower: Bool,
  known: pure fn(u32, u32) -> Bounds?,
) -> Shortlist {
  proved require to_a.all_distinct(node => node), to_b.all_distinct(node => node)
  proved require every i in to_a {
    every j in to_b { known(i, j) is not none }
  }

  claim result.is_best_of(to_a, to_b, count, known)

  var list = Shortlist { count, is_a_lower }
  for row, source_of_a in to_a {
    invariant list.was_offered_just(known, (i, j) => to_a[..row].has(i) and to_b.has(j))

    for column, source_of_b in to_b {
      invariant list.was_offered_just(
        known,
        (i, j) => (to_a[..row].has(i) and to_b.has(j))
          or (i == source_of_a and to_b[..column].has(j)),
      )

      score = known(source_of_a, source_of_b) else never
      list.offer(NeighborPair { source_of_a, source_of_b, score })
    }
  }

  list.cut_back()
  list
}

// The best so far are cut back now and then, to save memory.
fn Shortlist.offer(edit self, pair: NeighborPair) {
  proved require every other in @offered { other.sources() != pair.sources() }
  claim @offered == old @offered + [pair]

  @offered = proof_only(@offered + [pair])
  if pair.score.lower > 0 {
    @best.push(pair)
    if @best.size > 2 * @count { @cut_back() }
  } else if pair.score.upper > 0 {
    @has_rest = true
  }
}

fn Shortlist.cut_back(edit self) {
  claim @best.size <= @count and are_falling(@best)

  if @best.size > @count { @has_rest = true }
  keep_best(edit @best, @count, @is_a_lower)
}

fn keep_best(edit pairs: List<NeighborPair>, count: Size, is_a_lower: Bool) {
  proved require are_distinct(pairs)
  claim pairs.size <= count and are_distinct(pairs) and are_falling(pairs)
  claim every pair in pairs { (old pairs).has(pair) }
  claim (old pairs.size > count) == any pair in old pairs { not pairs.has(pair) }
  claim every pair: NeighborPair {
    if pair.was_considered(old pairs, count) { pair.was_considered(pairs, count) }
  }

  pairs.sort_by(pair => if is_a_lower {
    (-pair.score.lower.units, pair.source_of_a, pair.source_of_b)
  } else {
    (-pair.score.lower.units, pair.source_of_b, pair.source_of_a)
  })

  spec sorted = pairs
  pairs.truncate(count)
  prove if sorted.size > count {
    (old pairs).has(sorted[count]) and not pairs.has(sorted[count])
  }
}
