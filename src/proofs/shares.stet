// Why the shares of an explanation are right.
//
// The neighbor pairs' true shares add up to the true score. So what the listed pairs' lower bounds
// leave of its upper bound covers the other pairs, and also what any listed one gave beyond its
// own.

part of explanation

spec fn are_different(parts: [Contribution]) -> Bool {
  parts.all_distinct(part => (part.source_of_a, part.source_of_b))
}

// Whether these are different neighbor pairs, each with the share that its own score implies.
spec fn are_parts_of(parts: [Contribution], graph: Graph, decay: Decay, a: Int, b: Int) -> Bool {
  are_different(parts) and every part in parts {
    graph.points_to(part.source_of_a, a)
      and graph.points_to(part.source_of_b, b)
      and encloses(graph, decay, part.source_of_a, part.source_of_b, part.score)
      and is_decayed_mean(
        part.share,
        part.score.lower.units,
        part.score.upper.units,
        graph.sources[a].size * graph.sources[b].size,
        decay,
      )
  }
}

spec fn true_score(truth: Truth, part: Contribution) -> Int {
  truth.at(part.source_of_a, part.source_of_b)
}

spec fn unlisted(truth: Truth, parts: [Contribution], i: Int, j: Int) -> Int {
  if lists(parts, i, j) { 0 } else { truth.at(i, j) }
}

spec fn rest_of(truth: Truth, parts: [Contribution], to_a: [u32], to_b: [u32]) -> Int {
  to_b.sum(j => to_a.sum(i => unlisted(truth, parts, i, j)))
}

proof fn parts_are_distinct(parts: [Contribution], pairs: [NeighborPair]) {
  require are_distinct(pairs), parts.size == pairs.size
  require every at, part in parts {
    part.source_of_a == pairs[at].source_of_a and part.source_of_b == pairs[at].source_of_b
  }

  claim are_different(parts)
}

proof fn parts_and_rest(truth: Truth, parts: [Contribution], to_a: [u32], to_b: [u32]) {
  require are_different(parts),
    every i in to_a {
      every j in to_b { truth.at(i, j) >= 0 }
    }

  require every part in parts {
    (any i in to_a { i == part.source_of_a }) and any j in to_b { j == part.source_of_b }
  }

  claim parts.sum(part => true_score(truth, part)) + rest_of(truth, parts, to_a, to_b)
    <= truth.total(to_a, to_b)

  if parts.last() is some(last) {
    spec earlier = parts[..parts.size - 1]
    parts_and_rest(truth, earlier, to_a, to_b)
    prove not lists(earlier, last.source_of_a, last.source_of_b)
    total_gains(
      to_a,
      to_b,
      (i, j) => unlisted(truth, parts, i, j),
      (i, j) => unlisted(truth, earlier, i, j),
      u32(last.source_of_a),
      u32(last.source_of_b),
    )
  }
}

proof fn share_holds(truth: Truth, decay: Decay, to_a: [u32], to_b: [u32], part: Contribution) {
  require truth.denominator > 0, truth.is_within(part.source_of_a, part.source_of_b, part.score)
  require is_decayed_mean(
    part.share,
    part.score.lower.units,
    part.score.upper.units,
    to_a.size * to_b.size,
    decay,
  )
  claim part.share.lower.units * truth.divisor(to_a, to_b)
    <= decay.units * true_score(truth, part)
    <= part.share.upper.units * truth.divisor(to_a, to_b)

  spec count = to_a.size * to_b.size
  scaled_le(
    part.share.lower.units * count * scale,
    part.score.lower.units * decay.units,
    truth.denominator,
  )
}

// If no term is below its floor, then none is further above it than the sum is above theirs.
proof fn gap_of_sums(
  parts: [Contribution],
  m: Int,
  floor: fn(Contribution) -> Int,
  n: Int,
  term: fn(Contribution) -> Int,
) {
  require every part in parts { floor(part) * m <= n * term(part) }
  claim parts.sum(floor) * m <= n * parts.sum(term)
  claim every part in parts {
    n * term(part) - floor(part) * m <= n * parts.sum(term) - parts.sum(floor) * m
  }

  if parts.size > 0 { gap_of_sums(parts[..parts.size - 1], m, floor, n, term) }
}

proof fn shares_fit(
  truth: Truth,
  graph: Graph,
  decay: Decay,
  a: Int,
  b: Int,
  score: Bounds,
  parts: [Contribution],
) {
  require truth.solves(graph, decay),
    0 <= a < graph.sources.size,
    0 <= b < graph.sources.size,
    a != b
  require encloses(graph, decay, a, b, score), are_parts_of(parts, graph, decay, a, b)

  spec to_a = graph.sources[a]
  spec to_b = graph.sources[b]
  spec divisor = truth.divisor(to_a, to_b)
  spec left = score.upper.units - parts.sum(part => part.share.lower.units)

  claim left >= 0, decay.units * rest_of(truth, parts, to_a, to_b) <= left * divisor
  claim every part in parts {
    decay.units * true_score(truth, part) <= (part.share.lower.units + left) * divisor
  }

  if not graph.is_open(a, b) { return }

  prove every part in parts {
    part.share.lower.units * divisor <= decay.units * true_score(truth, part)
  } by {
    share_holds(truth, decay, to_a, to_b, part)
  }

  gap_of_sums(
    parts,
    divisor,
    part => part.share.lower.units,
    decay.units,
    part => true_score(truth, part),
  )
  parts_and_rest(truth, parts, to_a, to_b)
  total_in_range(to_a, to_b, (i, j) => unlisted(truth, parts, i, j), scale * truth.denominator)
  scaled_le(0, rest_of(truth, parts, to_a, to_b), decay.units)
  total_is_covered(truth, graph, decay, a, b, score)
}

proof fn total_is_covered(truth: Truth, graph: Graph, decay: Decay, a: Int, b: Int, score: Bounds) {
  require truth.solves(graph, decay), graph.is_open(a, b), encloses(graph, decay, a, b, score)
  claim truth.divisor(graph.sources[a], graph.sources[b]) > 0
  claim decay.units * truth.total(graph.sources[a], graph.sources[b])
    <= score.upper.units * truth.divisor(graph.sources[a], graph.sources[b])
}

proof fn tightened_shares_hold(
  truth: Truth,
  graph: Graph,
  decay: Decay,
  a: Int,
  b: Int,
  loose: [Contribution],
  unassigned: Fraction,
  why: Explanation,
) {
  require truth.solves(graph, decay),
    0 <= a < graph.sources.size,
    0 <= b < graph.sources.size,
    a != b
  require encloses(graph, decay, a, b, why.score), are_parts_of(loose, graph, decay, a, b)
  require unassigned.units == why.score.upper.units - loose.sum(part => part.share.lower.units)
  require why.rest_at_most == unassigned or every i in graph.sources[a] {
    every j in graph.sources[b] {
      lists(loose, i, j) or encloses(graph, decay, i, j, Bounds.exactly(0))
    }
  }

  require why.contributions.size == loose.size,
    every at, part in why.contributions {
      part.source_of_a == loose[at].source_of_a
        and part.source_of_b == loose[at].source_of_b
        and part.share.lower == loose[at].share.lower
        and part.share.upper == min(loose[at].share.upper, part.share.lower + unassigned)
    }

  claim why.bounds_shares(truth, decay, graph.sources[a], graph.sources[b])

  spec to_a = graph.sources[a]
  spec to_b = graph.sources[b]
  spec divisor = truth.divisor(to_a, to_b)
  shares_fit(truth, graph, decay, a, b, why.score, loose)
  prove every i in to_a {
    every j in to_b { lists(why.contributions, i, j) == lists(loose, i, j) }
  }

  prove rest_of(truth, why.contributions, to_a, to_b) == rest_of(truth, loose, to_a, to_b)
  prove if why.rest_at_most != unassigned { rest_of(truth, loose, to_a, to_b) == 0 } by {
    total_in_range(to_a, to_b, (i, j) => unlisted(truth, loose, i, j), 0)
  }

  prove every at, part in why.contributions {
    part.share.lower.units * divisor
      <= decay.units * true_score(truth, part)
      <= part.share.upper.units * divisor
  } by {
    share_holds(truth, decay, to_a, to_b, loose[at])
  }
}

// What a neighbor pair gave beyond its lower bound is part of the score's width.
proof fn surprise_is_small(
  truth: Truth,
  graph: Graph,
  decay: Decay,
  a: Int,
  b: Int,
  score: Bounds,
  known: fn(u32, u32) -> Bounds,
  first: u32,
  second: u32,
) {
  require truth.solves(graph, decay), graph.is_open(a, b), encloses(graph, decay, a, b, score)
  require graph.sources[a].has(first), graph.sources[b].has(second)
  require every i in graph.sources[a] {
    every j in graph.sources[b] { encloses(graph, decay, i, j, known(i, j)) }
  }

  require is_supported(graph, decay, a, b, score.lower.units, (i, j) => known(i, j).lower.units)
  claim decay.units * truth.at(first, second)
      - decay.units * (known(first, second).lower.units * truth.denominator)
    <= (score.upper.units - score.lower.units) * truth.divisor(graph.sources[a], graph.sources[b])

  spec to_a = graph.sources[a]
  spec to_b = graph.sources[b]
  spec factor = truth.denominator
  spec floor = to_b.sum(j => to_a.sum(i => known(i, j).lower.units))
  total_is_covered(truth, graph, decay, a, b, score)
  total_gains(
    to_a,
    to_b,
    (i, j) => known(i, j).lower.units * factor,
    (i, j) => truth.at(i, j),
    first,
    second,
  )
  total_scaled(to_a, to_b, factor, (i, j) => known(i, j).lower.units)
  scaled_le(score.lower.units * (to_a.size * to_b.size) * scale, floor * decay.units, factor)
  scaled_le(
    truth.at(first, second) - known(first, second).lower.units * factor,
    truth.total(to_a, to_b) - floor * factor,
    decay.units,
  )
}

// The best by lower bounds are nearly the best in truth, if the score rests on those same bounds.
pub proof fn best_miss_little(
  why: Explanation,
  graph: Graph,
  decay: Decay,
  a: Int,
  b: Int,
  count: Int,
  known: fn(u32, u32) -> Bounds,
) {
  require graph.is_open(a, b), why.is_right_about(graph, decay, a, b)
  require why.has_best_of(graph.sources[a], graph.sources[b], count, (i, j) => known(i, j))
  require every i in graph.sources[a] {
    every j in graph.sources[b] { encloses(graph, decay, i, j, known(i, j)) }
  }

  require is_supported(graph, decay, a, b, why.score.lower.units, (i, j) => known(i, j).lower.units)
  claim why.misses_little(graph, decay, a, b, count)

  spec to_a = graph.sources[a]
  spec to_b = graph.sources[b]
  prove every truth: Truth {
    every i in to_a {
      every j in to_b {
        if truth.solves(graph, decay) and not lists(why.contributions, i, j) {
          why.makes_up_for(truth, decay, truth.divisor(to_a, to_b), count, truth.at(i, j))
        }
      }
    }
  } by {
    spec floor = known(i, j).lower.units * truth.denominator
    definition_at(truth, graph, decay, a, b)
    surprise_is_small(truth, graph, decay, a, b, why.score, known, i, j)
    prove every part in why.contributions {
      decay.units * floor <= decay.units * true_score(truth, part)
    } by {
      scaled_le(known(i, j).lower.units, part.score.lower.units, truth.denominator)
      scaled_le(floor, true_score(truth, part), decay.units)
    }
  }
}

pub proof fn shortening_keeps_shares(
  graph: Graph,
  decay: Decay,
  a: Int,
  b: Int,
  count: Int,
  full: Explanation,
  short: Explanation,
  places: Places,
) {
  require short.shortens(full, places), full.has_right_shares(graph, decay, a, b)
  claim short.has_right_shares(graph, decay, a, b)
  claim if full.misses_little(graph, decay, a, b, count) {
    short.misses_little(graph, decay, a, b, count)
  }

  if not graph.is_open(a, b) { return }
  spec (to_a, to_b) = (graph.sources[a], graph.sources[b])
  prove every i: Int {
    every j: Int {
      lists(short.contributions, i, j) == lists(full.contributions, i, j)
    }
  }

  prove every truth: Truth {
    if truth.solves(graph, decay) { short.bounds_shares(truth, decay, to_a, to_b) }
  } by {
    spec divisor = truth.divisor(to_a, to_b)
    prove every at, part in short.contributions {
      part.share.lower.units * divisor
        <= decay.units * truth.at(part.source_of_a, part.source_of_b)
        <= part.share.upper.units * divisor
    }
  }
}
