// Why the ceilings are upper bounds.
//
// Weigh a node's true scores against all nodes by the chances of the walk. A ceiling bounds that
// weighted sum. It does so trivially at the walk's last step, each step forward keeps it so, and at
// the first step all the weight is on the subject.

part of ceilings

spec fn item(values: [Int], at: Int) -> Int {
  if 0 <= at < values.size { values[at] } else { 0 }
}

spec fn sources_of(graph: Graph, node: Int) -> [u32] {
  if 0 <= node < graph.sources.size { graph.sources[node] } else { [] }
}

spec fn are_chances(graph: Graph, chances: [Int]) -> Bool {
  chances.size == graph.sources.size and every chance in chances { chance >= 0 }
}

// What a node passes to each of its sources.
spec fn share_of(graph: Graph, chances: [Int], node: Int) -> Int {
  count = sources_of(graph, node).size
  if count == 0 { 0 } else { item(chances, node).ceil_div(count) }
}

spec fn given(sources: [u32], share: Int, node: Int) -> Int {
  sources.sum(source => if source == node { share } else { 0 })
}

// What a node is passed by all the nodes below `end`.
spec fn received(graph: Graph, chances: [Int], end: Int, node: Int) -> Int {
  range_list(0, end).sum(u => given(sources_of(graph, u), share_of(graph, chances, u), node))
}

spec fn is_step_back(graph: Graph, chances: [Int], next: [Int]) -> Bool {
  opaque
  are_chances(graph, chances)
    and chances.sum() <= max_chance
    and are_chances(graph, next)
    and every node, chance in next { chance == received(graph, chances, chances.size, node) }
}

proof fn given_once(sources: [u32], share: Int, node: Int) {
  require sources.all_distinct(source => source)
  claim given(sources, share, node) == if sources.any(source => source == node) { share } else { 0 }

  if sources.size > 0 { given_once(sources[..sources.size - 1], share, node) }
}

proof fn received_is_bounded(graph: Graph, chances: [Int], end: Int, node: Int) {
  require are_chances(graph, chances), 0 <= end <= chances.size
  claim received(graph, chances, end, node) <= chances[..end].sum() <= chances.sum()

  if end == 0 { return }
  received_is_bounded(graph, chances, end - 1, node)
  given_once(sources_of(graph, end - 1), share_of(graph, chances, end - 1), node)
}

spec fn weighted(truth: Truth, chances: [Int], node: Int) -> Int {
  range_list(0, chances.size).sum(u => item(chances, u) * truth.at(u, node))
}

spec fn is_below(truth: Truth, chances: [Int], node: Int, limit: Int) -> Bool {
  weighted(truth, chances, node) <= limit * (scale * truth.denominator)
}

spec fn are_ceilings(graph: Graph, decay: Decay, chances: [Int], limits: [Int]) -> Bool {
  opaque
  limits.size == graph.sources.size and every truth: Truth {
    every node, limit in limits {
      if truth.solves(graph, decay) { is_below(truth, chances, node, limit) }
    }
  }
}

spec fn is_ceiling(sources: [u32], decay: Decay, chance: Int, later: [Int], limit: Int) -> Bool {
  if sources.size == 0 { return limit == chance }
  (sources.sum(j => item(later, j)) - chance) * decay.units
    <= (limit - chance) * sources.size * scale
}

proof fn sum_of_one(end: Int, at: Int, term: fn(Int) -> Int) {
  require 0 <= end, every u in 0..end { u == at or term(u) == 0 }
  claim range_list(0, end).sum(term) == if 0 <= at < end { term(at) } else { 0 }

  if end > 0 { sum_of_one(end - 1, at, term) }
}

proof fn weigh_given(truth: Truth, sources: [u32], share: Int, size: Int, j: Int) {
  require size >= 0, are_below(sources, size)
  claim range_list(0, size).sum(i => given(sources, share, i) * truth.at(i, j))
    == share * sources.sum(i => truth.at(i, j))

  if sources.last() is some(last) {
    spec rest = sources[..sources.size - 1]
    weigh_given(truth, rest, share, size, j)
    sum_of_one(
      size,
      last,
      i => given(sources, share, i) * truth.at(i, j) - given(rest, share, i) * truth.at(i, j),
    )
  }
}

// A sum that's weighted by the next chances can be regrouped by where each chance came from.
proof fn regroup(truth: Truth, graph: Graph, chances: [Int], next: [Int], j: Int) {
  require is_step_back(graph, chances, next)
  claim weighted(truth, next, j)
    == range_list(0, chances.size).sum(u => passed(truth, graph, chances, u, j))

  spec nodes = range_list(0, chances.size)
  prove every i in nodes {
    item(next, i) * truth.at(i, j) == nodes.sum(u => flow(graph, chances, u, i) * truth.at(i, j))
  } by {
    sum_scaled(
      nodes,
      truth.at(i, j),
      u => flow(graph, chances, u, i),
      u => flow(graph, chances, u, i) * truth.at(i, j),
    )
  }

  prove every u in nodes {
    passed(truth, graph, chances, u, j)
      == nodes.sum(i => flow(graph, chances, u, i) * truth.at(i, j))
  } by {
    weigh_given(truth, sources_of(graph, u), share_of(graph, chances, u), chances.size, j)
  }

  sum_by_rows_or_columns(
    nodes,
    nodes,
    (i, u) => flow(graph, chances, u, i) * truth.at(i, j),
    i => item(next, i) * truth.at(i, j),
    u => passed(truth, graph, chances, u, j),
  )
}

spec fn flow(graph: Graph, chances: [Int], from: Int, to: Int) -> Int {
  given(sources_of(graph, from), share_of(graph, chances, from), to)
}

spec fn passed(truth: Truth, graph: Graph, chances: [Int], u: Int, j: Int) -> Int {
  share_of(graph, chances, u) * sources_of(graph, u).sum(i => truth.at(i, j))
}

// The scores of the neighbor pairs of (u, node), weighted by u's share.
spec fn onward(truth: Truth, graph: Graph, chances: [Int], u: Int, node: Int) -> Int {
  share_of(graph, chances, u) * truth.total(sources_of(graph, u), sources_of(graph, node))
}

proof fn onward_is_bounded(
  truth: Truth,
  graph: Graph,
  chances: [Int],
  next: [Int],
  later: [Int],
  node: Int,
) {
  require is_step_back(graph, chances, next)
  require every j in sources_of(graph, node) { is_below(truth, next, j, item(later, j)) }
  claim range_list(0, chances.size).sum(u => onward(truth, graph, chances, u, node))
    <= sources_of(graph, node).sum(j => item(later, j)) * (scale * truth.denominator)

  spec nodes = range_list(0, chances.size)
  spec sources = sources_of(graph, node)
  spec one = scale * truth.denominator
  prove every j in sources {
    weighted(truth, next, j) == nodes.sum(u => passed(truth, graph, chances, u, j))
  } by {
    regroup(truth, graph, chances, next, j)
  }

  prove every u in nodes {
    onward(truth, graph, chances, u, node) == sources.sum(j => passed(truth, graph, chances, u, j))
  } by {
    sum_scaled(
      sources,
      share_of(graph, chances, u),
      j => sources_of(graph, u).sum(i => truth.at(i, j)),
      j => passed(truth, graph, chances, u, j),
    )
  }

  sum_by_rows_or_columns(
    nodes,
    sources,
    (u, j) => passed(truth, graph, chances, u, j),
    u => onward(truth, graph, chances, u, node),
    j => weighted(truth, next, j),
  )
  sum_le(sources, j => weighted(truth, next, j), j => item(later, j) * one)
}

// What a meeting at the node is worth beyond what its neighbor pairs account for.
spec fn meeting(truth: Truth, graph: Graph, decay: Decay, chances: [Int], node: Int) -> Int {
  item(chances, node) * (scale * truth.denominator)
    * (sources_of(graph, node).size * scale - decay.units)
}

proof fn term_is_bounded(
  truth: Truth,
  graph: Graph,
  decay: Decay,
  chances: [Int],
  u: Int,
  node: Int,
) {
  require truth.solves(graph, decay), are_chances(graph, chances)
  require 0 <= u < chances.size, sources_of(graph, node).size > 0
  claim (sources_of(graph, node).size * scale) * (item(chances, u) * truth.at(u, node))
    <= decay.units * onward(truth, graph, chances, u, node)
      + if u == node { meeting(truth, graph, decay, chances, node) } else { 0 }

  spec sources = sources_of(graph, u)
  spec share = share_of(graph, chances, u)
  spec one = scale * truth.denominator
  definition_at(truth, graph, decay, u, node)
  if sources.size == 0 { return }
  prove share >= 0 and chances[u] <= share * sources.size
  if u == node {
    own_total(truth, graph, decay, sources)
    scaled_le(sources.size * one, truth.total(sources, sources), share)
    scaled_le(chances[u], share * sources.size, one)
    scaled_le(chances[u] * one, onward(truth, graph, chances, u, node), decay.units)
  } else {
    spec whole = truth.at(u, node) * sources_of(graph, node).size * scale
    prove whole * sources.size == decay.units * truth.total(sources, sources_of(graph, node))
  }
}

proof fn ceiling_is_above(
  truth: Truth,
  graph: Graph,
  decay: Decay,
  chances: [Int],
  next: [Int],
  later: [Int],
  node: Int,
  limit: Int,
) {
  require truth.solves(graph, decay),
    is_step_back(graph, chances, next),
    0 <= node < graph.sources.size
  require every j in sources_of(graph, node) { is_below(truth, next, j, item(later, j)) }
  require is_ceiling(sources_of(graph, node), decay, item(chances, node), later, limit)
  claim is_below(truth, chances, node, limit)

  if sources_of(graph, node).size == 0 {
    sum_of_one(chances.size, node, u => item(chances, u) * truth.at(u, node))
    return
  }

  spec one = scale * truth.denominator
  spec divisor = sources_of(graph, node).size * scale
  spec later_total = sources_of(graph, node).sum(j => item(later, j))
  sum_is_bounded(truth, graph, decay, chances, node)
  onward_is_bounded(truth, graph, chances, next, later, node)
  scaled_le(
    range_list(0, chances.size).sum(u => onward(truth, graph, chances, u, node)),
    later_total * one,
    decay.units,
  )
  scaled_le((later_total - chances[node]) * decay.units, (limit - chances[node]) * divisor, one)
}

proof fn sum_is_bounded(truth: Truth, graph: Graph, decay: Decay, chances: [Int], node: Int) {
  require truth.solves(graph, decay), are_chances(graph, chances), sources_of(graph, node).size > 0
  claim (sources_of(graph, node).size * scale) * weighted(truth, chances, node)
    <= decay.units * range_list(0, chances.size).sum(u => onward(truth, graph, chances, u, node))
      + meeting(truth, graph, decay, chances, node)

  spec divisor = sources_of(graph, node).size * scale
  spec extra = meeting(truth, graph, decay, chances, node)
  prove every u in 0..chances.size {
    divisor * (item(chances, u) * truth.at(u, node))
      <= decay.units * onward(truth, graph, chances, u, node) + if u == node { extra } else { 0 }
  } by {
    term_is_bounded(truth, graph, decay, chances, u, node)
  }

  compare_sums(
    chances.size,
    divisor,
    u => item(chances, u) * truth.at(u, node),
    decay.units,
    u => onward(truth, graph, chances, u, node),
    node,
    extra,
  )
}

proof fn compare_sums(
  end: Int,
  m: Int,
  f: fn(Int) -> Int,
  n: Int,
  g: fn(Int) -> Int,
  at: Int,
  extra: Int,
) {
  require end >= 0,
    every u in 0..end {
      m * f(u) <= n * g(u) + if u == at { extra } else { 0 }
    }

  claim m * range_list(0, end).sum(f)
    <= n * range_list(0, end).sum(g) + if 0 <= at < end { extra } else { 0 }

  if end > 0 { compare_sums(end - 1, m, f, n, g, at, extra) }
}

spec fn is_step_forward(
  graph: Graph,
  decay: Decay,
  chances: [Int],
  later: [Int],
  limits: [Int],
) -> Bool {
  limits.size == chances.size and every node, limit in limits {
    limit == max_chance
      or is_ceiling(sources_of(graph, node), decay, item(chances, node), later, limit)
  }
}

proof fn step_keeps_ceilings(
  graph: Graph,
  decay: Decay,
  chances: [Int],
  next: [Int],
  later: [Int],
  limits: [Int],
) {
  require is_step_back(graph, chances, next), are_ceilings(graph, decay, next, later)
  require is_step_forward(graph, decay, chances, later, limits)
  claim are_ceilings(graph, decay, chances, limits)

  prove every truth: Truth {
    every node, limit in limits {
      if truth.solves(graph, decay) { is_below(truth, chances, node, limit) }
    }
  } by {
    if limit == max_chance {
      whole_chance_is_above(truth, graph, decay, chances, node, limit)
    } else {
      ceiling_is_above(truth, graph, decay, chances, next, later, node, limit)
    }
  }
}

proof fn whole_chance_is_above(
  truth: Truth,
  graph: Graph,
  decay: Decay,
  chances: [Int],
  node: Int,
  limit: Int,
) {
  require truth.solves(graph, decay), are_chances(graph, chances)
  require 0 <= node < chances.size, chances.sum() <= limit
  claim is_below(truth, chances, node, limit)

  spec one = scale * truth.denominator
  compare_sums(
    chances.size,
    1,
    u => item(chances, u) * truth.at(u, node),
    one,
    u => item(chances, u),
    0,
    0,
  )
}

proof fn whole_chance_is_ceiling(graph: Graph, decay: Decay, chances: [Int], limits: [Int]) {
  require are_chances(graph, chances),
    limits.size == chances.size,
    every limit in limits { limit == chances.sum() }
  claim are_ceilings(graph, decay, chances, limits)

  prove every truth: Truth {
    every node, limit in limits {
      if truth.solves(graph, decay) { is_below(truth, chances, node, limit) }
    }
  } by {
    whole_chance_is_above(truth, graph, decay, chances, node, limit)
  }
}

proof fn first_ceiling_encloses(
  graph: Graph,
  decay: Decay,
  chances: [Int],
  limits: [Int],
  subject: Int,
  node: Int,
  bounds: Bounds,
) {
  require are_ceilings(graph, decay, chances, limits), chances.size == graph.sources.size
  require 0 <= subject < chances.size, 0 <= node < chances.size
  require every u, chance in chances {
    chance == if u == subject { scale } else { 0 }
  }

  require bounds.lower == 0, bounds.upper.units == min(item(limits, node), scale)
  claim encloses(graph, decay, subject, node, bounds)

  prove every truth: Truth {
    if truth.solves(graph, decay) { truth.is_within(subject, node, bounds) }
  } by {
    prove is_below(truth, chances, node, item(limits, node))
    sum_of_one(chances.size, subject, u => item(chances, u) * truth.at(u, node))
  }

  one_way_encloses(graph, decay, subject, node, bounds)
}
