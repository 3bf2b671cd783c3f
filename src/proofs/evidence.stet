// Why a search can explain each of its lower bounds, by those of the pair's neighbor pairs.

part of search

// The lower bound that a neighbor pair counts with. Only shared sources count toward a pair that
// costs more than the whole budget.
spec fn counted(narrowed: Map<Pair, Bounds>, is_affordable: Bool, i: u32, j: u32) -> Int {
  if i == j { return scale }
  if is_affordable { stored_lower(narrowed, Pair.of(i, j)) } else { 0 }
}

spec fn stored_lower(narrowed: Map<Pair, Bounds>, pair: Pair) -> Int {
  if narrowed.get(pair) is some(bounds) { bounds.lower.units } else { 0 }
}

spec fn has_evidence(
  graph: Graph,
  decay: Decay,
  budget: Int,
  narrowed: Map<Pair, Bounds>,
  pair: Pair,
  lower: Score,
) -> Bool {
  opaque
  fits = cost_of(graph, pair) <= budget
  is_supported(
    graph,
    decay,
    pair.low,
    pair.high,
    lower.units,
    (i, j) => counted(narrowed, fits, i, j),
  )
}

spec fn Search.supports(self, pair: Pair, lower: Score) -> Bool {
  has_evidence(@graph, @decay, @frontier.budget, @narrowed, pair, lower)
}

// The bounds of the neighbor pair (i, j) that an explanation of `pair` goes by.
pub spec fn Search.evidence(self, pair: Pair, i: u32, j: u32) -> Bounds {
  if cost_of(@graph, pair) <= @frontier.budget { @cell(i, j) } else { by_identity(i, j) }
}

proof fn shared_floor_has_evidence(
  graph: Graph,
  decay: Decay,
  budget: Int,
  narrowed: Map<Pair, Bounds>,
  pair: Pair,
  shared: Int,
  floor: Score,
) {
  require graph.is_open(pair.low, pair.high)

  spec to_a = graph.sources[pair.low]
  spec to_b = graph.sources[pair.high]

  require shared <= to_b.count(source => to_a.has(source)) * scale
  require floor.units * (to_a.size * to_b.size) * scale <= shared * decay.units

  claim has_evidence(graph, decay, budget, narrowed, pair, floor)

  spec fits = cost_of(graph, pair) <= budget
  diagonal_sum(to_a, to_b, (i, j) => counted(narrowed, fits, i, j), scale)
}

proof fn zero_has_evidence(
  graph: Graph,
  decay: Decay,
  budget: Int,
  narrowed: Map<Pair, Bounds>,
  pair: Pair,
) {
  claim has_evidence(graph, decay, budget, narrowed, pair, 0)
}

proof fn mean_has_evidence(search: Search, pair: Pair, lower: Score) {
  require cost_of(search.graph, pair) <= search.frontier.budget
  require is_supported(
    search.graph,
    search.decay,
    pair.low,
    pair.high,
    lower.units,
    (i, j) => search.cell(i, j).lower.units,
  )
  claim search.supports(pair, lower)

  spec fits = cost_of(search.graph, pair) <= search.frontier.budget
  support_grows(
    search.graph,
    search.decay,
    pair.low,
    pair.high,
    lower.units,
    (i, j) => search.cell(i, j).lower.units,
    (i, j) => counted(search.narrowed, fits, i, j),
  )
}

proof fn narrowing_keeps_evidence(
  graph: Graph,
  decay: Decay,
  budget: Int,
  before: Map<Pair, Bounds>,
  after: Map<Pair, Bounds>,
  changed: Pair,
  new: Bounds,
) {
  require every pair, bounds in before {
    has_evidence(graph, decay, budget, before, pair, bounds.lower)
  }

  require every pair: Pair {
    after.get(pair) == if pair == changed { new } else { before.get(pair) }
  }

  require if before.get(changed) is some(bounds) { bounds.lower <= new.lower }
  require new.lower == 0 or has_evidence(graph, decay, budget, before, changed, new.lower)
  claim every pair, bounds in after {
    has_evidence(graph, decay, budget, after, pair, bounds.lower)
  }

  zero_has_evidence(graph, decay, budget, before, changed)
  prove every pair, bounds in after {
    has_evidence(graph, decay, budget, after, pair, bounds.lower)
  } by {
    evidence_grows(graph, decay, budget, before, after, pair, bounds.lower)
  }
}

proof fn evidence_grows(
  graph: Graph,
  decay: Decay,
  budget: Int,
  before: Map<Pair, Bounds>,
  after: Map<Pair, Bounds>,
  pair: Pair,
  lower: Score,
) {
  require has_evidence(graph, decay, budget, before, pair, lower)
  require every other: Pair { stored_lower(before, other) <= stored_lower(after, other) }
  claim has_evidence(graph, decay, budget, after, pair, lower)

  spec fits = cost_of(graph, pair) <= budget
  support_grows(
    graph,
    decay,
    pair.low,
    pair.high,
    lower.units,
    (i, j) => counted(before, fits, i, j),
    (i, j) => counted(after, fits, i, j),
  )
}

pub proof fn evidence_supports(search: Search, a: u32, b: u32) {
  require search.graph.is_open(a, b)
  claim is_supported(
    search.graph,
    search.decay,
    a,
    b,
    search.known(a, b).lower.units,
    (i, j) => search.evidence(Pair.of(a, b), i, j).lower.units,
  )

  spec pair = Pair.of(a, b)
  spec lower = search.known(a, b).lower
  spec fits = cost_of(search.graph, pair) <= search.frontier.budget
  zero_has_evidence(search.graph, search.decay, search.frontier.budget, search.narrowed, pair)
  prove search.supports(pair, lower)
  support_is_mutual(
    search.graph,
    search.decay,
    pair.low,
    pair.high,
    lower.units,
    (i, j) => counted(search.narrowed, fits, i, j),
  )
  support_grows(
    search.graph,
    search.decay,
    a,
    b,
    lower.units,
    (i, j) => counted(search.narrowed, fits, i, j),
    (i, j) => search.evidence(pair, i, j).lower.units,
  )
}
