// Chooses which pairs a question expands, starting with those that matter most for their cost.
//
// A poor choice here can leave bounds wide, but can't make them wrong.

part proofs/frontier

import ./bounds { Decay, PairCount }
import ./digraph { Graph, Pair }
import ./proofs/arithmetic { total_gains, total_le }

pub type Frontier {
  pub readonly graph: read Graph,
  // Expanding a pair costs its number of neighbor pairs, and the total may not pass the budget.
  pub readonly budget: PairCount,
  pub readonly spent: PairCount = 0,
  pub readonly expanded: List<Pair> = [],
  // Whether some pair was passed over for lack of budget.
  pub readonly is_cut_short: Bool = false,
  // The total influence of the pairs that were offered and haven't been expanded.
  pub readonly waiting_influence: F64 = 0.0,
  seen: Map<Pair, Status> = Map(),
  // A pair is queued again each time that its influence grows.
  queue: Heap<Offer> = Heap(),
}
  claim @spent == @expanded.sum(pair => cost_of(@graph, pair))
    and @expanded.size <= @spent <= @budget
  claim every pair in @expanded { 0 < cost_of(@graph, pair) <= @budget }
  claim every offer in @queue.items() { @seen.has(offer.pair) and cost_of(@graph, offer.pair) > 0 }
  // No pair is expanded twice, so a budget that covers every pair of edges never runs out.
  claim @expanded.all_distinct(pair => pair)
  claim every pair in @expanded { @seen.get(pair) is some(:expanded) }
  claim if @is_cut_short { @budget < @graph.edge_count() * @graph.edge_count() }

pub spec fn cost_of(graph: Graph, pair: Pair) -> Int {
  if not graph.is_open(pair.low, pair.high) { return 0 }
  graph.sources[pair.low].size * graph.sources[pair.high].size
}

// A pair's influence estimates how much the answer moves when its score does.
type Status = waiting(F64) | expanded

data Offer { pair: Pair, influence_per_cost: F64 }

fn is_better(a: Offer, b: Offer) -> Bool { a.influence_per_cost > b.influence_per_cost }

pub fn Frontier.new(graph: Graph, budget: PairCount) -> Frontier {
  claim result.is_thorough()

  Frontier { graph, budget }
}

// Adds to a pair's influence, unless it's been expanded or its score needs no search.
pub fn Frontier.offer(edit self, pair: Pair, added: F64) {
  require @graph.has(pair.high)

  claim @has_seen(pair) and @has_seen_all_of(old self)
  claim every other: Pair { @is_marked(other) == (old self).is_marked(other) }
  claim if (old self).has_queued_all() { @has_queued_all() }

  cost = @graph.neighbor_pair_count(pair.low, pair.high)
  if pair.low == pair.high or cost == 0 { return }

  if edit @seen.get_or_insert(pair, :waiting(0.0)) is :waiting(influence) {
    influence += added
    @waiting_influence += added
    @queue.push(Offer { pair, influence_per_cost: influence / F64(cost) }, is_better)
  }
}

// Expands pairs until the total cost has doubled, and returns whether it expanded any. It stops at
// a pair that would take the total past `pause_at`, and keeps that one for a later call.
pub fn Frontier.grow(edit self, decay: Decay, pause_at: i128) -> Bool {
  proved require @is_thorough()
  claim (old @expanded).is_prefix_of(@expanded) and result == (@expanded.size > old @expanded.size)

  claim @has_seen_all_of(old self) and @is_thorough()
  claim result or @is_cut_short or pause_at < @budget or @is_exhausted()

  spent_before = @spent
  while @spent <= 2 * spent_before and @queue.pop(is_better) is some(offer) {
    decreases (@budget - @spent, @queue.size)
    invariant @spent >= spent_before and @has_seen_all_of(old self) and @is_thorough()
    invariant (old @expanded).is_prefix_of(@expanded)
    invariant (@spent > spent_before) == (@expanded.size > old @expanded.size)

    pair = offer.pair
    :waiting(influence) = @seen[pair] else continue
    cost = @graph.neighbor_pair_count(pair.low, pair.high)
    if cost > @budget - @spent {
      proof costs_fit(@graph, @expanded + [pair])
      @is_cut_short = true

      // Sifting the whole queue for pairs that still fit would take long, and gain little.
      if @budget - @spent <= @budget / 16 { @queue.clear() }
      continue
    }

    if @spent + Int(cost) > pause_at {
      @queue.push(offer, is_better)
      break
    }

    @spent += Int(cost)
    @waiting_influence -= influence
    @seen[pair] = :expanded
    @expanded.push(pair)
    passed_on = influence * F64(decay) / F64(cost)
    @offer_neighbors(pair, passed_on)
  }

  @spent > spent_before
}

// Whether some pair that was offered is still waiting, or was passed over.
pub fn Frontier.has_loose_ends(self) -> Bool { @is_cut_short or not @queue.is_empty() }

fn Frontier.offer_neighbors(edit self, pair: Pair, influence: F64) {
  proved require @graph.has(pair.high), @has_queued_all()
  claim @has_seen_neighbors(pair) and @has_seen_all_of(old self) and @has_queued_all()
  claim every other: Pair { @is_marked(other) == (old self).is_marked(other) }

  to_low = @graph.sources[pair.low]
  to_high = @graph.sources[pair.high]
  for row, i in to_low {
    for column, j in to_high {
      invariant @has_seen_pairs(to_low[..row], to_high) and @has_seen_pairs([i], to_high[..column])

      @offer(Pair.of(i, j), influence)
    }
  }
}
