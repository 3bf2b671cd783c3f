import random
import ../tests/graphs { Case, shuffled_names }

// The edges that the order has backward. Evidence needs another sweep each time that it crosses
// one.
fn backward_edges(case: Case) -> List<(Int, Int)> {
  order = sources_first(case.graph())
  expect order.sorted() == List.filled_by(case.size, node => u32(node))
  case.edges.filter(
    edge => (order.find(u32(edge.0)) else never) > (order.find(u32(edge.1)) else never)
  )
}

test "any graph's nodes are each listed once" (seed: u32) { _ = backward_edges(Case.small(seed)) }

test "with no cycles but loops, each node comes after its sources" (seed: u32) {
  var case = Case.random(seed, 30, each(30, 200), 0.8)
  case.edges.retain(edge => edge.0 <= edge.1)
  expect backward_edges(case.renamed(shuffled_names(seed, case.size))).is_empty()
}

test "a few articles that cite each other put only a few edges backward" (seed: u32) {
  var rng = random.new(seed), case = Case.citation_chain(150, 0.95)
  (pair_count, furthest) = (each(1, 4), each(1, 149))
  for _ in 0..pair_count {
    older = rng.below(149)
    newer = older + 1 + rng.below(min(furthest, 149 - older))
    case.edges += [(older, newer), (newer, older)]
  }

  // Numbering newest first puts one backward for each pair, and a poor order about a hundred.
  names = each(List.filled_by(150, node => node), shuffled_names(seed, 150))
  expect backward_edges(case.renamed(names)).size <= 4 * pair_count
}

test "a cycle that nothing leads to goes before the nodes that wait for it" {
  var case = Case.citation_chain(50, 0.95)
  case.edges.push((48, 49))
  expect backward_edges(case).size == 1
}
