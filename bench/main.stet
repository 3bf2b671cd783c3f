// Times the package on random graphs, and on graphs with hubs and no cycles, as citations have.

import random
import simrank { Graph, Weights }

const edges_per_node = 5

fn uniform_edges(size: Size) -> List<(Int, Int)> {
  var rng = random.new(1)
  List.filled_by(edges_per_node * size, _ => (rng.below(size), rng.below(size)))
}

// Each article cites older ones, and copies half of its citations from other articles.
fn citation_edges(size: Size) -> List<(Int, Int)> {
  var rng = random.new(1), edges = List<(Int, Int)>()
  for article in 1..size {
    for _ in 0..edges_per_node {
      is_copied = not edges.is_empty() and rng.below(2) == 0
      cited = if is_copied { edges[rng.below(edges.size)].1 } else { rng.below(article) }
      edges.push((article, cited))
    }
  }

  edges
}

fn timed<E>(label: Str, work: fn() -> Text fails E) fails E {
  start = Clock.monotonic()
  outcome = work()
  Console.print("  {label} in {(Clock.monotonic() - start).ms()} ms: {outcome}")
}

fn time_graphs(title: Str, edges_for: fn(Size) -> List<(Int, Int)>) {
  Console.print(title)
  for size in [1000, 10_000] {
    small = Graph.from_edges(size, edges_for(size))
    timed("all pairs of {size}", () => "width {simrank.all_pairs(small, 0.8).max_width()}")
  }

  large = Graph.from_edges(1_000_000, edges_for(1_000_000))
  popularity = Weights.by_popularity(large)
  for node in [1, 1000, 100_000] {
    var best = node + 1
    timed("closest to {node}", () => {
      answer = simrank.closest(large, 0.8, node, 3)
      if answer.value.matches.first() is some(found) { best = found.node }
      scores = answer.value.matches.map(found => found.score)
      "{scores}, {answer.ending}, {answer.pairs_expanded} pairs"
    })

    timed("closest to {node} by popularity", () => {
      answer = simrank.closest_by_weight(large, 0.8, node, 3, popularity)
      scores = answer.value.matches.map(found => found.weighted)
      "{scores}, {answer.ending}, {answer.pairs_expanded} pairs"
    })

    timed("score of {node} and {best}", () => {
      answer = simrank.score(large, 0.8, node, best)
      "{answer.value}, {answer.ending}, {answer.pairs_expanded} pairs"
    })
  }
}

fn main() {
  time_graphs("Citations", size => citation_edges(size))
  time_graphs("Random", size => uniform_edges(size))
}
