// Finds the articles that are most like one article, and says why.

import simrank { Graph }

// A node's number is its position here.
const titles: List<Text> = ["Survey", "Tides", "Reefs", "Kelp", "Otters", "Urchins"]

// (1, 3) says that Tides cites Kelp. Nothing cites both Kelp and Otters.
const citations = [(0, 1), (0, 2), (1, 3), (2, 4), (1, 5), (2, 5)]

fn main() {
  graph = Graph.from_edges(titles.size, citations)
  kelp = 3

  answer = simrank.closest(graph, 0.8, kelp, 5)
  Console.print("Most like {titles[kelp]} ({answer.ending}):")
  for found in answer.value.matches {
    verdict = if found.is_ahead_of_rest { "ahead of the rest" } else { "too close to call" }
    Console.print("{titles[found.node]}: {found.score}, {verdict}")

    for part in simrank.explain(graph, 0.8, kelp, found.node, 3).value.contributions {
      Console.print("  {part.share} from {titles[part.source_of_a]} and {titles[part.source_of_b]}")
    }
  }
}
