// A node's number is only its name.

import ../simrank { Score, all_pairs, closest, score }
import ./checks { expect_true_ranking, holds, is_within }
import ./graphs { Case, shuffled_names }
import ./model { true_scores }

test "a chain of citations is scored in one sweep, however it's numbered" {
  size = 600
  (first, step) = each((0, 1), (size - 1, size - 1), (0, 7919))
  names = List.filled_by(size, node => (first + node * step) % size)
  pairs = all_pairs(Case.citation_chain(size, 0.95).renamed(names).graph(), 0.95)
  expect holds(pairs.score(names[0], names[1]), 0.6345120047)
  expect holds(pairs.score(names[size - 4], names[size - 3]), 0.3503125)

  // One sweep in the right order leaves only rounding. In any other, they stop near the tolerance.
  expect pairs.max_width() < 0.00000004
}

test "without cycles, every numbering gives the bounds that one sweep does newest first" (
  seed: u32,
) {
  var case = Case.random(seed, 30, each(40, 120), each(0.6, 0.95))
  case.edges.retain(edge => edge.0 < edge.1)
  names = shuffled_names(seed, case.size)
  exact = all_pairs(case.graph(), case.decay, tolerance: 0)

  // The loose tolerance would stop the sweeps early, if it took more than one.
  tolerance: Score = each(0.5, 0.0001)
  pairs = all_pairs(case.renamed(names).graph(), case.decay, tolerance)
  for a, first in names {
    for b, second in names { expect pairs.score(first, second) == exact.score(a, b) }
  }
}

test "a true score stays within its bounds when the nodes are renumbered" (seed: u32) {
  case = Case.small(seed)
  names = shuffled_names(seed, case.size)
  graph = case.renamed(names).graph()
  pairs = all_pairs(graph, case.decay)
  for a, row in true_scores(case) {
    var by_name = List.filled(case.size, 0.0)
    for b, expected in row {
      expect is_within(expected, pairs.score(names[a], names[b]))
      expect is_within(expected, score(graph, case.decay, names[a], names[b]).value)
      by_name[names[b]] = expected
    }

    expect_true_ranking(pairs.closest(names[a], 3), by_name, names[a], 3)
    expect_true_ranking(closest(graph, case.decay, names[a], 3).value, by_name, names[a], 3)
  }
}

test "after all pairs, ties go by the caller's numbers" {
  // Node 4 cites 0 to 3, and 3 cites 5 and 6, so evidence reaches them in another order.
  case = Case { size: 7, edges: [(4, 0), (4, 1), (4, 2), (4, 3), (3, 5), (3, 6)], decay: 0.8 }
  names = shuffled_names(u32(each(0..10)), 7)
  ranking = all_pairs(case.renamed(names).graph(), 0.8).closest(names[0], 2)
  expect ranking.matches.map(found => found.node) == names[1..4].sorted()[..2]
}
