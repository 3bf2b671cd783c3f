// A node's number is only its name.

import ../simrank { Bounds, all_pairs }
import ./model { Case }

// Whether the bounds hold a score that's given to ten places.
fn holds(bounds: Bounds, score: F64) -> Bool {
  F64(bounds.lower) - 1e-10 <= score <= F64(bounds.upper) + 1e-10
}

test "a chain of citations is scored in one sweep, however it's numbered" {
  size = 200
  (first, step) = each((0, 1), (size - 1, size - 1), (0, 7919))
  names = List.filled_by(size, node => (first + node * step) % size)
  pairs = all_pairs(Case.citation_chain(size, 0.95).renamed(names).graph(), 0.95)
  expect holds(pairs.score(names[0], names[1]), 0.6345120047)
  expect holds(pairs.score(names[size - 4], names[size - 3]), 0.3503125)

  // One sweep in the right order leaves only rounding. In any other, they stop near the tolerance.
  expect pairs.max_width() < 0.00000004
}
