import ../tests/graphs { Case }
import ../tests/model { slack, true_scores }

test "no score is above its ceiling, however few steps are taken" (seed: u32) {
  case = Case.small(seed)
  for node, row in true_scores(case) {
    for max_depth in [0, 1, 2, 5, 100] {
      ceilings = score_ceilings(case.graph(), case.decay, u32(node), 0.0001, max_depth)
      for other, score in row { expect score <= F64(ceilings[other].upper) + slack }
    }
  }
}

test "the ceilings are exact in a tree, where walks that have met stay together" {
  graph = Graph.from_edges(6, [(5, 0), (0, 1), (0, 2), (1, 3), (2, 4)])
  expect score_ceilings(graph, 0.8, 3, 0, 100).map(bounds => bounds.upper) == [0, 0, 0, 1, 0.64, 0]
}

test "a ceiling stops at the largest chance, where a sum would overflow" {
  later = List.filled(3, Chance(max_chance))
  expect ceiling([0, 1, 2], 0.8, each(0, max_chance), later) == max_chance
}

test "with a tolerance of zero, a walk still stops once it can't move the last digit" {
  expect is_worth_following(scale, 90, 0.8, 0)
  expect not is_worth_following(scale, 100, 0.8, 0)
}

test "no tolerance makes a walk go on when all that's left is a fraction of a unit" (decay: Decay) {
  tolerance: Score = each(0, 0.000000001, 0.0001, 1)
  total: Chance = each(1, 1000, scale, max_chance)
  quarter_unit_depth = (0.25 / F64(total)).ln() / F64(decay).ln()
  depth = quarter_unit_depth.ceil().to_int() else panic("a depth is finite")
  expect not is_worth_following(total, depth, decay, tolerance)
}
