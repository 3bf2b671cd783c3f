// Shortening answers to fewer decimal places.

import ../simrank {
  Bounds, Fraction, Graph, Places, Score, WeightedBounds, WeightedScore, all_pairs,
}
import ./model { trimmed_down, trimmed_up }

// Nodes 3 and 4 share no source, but their sources do.
fn cousins() -> Graph { Graph.from_edges(5, [(0, 1), (0, 2), (1, 3), (2, 4)]) }

test "a number of places is from 0 to 9" {
  expect Places.of(each(-1, 10)) is none
  expect Places.of(each(0, 9)) is not none
}

test "bounds are rounded outward, and the original is left as it was" {
  score = Bounds { lower: 0.031111153, upper: 0.035545972 }
  expect "{score.shortened(3)}" == "0.031 to 0.036" and "{score.shortened(2)}" == "0.03 to 0.04"
  expect "{score}" == "0.031111153 to 0.035545972"

  weighted = WeightedBounds { lower: 1234.21, upper: 1234.79 }
  expect "{weighted.shortened(1)}" == "1234.2 to 1234.8"
  expect "{weighted.shortened(0)}" == "1234 to 1235"
}

test "an exact score stays exact if it fits, as 0 and 1 always do" {
  graph = cousins()
  for (a, b, places, text) in [
    (3, 4, Places(2), "0.64"),
    (3, 4, 5, "0.64"),
    (3, 4, 9, "0.64"),
    (3, 4, 1, "0.6 to 0.7"),
    (3, 3, 0, "1"),
    (3, 0, 0, "0"),
  ] {
    expect "{simrank.score(graph, 0.8, a, b).value.shortened(places)}" == text
    expect "{all_pairs(graph, 0.8).score(a, b).shortened(places)}" == text
  }
}

test "shortened bounds agree with trimming their digits" (draw: u64) {
  places: Places = each(0..=9)
  units = each(0, 1, 999_999_999_999_999, Int(draw % 1_000_000_000_000_000))

  lower = Score.units(units % 1_000_000_000)
  upper: Score = each(lower, 1)
  expect Bounds { lower, upper }.shortened(places)
    == Bounds { lower: trimmed_down(lower, places), upper: trimmed_up(upper, places) }

  heavy = WeightedScore.units(units)
  expect WeightedBounds { lower: heavy, upper: heavy }.shortened(places)
    == WeightedBounds { lower: trimmed_down(heavy, places), upper: trimmed_up(heavy, places) }
}
