import ./bounds { Score }

test "weighted bounds are the exact products, rounded outward" (a: u32, b: u32, draw: u64) {
  ends = [Int(a) % (scale + 1), Int(b) % (scale + 1)].sorted()
  score = Bounds { lower: Score.units(ends[0]), upper: Score.units(each(ends[1], scale)) }
  weight: Weight =
    each(0, 0.000000001, 1, 1_000_000, Weight.units(Int(draw % 1_000_000_000_000_000)))
  weighted = weigh(score, weight)
  expect weight.mul(score.lower, :floor) == weighted.lower
  expect weight.mul(score.upper, :ceiling) == weighted.upper
}

test "weighted bounds that overlap or touch aren't ahead of each other" {
  low = WeightedBounds { lower: 1, upper: 3 }
  expect WeightedBounds { lower: 3.000000001, upper: 5 }.is_ahead_of(low)
  other = WeightedBounds { lower: each(0, 2, 3), upper: each(3, 5) }
  expect not other.is_ahead_of(low) and not low.is_ahead_of(other)
}

expect "{WeightedBounds { lower: 0.5, upper: 150_000 }}" == "0.5 to 150000"
