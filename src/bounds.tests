test "a mean is rounded outward, and only if it has to be" {
  one = Total.of(Bounds.exactly(1))
  expect decayed_mean(one, 3, 0.8) == Bounds { lower: 0.266666666, upper: 0.266666667 }
  expect decayed_mean(one, 3, 0.6) == Bounds.exactly(0.2)
}

test "the largest total doesn't overflow" {
  count = max_pair_count
  total = Total { lower: count * scale, upper: count * scale }
  expect decayed_mean(total, u64(count), 0.999999999) == Bounds.exactly(0.999999999)
}

test "the two largest possible hubs have a mean" {
  sources = (1 << 32) - 1
  shared = Total { lower: sources * scale, upper: sources * scale }
  expect decayed_mean(shared, u64(sources) * u64(sources), 0.8) == Bounds.at_most(0.000000001)
}

test "bounds that overlap or touch aren't ahead of each other" {
  low = Bounds { lower: 0.1, upper: 0.3 }
  expect Bounds { lower: 0.300000001, upper: 0.5 }.is_ahead_of(low)
  other = Bounds { lower: each(0, 0.1, 0.2, 0.3), upper: each(0.3, 0.5) }
  expect not other.is_ahead_of(low) and not low.is_ahead_of(other)
}

expect intersection(Bounds { lower: 0.1, upper: 0.3 }, Bounds { lower: 0.2, upper: 0.4 })
  == Bounds { lower: 0.2, upper: 0.3 }

expect "{Bounds { lower: 0, upper: 0.25 }}" == "0 to 0.25"
expect "{Bounds.exactly(1)}" == "1"
