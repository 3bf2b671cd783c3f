fn raised(base: Int, exponent: Int) -> i128 {
  var result = i128(1)
  for _ in 0..exponent { result *= base }
  result
}

test "popularity is rounded to the nearest thousandth" {
  quarters = each(1..=4)
  for sources in List.filled_by(3000, at => at + 1) + List.filled_by(3000, at => 1_000_000 - at) {
    units = popularity(sources, Power.units(quarters * 250_000_000)).units
    expect units % 1_000_000 == 0

    // In halves of a thousandth, and to the fourth power, this can be checked in whole numbers.
    halves = units / 500_000
    expect raised(halves - 1, 4)
      < raised(sources, quarters) * raised(2000, 4)
      < raised(halves + 1, 4)
  }
}

test "popularity is capped at a million" {
  expect popularity(999_999, 1) == 999_999
  expect popularity(each(1_000_000, 1_000_001, (1 << 32) - 1), 1) == 1_000_000
}
