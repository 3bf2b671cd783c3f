// What it means to shorten a number to fewer decimal places.

import ./bounds { Fraction }

// How many decimal places a shortened answer keeps.
pub type Places = Int where 0 <= it <= 9

// Whether `short` has no more than that many places, and is `full` or else below it by less than
// one in the last of them.
pub spec fn is_rounded_down(short: Fraction, full: Fraction, places: Places) -> Bool {
  short.units % place_value(places) == 0 and 0 <= full.units - short.units < place_value(places)
}

pub spec fn is_rounded_up(short: Fraction, full: Fraction, places: Places) -> Bool {
  short.units % place_value(places) == 0 and 0 <= short.units - full.units < place_value(places)
}

// One in the last place that's kept, in units.
spec fn place_value(places: Places) -> Int {
  [1_000_000_000, 100_000_000, 10_000_000, 1_000_000, 100_000, 10_000, 1000, 100, 10, 1][places]
}
