// Decides which matches are ahead of the rest, whenever a ranking is built or shortened.

import ./weighted_bounds { WeightedBounds, WeightedScore }

// Takes back the lead of each match that isn't wholly above the later ones, and above the limit.
// `bounds_of` gives what a match is ranked by, and `not_ahead` gives the match without its lead.
pub fn withdraw_unsure_leads<T: Plain>(
  edit matches: [T],
  others_at_most: WeightedScore,
  bounds_of: pure fn(T) -> WeightedBounds,
  not_ahead: pure fn(T) -> T,
) {
  spec ranked = (old matches).map(found => bounds_of(found))
  claim every at, found in old matches {
    identical(
      matches[at],
      if has_sure_lead(ranked, at, others_at_most) { found } else { not_ahead(found) },
    )
  }

  var rest_at_most = others_at_most
  for at in reverse 0..matches.size {
    invariant every k, found in old matches {
      identical(
        matches[k],
        if k < at or has_sure_lead(ranked, k, others_at_most) { found } else { not_ahead(found) },
      )
    }

    invariant rest_at_most >= others_at_most
      and every k in at..matches.size { ranked[k].upper <= rest_at_most }
    invariant rest_at_most == others_at_most
      or any k in at..matches.size { ranked[k].upper == rest_at_most }

    bounds = bounds_of(matches[at])
    if bounds.lower <= rest_at_most { matches[at] = not_ahead(matches[at]) }
    rest_at_most = max(rest_at_most, bounds.upper)
  }
}

spec fn has_sure_lead(ranked: [WeightedBounds], at: Int, others_at_most: WeightedScore) -> Bool {
  0 <= at < ranked.size
    and ranked[at].lower > others_at_most
    and every later in at + 1..ranked.size { ranked[at].lower > ranked[later].upper }
}
