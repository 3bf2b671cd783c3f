# Notes

## Open questions
- Are the spec functions on the public types, such as `is_precise`, part of the interface? README.md
  doesn't offer them, so I've taken it that they aren't, but an importer's own claims can name them.
  `WeightedRanking.is_precise` takes a `Fraction`, and a claim that passed it units has to change.

## Rules that must always hold
These hold of a shortened answer too, unless they say otherwise. In a ranking by weight, rules 4, 7
and 9 speak of weighted scores.

1. A true value is never outside the bounds that I'm given, nor above a limit that I'm given. That
   covers scores, weighted scores, the nodes that a ranking leaves out, and what an explanation's
   pairs gave, both each listed one and the rest together. Renumbering my nodes changes no true
   value, though in a graph with cycles it may move the bounds that `all_pairs` gives.
2. A node scores exactly 1 against itself, and two different nodes score exactly 0 if either has no
   incoming edges.
3. Swapping a pair changes neither its true score nor its bounds, except that `closest` of a and
   `closest` of b may bound that score differently.
4. One match is declared ahead of another only when their bounds neither overlap nor touch.
5. No match or contribution is listed twice, and a node of weight 0 is never listed.
6. An explanation names only real neighbor pairs, and leaves out none that beat a listed one by more
   than the score's width. If it lists them all, it says that the rest gave exactly 0.
7. An answer is called precise just when it meets the tolerance, as README.md describes. A shortened
   copy may be wider.
8. A question keeps to `max_pairs` and `max_depth`, and ends without a panic.
9. A question about a large graph never does worse than counting shared sources, as README.md
   describes, however little effort I give it. A shortened copy may begin below a shared figure.
10. Weights that are all 1 give the same answer as no weights.
11. Shortening leaves no number with more places than I asked for, and never changes what's listed,
    or its order.
12. Shortening to nine places changes nothing, unless I built or reordered the ranking myself so that
    it breaks rule 4. Then it withdraws the declarations that break it.

## Other rules
In a ranking by weight, those on ties and on the tolerance speak of weighted scores.

- An edge that's given twice counts once, and an edge from a node to itself counts like any other.
- Matches with equal lower bounds are listed by node number, and such contributions by the sources
  of the pair's lower-numbered node. That goes by the numbers before any shortening.
- Where nodes are within the tolerance of each other, `closest` may give the last places to any of
  them that rule 9 allows. It searches the highest upper bounds first, and among equal ones the
  lowest numbers.
- A match whose weighted lower bound rounds down to zero at nine places isn't listed.
- The tolerance is at most 1, with weights too.
- A tolerance that's finer than rounding allows can use up all of `max_pairs`. The ending is then
  `out_of_pairs`, although more pairs wouldn't make it precise.
- `all_pairs` doesn't narrow a pair that has over nine billion neighbor pairs, and `max_width()`
  shows that. It takes a graph of more than 94,868 nodes.
- A question that names an unknown node, and also has weights for another number of nodes, fails for
  the unknown node.
- Popularity is worked out in floating point. A weight that's within a few parts in 10^15 of halfway
  between two thousandths may be rounded to either.
