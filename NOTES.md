# Notes

## Open questions
None.

## Rules that must always hold
1. The true SimRank score is never outside the bounds that I'm given.
2. A node scores exactly one against itself.
3. Swapping a pair never changes its score.
4. Two different nodes score exactly zero if either has no incoming edges.
5. One match is declared ahead of another only when their bounds don't overlap.
6. A node that's left out of the closest matches never scores more than I'm told it could.
7. An explanation names only real neighbor pairs. What each gave, and what the rest gave together,
   is within the bounds that I'm given.
8. No match or contribution is listed twice. An explanation leaves out no pair that beat a listed one
   by more than the score's width.
9. An answer is called precise just when it meets the tolerance, as README.md describes.
10. A question keeps to `max_pairs` and `max_depth`, and ends without a panic.
11. A question about a large graph never does worse than counting shared sources, however little
    effort I give it. README.md says what that means for a score and for a list.
12. A true weighted score is never outside its bounds, nor above the limit on those left out.
13. A node of weight 0 is never listed.
14. Weights that are all 1 give the same answer as no weights.
15. No score, share or limit in a shortened answer has more places than I asked for.
16. Shortening never changes what's listed, or its order.
17. Shortening to nine places changes nothing.
18. Renumbering my nodes never changes a true score, and it stays within the bounds that I'm given.
19. An explanation that lists every neighbor pair says that the rest gave exactly 0.

In a ranking with weights, rules 5, 6, 9 and 11 speak of weighted scores.

Rules 9 and 11 speak of the answer that a question gave, and the others hold after shortening too.
So lower bounds are shortened downward, and upper bounds and limits upward, and a match stops being
declared ahead once its shortened bounds overlap those of the rest.

## Other rules
- An edge that's given twice counts once.
- An edge from a node to itself counts like any other.
- A question that runs out of pairs gives wider bounds, and says why. It doesn't fail.
- The tolerance is absolute. A node that scores less than it, and shares no source, may be left out
  of a list that has room.
- A question has no limit on its time.
- Swapping a pair keeps its true score, and its bounds in `score`, `explain` and `all_pairs`.
  `closest` of a and `closest` of b may bound that score differently.
- Only matches and contributions whose scores are known to be above zero are listed, so a list may
  be shorter than was asked for. A node is never its own match.
- Matches with equal lower bounds are listed by node number, and such contributions by the sources
  of the pair's lower-numbered node.
- Where nodes are within the tolerance of each other, `closest` may give the last places to any of
  them that rule 11 allows. It searches the highest upper bounds first, and among equal ones the
  lowest numbers.
- Bounds that only touch count as overlapping.
- A node's score against itself has no contributions.
- In a graph with cycles, renumbering may move the bounds that `all_pairs` gives.
- `all_pairs` doesn't narrow a pair that has over nine billion neighbor pairs, and `max_width()`
  shows that. It takes a graph of more than 94,868 nodes.
- A pair that has more neighbor pairs than `max_pairs` isn't expanded in part, and is explained by
  its shared sources alone.
- A tolerance that's finer than rounding allows can use up all of `max_pairs`. The ending is then
  `out_of_pairs`, although more pairs wouldn't make it precise.
- In a ranking with weights, the rules above on what's listed, on ties and on the tolerance speak of
  weighted scores. So a match whose weighted lower bound rounds down to zero isn't listed.
- The tolerance is at most 1, with weights too.
- A replacement of weights that names an unknown node changes none of them.
- A question that names an unknown node, and also has weights for another number of nodes, fails for
  the unknown node.
- Popularity is worked out in floating point. A weight that's within a few parts in 10^15 of halfway
  between two thousandths may be rounded to either.
- The rules above on what's listed and on ties go by the numbers before shortening. A shortened list
  may have lower bounds of 0, and equal ones that aren't in the order of their nodes.
- Shortening never declares a match ahead that wasn't. If I build or reorder a ranking myself so
  that it breaks rule 5, shortening withdraws those declarations, even at nine places.
