# Notes

## Open questions
- Does an edge that's given twice count twice? The spec doesn't say. It counts once, as a citation
  does.
- What should a question do if its bounds can't be made narrow in the memory at hand? It returns
  wider bounds, which are still right, and says why it stopped. It doesn't fail.
- Should the tolerance be relative to the score? It's absolute, so `closest` may find nothing for a
  node with over 8,000 sources, and call that precise. Two nodes with the same 10,000 sources score
  0.00008, and aren't each other's match until the tolerance is lowered.
- Should a pair with more neighbor pairs than `max_pairs` be expanded in part? It isn't expanded at
  all. So by default, two nodes with 1,001 sources each and a true score of 0.64 can get the bounds
  0 to 0.64, no match and no contributions, with `out_of_pairs`.
- Should a question have a limit on its time? It has none. With cycles and a decay of 0.99, one
  `closest` in 100,000 nodes took 37 s, against 0.2 s at 0.8.
- Is it enough that swapping a pair keeps its true score in `closest`? Different questions do
  different work, so `closest` of a and `closest` of b may give the same pair different bounds. Both
  enclose the true score. `score`, `explain` and `all_pairs` give the same bounds both ways.

## Rules that must always hold
1. The true SimRank score is never outside the bounds that I'm given.
2. A node scores exactly one against itself.
3. Swapping a pair never changes its score.
4. Two different nodes score exactly zero if either has no incoming edges.
5. One match is declared ahead of another only when their bounds don't overlap.
6. A node that's left out of the closest matches never scores more than I'm told it could.
7. An explanation names only real neighbor pairs. What each gave, and what the rest gave together,
   is within the bounds that I'm given.
8. No match or contribution is listed twice. An explanation leaves out no pair that beat a listed one
   by more than the score's width.
9. An answer is called precise just when it meets the tolerance, as README.md describes.
10. A question keeps to `max_pairs` and `max_depth`, and ends without a panic.

## Other rules
- An edge from a node to itself counts like any other.
- Only matches and contributions whose scores are known to be above zero are listed, so a list may
  be shorter than was asked for. A node is never its own match.
- Matches with equal lower bounds are listed by node number, and such contributions by the sources
  of the pair's lower-numbered node.
- Where nodes are within the tolerance of each other, `closest` may give the last places to any of
  them. It tries the highest upper bounds first, and among equal ones the lowest numbers.
- Bounds that only touch count as overlapping.
- A node's score against itself has no contributions.
- `all_pairs` doesn't narrow a pair that has over nine billion neighbor pairs, and `max_width()`
  shows that. It takes a graph of more than 94,868 nodes.
- A pair that has more neighbor pairs than `max_pairs` is explained by its shared sources alone.
- A tolerance that's finer than rounding allows can use up all of `max_pairs`. The ending is then
  `out_of_pairs`, although more pairs wouldn't make it precise.
