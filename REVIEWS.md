# Reviews

## 2027-01-08, at c334019

I found one bug, which is slowness. I saw no wrong bound and no panic.

### Bug: at a high decay, a question takes minutes over pairs that it doesn't need

**Input.** A ring of 10,000 nodes, in which each node points to both of its neighbors. Above a decay
of 0.9, README.md says to raise `max_pairs` and `max_depth` if a question runs out of pairs, so a
user could well keep one generous effort for all of them:

    closest(graph, 0.95, 5, count: 10, Effort { max_pairs: 30_000_000, max_depth: 300 })

**Right answer.** A `precise` ranking within about a second. SPEC.md says that a question "expands
only the pairs needed", and a thousandth of that budget gives the same ranking, digit for digit.

**What it did.** It used the whole budget, and took five minutes and 700 MB.

| Decay | `max_pairs` | Pairs expanded | Time | Ending |
|-|-|-|-|-|
| 0.95 | 30,000 | 7,500 | 0.2 s | `precise` |
| 0.95 | 10,000,000 | 2,500,000 | 76 s | `precise` |
| 0.95 | 30,000,000 | 7,500,000 | 308 s | `precise` |
| 0.9 | 30,000,000 | 8,191 | 0.1 s | `precise` |

It shows with the default effort too, in `score`, and without cycles. Each of these is `precise`:
- In a ring of 1,000 nodes, `score(graph, 0.99, 5, 7)` took 31 s, against 0.4 s with
  `max_pairs: 30_000`. Scoring all pairs of that ring took 14 s.
- In 1,000,000 nodes where node i points to i + 1 and i + 2, for each i up to 999,997,
  `score(graph, 0.95, 999_995, 999_994)` expanded 250,000 pairs in 4.7 s. With `max_pairs: 30_000`
  and `max_depth: 300` it took 0.08 s.

### Known gaps, for the owner to decide
README.md or NOTES.md allows each of these. I tried them, and they could still hurt a user.

- **Small weights hide a strong match.** With the edges (0, 1), (0, 2), (1, 3) and (2, 4), a decay
  of 0.8 and every weight 0.0001, `closest_by_weight` of node 3 is empty and `precise`. Node 4 scores
  0.64, and is listed after `all_pairs`. Weights that add up to 1 over a large graph are that small.
  Should the tolerance scale with them?
- **A shortened limit still prints nine places.** In the ticket's case 4, the limit at two places
  prints as "0.270000000", so a page still has to trim that number itself.
- **Shortening can invent a rest.** In case 4's graph, the explanation of nodes 0 and 3 lists the
  only pair that gave anything, and `rest_at_most` is 0.000000001, from rounding. At two places that
  becomes 0.01, and at none it becomes 1.
- **Nothing limits a question's time.** In a random tree of 100,000 nodes with edges both ways,
  `closest` at a decay of 0.99 and the default effort took 78 s, and its best match was only known to
  score 0.55 to 0.72.
- **A program that says `must not panic` can't be released** if it calls `score`, although `score`
  is proved not to panic.

### What I tried
- 192,000 answers on 4,000 random graphs of up to nine nodes, against exact fractions from a separate
  solver. They covered every question, in a large graph and after `all_pairs`, shortened to 0 to 9
  places, with loops, repeated edges, decays from 0.000000001 to 0.999, and the extremes of weight,
  count and effort. I checked bounds, shares, limits, rounding, the order of tied matches, who's
  declared ahead, swapped explanations, and that the subject's weight plays no part.
- Trees, stars, twin hubs, rings, a grid, a clique, and graphs that are random or like citations or
  purchases, of up to a million nodes. I changed the decay, count, weights and effort one at a time.
- Decays read from odd text, places and nodes out of range, the wrong number of weights, the failures'
  messages, and README.md's examples.
