# Reviews

## 2027-01-08, at c334019

I found one bug, which is slowness. I saw no wrong bound and no panic.

### Bug: at a high decay, a question takes minutes over pairs that it doesn't need

**Input.** A ring of 10,000 nodes, in which each node points to both of its neighbors. Above a decay
of 0.9, README.md says to raise `max_pairs` and `max_depth` if a question runs out of pairs, so a
user could well keep one generous effort for all of them:

    closest(graph, 0.95, 5, count: 10, Effort { max_pairs: 30_000_000, max_depth: 300 })

**Right answer.** A `precise` ranking within about a second. SPEC.md says that a question "expands
only the pairs needed", and a thousandth of that budget gives the same ranking, digit for digit.

**What it did.** It used the whole budget, and took five minutes and 700 MB.

| Decay | `max_pairs` | Pairs expanded | Time | Ending |
|-|-|-|-|-|
| 0.95 | 30,000 | 7,500 | 0.2 s | `precise` |
| 0.95 | 10,000,000 | 2,500,000 | 76 s | `precise` |
| 0.95 | 30,000,000 | 7,500,000 | 308 s | `precise` |
| 0.9 | 30,000,000 | 8,191 | 0.1 s | `precise` |

It shows with the default effort too, in `score`, and without cycles. Each of these is `precise`:
- In a ring of 1,000 nodes, `score(graph, 0.99, 5, 7)` took 31 s, against 0.4 s with
  `max_pairs: 30_000`. Scoring all pairs of that ring took 14 s.
- In 1,000,000 nodes where node i points to i + 1 and i + 2, for each i up to 999,997,
  `score(graph, 0.95, 999_995, 999_994)` expanded 250,000 pairs in 4.7 s. With `max_pairs: 30_000`
  and `max_depth: 300` it took 0.08 s.

### Known gaps, for the owner to decide
README.md or NOTES.md allows each of these. I tried them, and they could still hurt a user.

- **Small weights hide a strong match.** With the edges (0, 1), (0, 2), (1, 3) and (2, 4), a decay
  of 0.8 and every weight 0.0001, `closest_by_weight` of node 3 is empty and `precise`. Node 4 scores
  0.64, and is listed after `all_pairs`. Weights that add up to 1 over a large graph are that small.
  Should the tolerance scale with them?
- **A shortened limit still prints nine places.** In the ticket's case 4, the limit at two places
  prints as "0.270000000", so a page still has to trim that number itself.
- **Shortening can invent a rest.** In case 4's graph, the explanation of nodes 0 and 3 lists the
  only pair that gave anything, and `rest_at_most` is 0.000000001, from rounding. At two places that
  becomes 0.01, and at none it becomes 1.
- **Nothing limits a question's time.** In a random tree of 100,000 nodes with edges both ways,
  `closest` at a decay of 0.99 and the default effort took 78 s, and its best match was only known to
  score 0.55 to 0.72.
- **A program that says `must not panic` can't be released** if it calls `score`, although `score`
  is proved not to panic.

### What I tried
- 192,000 answers on 4,000 random graphs of up to nine nodes, against exact fractions from a separate
  solver. They covered every question, in a large graph and after `all_pairs`, shortened to 0 to 9
  places, with loops, repeated edges, decays from 0.000000001 to 0.999, and the extremes of weight,
  count and effort. I checked bounds, shares, limits, rounding, the order of tied matches, who's
  declared ahead, swapped explanations, and that the subject's weight plays no part.
- Trees, stars, twin hubs, rings, a grid, a clique, and graphs that are random or like citations or
  purchases, of up to a million nodes. I changed the decay, count, weights and effort one at a time.
- Decays read from odd text, places and nodes out of range, the wrong number of weights, the failures'
  messages, and README.md's examples.

## 2027-01-09, at 12400c3

I found one more bug, which is also slowness. I saw no wrong answer and no panic. The code hasn't
changed since the review above, so its bug and its gaps are still open.

### Bug: `all_pairs` takes minutes in place of seconds when articles are numbered oldest first

**Input.** 10,000 articles, numbered in the order that they came out, and each cites the two before
it. So the edges are (i, i − 1) and (i, i − 2), wherever both ends are nodes. There are no cycles.

    all_pairs(graph, 0.95)

**Right answer.** The scores within a few seconds. A node's number is only its name, and the same
graph takes one or two seconds when node i is renamed 9,999 − i. README.md doesn't say that the
numbering matters, and warns that time grows with the decay only "in a graph with cycles".

**What it did.** It took three minutes. Its bounds met the tolerance, but the widest were 0.000098
apart, against 0.00000002 after renaming. It shows at a decay of 0.8 too, and in graphs that are more
like real citations. Each of these has 10,000 nodes, no cycles and the default tolerance:

| Each article cites | Decay | Oldest first | Newest first |
|-|-|-|-|
| the two before it | 0.95 | 177 s | 1.1 s |
| the two before it | 0.9 | 84 s | 2.4 s |
| the two before it | 0.8 | 40 s | 2.1 s |
| five at random, on average 100 articles back | 0.8 | 63 s | 2.5 s |
| five, chosen as in bench/main.stet | 0.8 | 8 s | 1.8 s |

### Known gaps, for the owner to decide
README.md or NOTES.md allows each of these, and the answers say `out_of_pairs`.

- **Two well-cited articles can lose their match altogether.** A survey cites 2 × k articles. Half of
  them cite node 1 and the other half cite node 2, so those two score 0.64 at a decay of 0.8. With
  the default effort, `closest` of node 1 lists node 2 at exactly 0.64 when k is 700, and at 0.15 to
  0.64 when k is 900. When k is 1,000, it lists nothing, and `explain` names no pair. `all_pairs` of
  that graph of 2,003 nodes gives exactly 0.64 in under 0.1 s.
- **Nothing says what `max_pairs` costs in memory.** In a random graph of 100,000 nodes and 500,000
  edges, `closest` with a tolerance of 0.000001 peaked at 0.6 GB with 10,000,000 pairs, and 1.5 GB
  with 30,000,000. README.md offers up to 9,000,000,000, which at that rate is over 400 GB.

### What I tried
All of it ran in a separate program that took the package by `stet add`.
- Renaming the nodes of chains and citation graphs, and comparing the times of `all_pairs`.
- How good a ranking is when it runs out of pairs: 336 rankings in seven kinds of graph of 2,500
  nodes, against `all_pairs`. No node that was left out of a top ten beat its last match by more
  than about 0.01.
- 880 rankings in eleven kinds of graph of 20,000 nodes, at decays of 0.6 and 0.8, with `max_pairs`
  from 1,000 to 4,000,000. More pairs never lost a `precise` ending, and I didn't see the first
  review's bug at those decays.
- 12,000 weights by popularity, at eight powers, against 50-digit decimals. All agreed.
- In a million nodes: a count of a million, a hub as the subject, popularity at a power of 1, and one
  weight of a million. Also a graph of no nodes, a million single replacements of a weight, and
  explaining 25 million tied pairs after `all_pairs`.
- 64 tasks that asked about one graph at once, which got the same answers as asking in turn.
- JavaScript and WebAssembly builds of a caller, which printed the same as a native build on 100
  random graphs.
