// Why an explanation that lists a shortlist's pairs has the best ones, and invents no rest.

part of explanation

// Whether each is a neighbor pair of (a, b), with right bounds.
spec fn are_neighbor_pairs(
  pairs: [NeighborPair],
  graph: Graph,
  decay: Decay,
  a: Int,
  b: Int,
) -> Bool {
  every pair in pairs {
    graph.points_to(pair.source_of_a, a)
      and graph.points_to(pair.source_of_b, b)
      and is_right(graph, decay, pair.source_of_a, pair.source_of_b, pair.score)
  }
}

spec fn Explanation.lists_just(self, pairs: [NeighborPair]) -> Bool {
  @contributions.size == pairs.size and every at, part in @contributions {
    part.source_of_a == pairs[at].source_of_a
      and part.source_of_b == pairs[at].source_of_b
      and part.score == pairs[at].score
  }
}

proof fn shortlist_gives_best(
  why: Explanation,
  list: Shortlist,
  to_a: [u32],
  to_b: [u32],
  count: Int,
  known: fn(u32, u32) -> Bounds?,
) {
  require list.is_best_of(to_a, to_b, count, known), why.lists_just(list.best)
  claim why.has_best_of(to_a, to_b, count, known)

  prove every i in to_a {
    every j in to_b {
      if not lists(why.contributions, i, j) and known(i, j) is some(bounds) and bounds.lower > 0 {
        list.best.size == count and every pair in list.best { pair.score.lower >= bounds.lower }
      }
    }
  } by {
    if known(i, j) is some(score) {
      left_out_is_no_better(
        NeighborPair { source_of_a: i, source_of_b: j, score },
        list.best,
        count,
      )
    }
  }
}

proof fn shortlist_gives_real_rest(
  why: Explanation,
  list: Shortlist,
  to_a: [u32],
  to_b: [u32],
  count: Int,
  known: fn(u32, u32) -> Bounds?,
) {
  require list.is_best_of(to_a, to_b, count, known), why.lists_just(list.best)
  claim if list.has_rest { why.leaves_out_a_chance(to_a, to_b, known) }
}
