// Scores pairs of nodes by SimRank: two nodes are alike if alike nodes point to them.
//
// A node scores 1 against itself. Any other pair scores the decay factor times the mean score of
// its neighbor pairs, which are the pairs of a node that points to one and a node that points to
// the other. Every score is given as bounds that enclose the true value.

pub module

// These cover the whole package. The questions claim the same, so that an importer's proofs can use
// it.
must not panic
must terminate

import ./src/answers { default_tolerance }
import ./src/bounds { is_rounding }
import ./src/ceilings
import ./src/digraph { Pair, checked_node }
import ./src/explanation
import ./src/figures { shared_figure }
import ./src/matrix
import ./src/pair_question
import ./src/places
import ./src/ranking
import ./src/ranking_question
import ./src/selection
import ./src/truth { is_right }
import ./src/weighted_bounds { weighted_width }
import ./src/weighted_ranking { narrow_is_precise, ranking_is_right }
import ./src/weighting { Weighting }

pub type Fraction = bounds.Fraction
pub type Score = bounds.Score
pub type Decay = bounds.Decay
pub type Bounds = bounds.Bounds
pub type Places = places.Places
pub type Graph = digraph.Graph
pub type NodeCount = digraph.NodeCount
pub type UnknownNode = digraph.UnknownNode
pub type Match = ranking.Match
pub type Ranking = ranking.Ranking
pub type Weight = weighting.Weight
pub type Power = weighting.Power
pub type Weights = weighting.Weights
pub type WrongWeightCount = weighting.WrongWeightCount
pub type WeightedScore = weighted_bounds.WeightedScore
pub type WeightedBounds = weighted_bounds.WeightedBounds
pub type WeightedMatch = weighted_ranking.WeightedMatch
pub type WeightedRanking = weighted_ranking.WeightedRanking
pub type Contribution = explanation.Contribution
pub type Explanation = explanation.Explanation
pub type PairCount = bounds.PairCount
pub type Effort = answers.Effort
pub type Ending = answers.Ending
pub type Answer<T: Owned> = answers.Answer<T>

// Scores one pair in a graph of any size.
pub fn score(
  graph: Graph,
  decay: Decay,
  a: Int,
  b: Int,
  effort: Effort = Effort {},
) -> Answer<Bounds> fails UnknownNode {
  claim never panics
  claim terminates
  claim succeeds == (graph.has(a) and graph.has(b))
  claim if succeeds { is_right(graph, decay, a, b, result.value) }
  claim if succeeds {
    result.value.lower.units >= shared_figure(graph, decay, a, b)
  }

  claim if succeeds {
    (result.ending == :precise) == (result.value.width() <= effort.tolerance)
  }

  claim if succeeds { result.ending.has_cause(graph, decay, effort) }
  claim if succeeds { result.pairs_expanded <= effort.max_pairs }
  claim ceilings.step_back.calls.size <= effort.max_depth

  pair = Pair.of(checked_node(a, graph.node_count()), checked_node(b, graph.node_count()))
  pair_question.score(graph, decay, pair, effort)
}

// Lists up to `count` of the nodes that are most like this one, in a graph of any size. However
// little effort it gets, it does no worse than counting the sources that they share with it.
pub fn closest(
  graph: Graph,
  decay: Decay,
  node: Int,
  count: Size,
  effort: Effort = Effort {},
) -> Answer<Ranking> fails UnknownNode {
  claim never panics
  claim terminates
  claim succeeds == graph.has(node)
  claim if succeeds {
    result.value.is_cautious() and result.value.is_right_about(graph, decay, node)
  }

  claim if succeeds {
    result.value.covers_shared_sources(graph, decay, node, count)
  }

  claim if succeeds { result.value.is_orderly(count) }
  claim if succeeds {
    (result.ending == :precise) == result.value.is_precise(count, effort.tolerance)
  }

  claim if succeeds { result.ending.has_cause(graph, decay, effort) }
  claim if succeeds { result.pairs_expanded <= effort.max_pairs }
  claim ceilings.step_back.calls.size <= effort.max_depth

  ranking_question.closest(graph, decay, checked_node(node, graph.node_count()), count, effort)
}

// Like `closest`, but ranks each node by its score times its weight. The tolerance is then one for
// weighted scores.
pub fn closest_by_weight(
  graph: Graph,
  decay: Decay,
  node: Int,
  count: Size,
  weights: Weights,
  effort: Effort = Effort {},
) -> Answer<WeightedRanking> fails UnknownNode | WrongWeightCount {
  claim never panics
  claim terminates
  claim succeeds == (graph.has(node) and weights.node_count() == graph.node_count())
  claim if succeeds {
    result.value.is_cautious() and result.value.is_orderly(count)
  }

  claim if succeeds {
    result.value.is_right_about(graph, decay, weights.values, node)
  }

  claim if succeeds { result.value.ignores_weightless(graph, weights.values, node) }
  claim if succeeds {
    result.value.covers_shared_sources(graph, decay, weights.values, node, count)
  }

  claim if succeeds {
    (result.ending == :precise) == result.value.is_precise(count, effort.tolerance)
  }

  claim if succeeds {
    result.ending.has_weighted_cause(graph, decay, weights.values, node, effort)
  }

  claim if succeeds { result.pairs_expanded <= effort.max_pairs }
  claim ceilings.step_back.calls.size <= effort.max_depth

  subject = checked_node(node, graph.node_count())
  ranking_question.closest_by_weight(
    graph,
    decay,
    subject,
    count,
    Weighting.checked(weights, graph),
    effort,
  )
}

// Like `score`, with up to `count` of the neighbor pairs that contributed most.
pub fn explain(
  graph: Graph,
  decay: Decay,
  a: Int,
  b: Int,
  count: Size,
  effort: Effort = Effort {},
) -> Answer<Explanation> fails UnknownNode {
  claim never panics
  claim terminates
  claim succeeds == (graph.has(a) and graph.has(b))
  claim if succeeds { result.value.is_right_about(graph, decay, a, b) }
  claim if succeeds { result.value.covers_shared_sources(graph, decay, a, b) }

  claim if succeeds { result.value.has_right_shares(graph, decay, a, b) }
  claim if succeeds { result.value.invents_no_rest(graph, a, b) }
  claim if succeeds { result.value.misses_little(graph, decay, a, b, count) }
  claim if succeeds { result.value.is_orderly(count) }
  claim if succeeds {
    (result.ending == :precise) == (result.value.score.width() <= effort.tolerance)
  }

  claim if succeeds { result.ending.has_cause(graph, decay, effort) }
  claim if succeeds { result.pairs_expanded <= effort.max_pairs }
  claim ceilings.step_back.calls.size <= effort.max_depth

  first = checked_node(a, graph.node_count())
  second = checked_node(b, graph.node_count())
  pair_question.explain(graph, decay, first, second, count, effort)
}

// The scores of every pair in a graph.
pub type AllPairs { graph: Graph, decay: Decay, rows: List<List<Bounds>> }
  claim matrix.are_right(@rows, @graph, @decay)

pub data TooManyNodes { node_count: Int, max_nodes: Int }

pub TooManyNodes is Shown {
  fn text(self) -> Text {
    "can't score all pairs of {@node_count} nodes, since max_nodes is {@max_nodes}"
  }
}

// Scores every pair of a small graph. That takes 16 * nodes^2 bytes, or 1.6 GB at the default
// `max_nodes`, which is there so that a large graph gets a failure before memory runs out.
pub fn all_pairs(
  take graph: Graph,
  decay: Decay,
  tolerance: Score = default_tolerance,
  max_nodes: Size = 10_000,
) -> AllPairs fails TooManyNodes {
  claim never panics
  claim terminates
  claim fails == (old graph.node_count() > max_nodes)
  claim if succeeds { identical(result.graph, old graph) and result.decay == decay }
  claim if succeeds and matrix.is_small(result.graph) {
    result.max_width() <= tolerance or is_rounding(result.max_width(), decay)
  }

  node_count = graph.node_count()
  if node_count > max_nodes { fail TooManyNodes { node_count, max_nodes } }
  rows = matrix.solve(graph, decay, tolerance)
  AllPairs { graph, decay, rows }
}

pub fn AllPairs.score(self, a: Int, b: Int) -> Bounds fails UnknownNode {
  claim never panics
  claim terminates
  claim succeeds == (@graph.has(a) and @graph.has(b))
  claim if succeeds { is_right(@graph, @decay, a, b, result) }

  @rows[checked_node(a, @graph.node_count())][checked_node(b, @graph.node_count())]
}

// The width of the widest bounds. It's over the tolerance only if that was too fine for rounding
// to nine places, which takes one below 0.000000002 / (1 - decay), or if two nodes have more than
// nine billion neighbor pairs.
pub fn AllPairs.max_width(self) -> Score {
  claim every row in @rows {
    every score in row { score.width() <= result }
  }

  matrix.max_width(@rows)
}

// Lists up to `count` of the nodes that are most like this one.
pub fn AllPairs.closest(self, node: Int, count: Size) -> Ranking fails UnknownNode {
  claim never panics
  claim terminates
  claim succeeds == @graph.has(node)
  claim if succeeds {
    result.is_cautious() and result.is_right_about(@graph, @decay, node)
  }

  claim if succeeds {
    result.is_orderly(count) and result.reports(@rows[node], node)
  }

  claim if succeeds { result.has_best_of(@rows[node], node, count) }
  claim if succeeds { result.is_precise(count, @max_width()) }

  subject = checked_node(node, @graph.node_count())
  selection.rank(@rows[subject], subject, count)
}

// Like `closest`, but ranks each node by its score times its weight.
pub fn AllPairs.closest_by_weight(self, node: Int, count: Size, weights: Weights) -> WeightedRanking
    fails UnknownNode | WrongWeightCount {
  claim never panics
  claim terminates
  claim succeeds == (@graph.has(node) and weights.node_count() == @graph.node_count())
  claim if succeeds { result.is_cautious() and result.is_orderly(count) }
  claim if succeeds { result.reports(@rows[node], weights.values, node) }
  claim if succeeds { result.has_best_of(@rows[node], weights.values, node, count) }
  claim if succeeds { result.is_right_about(@graph, @decay, weights.values, node) }
  claim if succeeds { result.ignores_weightless(@graph, weights.values, node) }

  spec heaviest = Weighting.by_node(weights.values).heaviest_other(node)
  claim if succeeds {
    result.is_precise(count, weighted_width(@max_width(), heaviest))
  }

  subject = checked_node(node, @graph.node_count())
  ranked =
    selection.rank_by_weight(@rows[subject], Weighting.checked(weights, @graph), subject, count)
  proof ranking_is_right(ranked, @rows[subject], weights.values, @graph, @decay, subject)
  proof narrow_is_precise(
    ranked,
    @rows[subject],
    weights.values,
    subject,
    count,
    @max_width(),
    heaviest,
  )
  ranked
}

// Gives a pair's score, with up to `count` of the neighbor pairs that contributed most to it.
pub fn AllPairs.explain(self, a: Int, b: Int, count: Size) -> Explanation fails UnknownNode {
  claim never panics
  claim terminates
  claim succeeds == (@graph.has(a) and @graph.has(b))
  claim if succeeds {
    result.is_right_about(@graph, @decay, a, b) and result.is_orderly(count)
  }

  claim if succeeds {
    result.score == @rows[a][b] and result.has_right_shares(@graph, @decay, a, b)
  }

  claim if succeeds { result.invents_no_rest(@graph, a, b) }
  claim if succeeds and result.rest_at_most > 0 {
    result.leaves_out_a_chance(@graph.sources[a], @graph.sources[b], (i, j) => @rows[i][j])
  }

  claim if succeeds and a != b {
    result.has_best_of(@graph.sources[a], @graph.sources[b], count, (i, j) => @rows[i][j])
  }

  first = checked_node(a, @graph.node_count())
  second = checked_node(b, @graph.node_count())
  explanation.explain(
    @graph,
    @decay,
    first,
    second,
    count,
    @rows[first][second],
    (i, j) => @rows.get(i)?.get(j),
  )
}
