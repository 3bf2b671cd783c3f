// Rules that compare two calls. This file is only here for its proofs.

import ./simrank { AllPairs, Decay, Effort, Graph, explain, score }

pub proof fn swapping_keeps_a_score(graph: Graph, decay: Decay, a: Int, b: Int, effort: Effort) {
  claim if score(graph, decay, a, b, effort) returns answer {
    if score(graph, decay, b, a, effort) returns swapped { swapped == answer }
  }
}

pub proof fn explaining_keeps_a_score(
  graph: Graph,
  decay: Decay,
  a: Int,
  b: Int,
  count: Size,
  effort: Effort,
) {
  claim if explain(graph, decay, a, b, count, effort) returns why {
    if score(graph, decay, a, b, effort) returns answer {
      why.value.score == answer.value and why.ending == answer.ending
    }
  }
}

pub proof fn swapping_keeps_a_stored_score(pairs: AllPairs, a: Int, b: Int) {
  claim if pairs.score(a, b) returns bounds { pairs.score(b, a) == bounds }
}
