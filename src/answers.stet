// The effort that a question about a large graph is given, and the answer that it returns.

import ./bounds { Decay, PairCount, Score, is_rounding }
import ./digraph { Graph }
import ./search { Search }
import ./weighted_bounds { is_weighted_rounding }
import ./weighting { Weight, weight_of }

// How far apart a score's bounds may be, unless the caller says otherwise.
pub const default_tolerance: Score = 0.0001

// How hard a question is worked on.
pub data Effort {
  // The work stops once the bounds are at most this far apart.
  tolerance: Score = default_tolerance,
  // How many neighbor pairs may be taken in. That limits memory, and time for a given decay.
  max_pairs: PairCount = 1_000_000,
  // How many edges back to follow single nodes, for an upper bound on what wasn't expanded. Each
  // step passes over the whole graph, and holds 8 bytes per node.
  max_depth: Size = 100,
}

pub data Answer<T: Owned> { value: T, ending: Ending, pairs_expanded: Size }

// Why the work stopped. The bounds are right in every case, but only `precise` meets the tolerance.
pub type Ending =
  | precise
  | out_of_pairs   // Some pair didn't fit in max_pairs. A larger max_depth may help too.
  | out_of_digits  // Rounding to nine places keeps the bounds apart.

// Says how the search that gave this value ended.
pub fn answer<T: Owned>(take value: T, is_precise: Bool, search: Search) -> Answer<T> {
  shortfall: Ending = if search.frontier.is_cut_short { :out_of_pairs } else { :out_of_digits }
  Answer {
    value,
    ending: if is_precise { :precise } else { shortfall },
    pairs_expanded: search.frontier.expanded.size,
  }
}

// Whether the limit that an ending blames is low enough to have stopped a question.
pub spec fn Ending.has_cause(self, graph: Graph, decay: Decay, effort: Effort) -> Bool {
  match self {
    :precise => true
    :out_of_pairs => effort.max_pairs < graph.edge_count() * graph.edge_count()
    :out_of_digits => is_rounding(effort.tolerance, decay)
  }
}

// The same for a ranking with weights, where a heavy node magnifies rounding.
pub spec fn Ending.has_weighted_cause(
  self,
  graph: Graph,
  decay: Decay,
  weights: [Weight],
  subject: Int,
  effort: Effort,
) -> Bool {
  match self {
    :out_of_digits => is_too_fine(effort.tolerance, graph, decay, weights, subject)
    :precise | :out_of_pairs => @has_cause(graph, decay, effort)
  }
}

// Whether rounding could keep the weighted bounds of some node but the subject wider than this.
pub spec fn is_too_fine(
  tolerance: Score,
  graph: Graph,
  decay: Decay,
  weights: [Weight],
  subject: Int,
) -> Bool {
  any node in 0..graph.sources.size {
    node != subject and is_weighted_rounding(tolerance, decay, weight_of(weights, node))
  }
}
