// Answers one question about a large graph, by searching until the answer is precise enough.

import ./bounds { Bounds, Decay, PairCount, Score }
import ./ceilings { score_ceilings }
import ./digraph { Graph, Pair }
import ./search { Search }

// How far apart a score's bounds may be, unless the caller says otherwise.
pub const default_tolerance: Score = 0.0001

// How hard a question is worked on.
pub data Effort {
  // The work stops once the bounds are at most this far apart.
  tolerance: Score = default_tolerance,
  // How many neighbor pairs may be taken in, which limits time and memory.
  max_pairs: PairCount = 1_000_000,
  // How many edges back to follow single nodes, for an upper bound on what wasn't expanded. Each
  // step passes over the whole graph, and holds 8 bytes per node.
  max_depth: Size = 100,
}

// Why the work stopped. The bounds are right in every case, but only `precise` meets the tolerance.
pub type Ending =
  | precise
  | out_of_pairs   // A larger max_pairs would help.
  | out_of_digits  // Rounding to nine places keeps the bounds apart.

pub data Answer<T: Owned> { value: T, ending: Ending, pairs_expanded: Size }

pub fn score(graph: Graph, decay: Decay, pair: Pair, effort: Effort) -> Answer<Bounds> {
  search = search_pair(graph, decay, pair, effort)
  bounds = search.known(pair.low, pair.high)
  answer(bounds, bounds.width() <= effort.tolerance, search)
}

fn search_pair(graph: Graph, decay: Decay, pair: Pair, effort: Effort) -> Search {
  var search = Search.new(graph, decay, effort.max_pairs)
  search.add_target(pair)
  while search.known(pair.low, pair.high).width() > effort.tolerance {
    if search.advance([pair]) { continue }

    // This reads the whole graph, so it's the last resort.
    if search.frontier.is_cut_short {
      ceilings = score_ceilings(graph, decay, pair.low, effort.tolerance, effort.max_depth)
      _ = search.narrow(pair, Bounds.at_most(ceilings[pair.high]))
    }

    break
  }

  search
}

fn answer<T: Owned>(take value: T, is_precise: Bool, search: Search) -> Answer<T> {
  shortfall: Ending = if search.frontier.is_cut_short { :out_of_pairs } else { :out_of_digits }
  Answer {
    value,
    ending: if is_precise { :precise } else { shortfall },
    pairs_expanded: search.frontier.expanded.size,
  }
}
