#!/bin/sh
# Checks that a program which adds this package can prove that it never panics and always ends. It
# has to find the proofs again, so one that only just passes here may fail there.
set -eu
package=$(cd "$(dirname "$0")/.." && pwd)
project=$(mktemp -d)
trap 'rm -rf "$project"' EXIT
cd "$project"

stet new . tool empty
stet add "$package" local/simrank
cat > src/main.stet <<'END'
import local/simrank { Graph, Weights }

fn main() { Console.print("{all_agree()}") }

fn all_agree() -> Bool {
  claim never panics
  claim terminates

  graph = Graph.from_edges(5, [(0, 1), (0, 2), (1, 3), (2, 4)])
  pairs = simrank.all_pairs(graph, 0.8)
  uppers = [
    simrank.score(graph, 0.8, 3, 4).value.upper,
    simrank.closest(graph, 0.8, 3, 0).value.others_at_most,
    simrank.explain(graph, 0.8, 3, 4, 0).value.rest_at_most,
    pairs.score(3, 4).upper,
    pairs.closest(3, 0).others_at_most,
    pairs.explain(3, 4, 0).rest_at_most,
    pairs.score(3, 4).shortened(2).upper,
    pairs.closest(3, 0).shortened(2).others_at_most,
    pairs.explain(3, 4, 0).shortened(2).rest_at_most,
  ]

  var weights = Weights.by_popularity(graph)
  weights.replace([(4, 10)])
  uppers.all(upper => upper == 0.64)
    and simrank.closest_by_weight(graph, 0.8, 3, 0, weights).value.others_at_most == 6.4
    and pairs.closest_by_weight(3, 0, weights).others_at_most == 6.4
    and pairs.closest_by_weight(3, 0, weights).shortened(0).others_at_most == 7
}
END

stet prove --thorough
test "$(stet run src/main.stet)" = true
