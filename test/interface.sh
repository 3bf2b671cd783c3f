#!/bin/sh
# Checks that an importer is offered no call that panics on a node that isn't in the graph.
set -eu
mkdir -p tmp

for call in 'neighbor_pair_count(5, 0)' 'shared_sources(5, 0)'; do
  cat > tmp/misuse.stet <<END
import simrank { Graph }

pub fn misuse(graph: Graph) -> Text { "{graph.$call}" }
END
  if stet check tmp/misuse.stet > tmp/misuse.txt 2>&1; then
    echo "an importer can call $call"
    exit 1
  fi

  grep -q 'error: not-public' tmp/misuse.txt
done

# `must not panic` leaves a `require` to the caller, so nothing that's listed for one may have any.
stet doc simrank.stet > tmp/interface.txt
grep -q 'pub fn Graph.from_edges' tmp/interface.txt
if grep -E '^pub fn .* require ' tmp/interface.txt; then exit 1; fi
