#!/bin/sh
# Checks that the time of `all_pairs` doesn't depend on how the nodes are numbered, up to 10,000.
set -eu
mkdir -p tmp
stet build bench/numbering.stet -o tmp/numbering
tmp/numbering
