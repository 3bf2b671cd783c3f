#!/bin/sh
# Checks that the time of `all_pairs` doesn't depend on how the nodes are numbered, up to 10,000.
# The program is built here, since `stet test` wouldn't optimize it as a script of its own.
set -eu
mkdir -p tmp
stet build tests/numbering_times.stet -o tmp/numbering
tmp/numbering
