#!/bin/sh
# Runs each example in README.md. The comments beside a `Console.print`, or just above it, have to
# be what the example prints.
set -eu
rm -rf tmp/readme
mkdir -p tmp/readme

# Every fenced block is an example, and is named for the line that it starts on. `stet add` takes a
# minute, so they import the package from inside its folder, where they see what an importer would.
awk '
  /^ *```/ { example = example ? "" : "tmp/readme/line_" NR; next }
  !example { next }
  { sub(/^import local\/simrank/, "import simrank"); print > (example ".stet") }
  /^ *\/\/ / { sub(/^ *\/\/ /, ""); above = above $0 "\n"; next }
  /Console\.print/ {
    beside = sub(/.*  \/\/ /, "") ? $0 "\n" : ""
    printf "%s%s", above, beside > (example ".expected")
  }
  { above = "" }
' README.md

for program in tmp/readme/*.stet; do
  example=${program%.stet}
  echo "$program"
  stet run "$program" > "$example.printed"
  diff "$example.expected" "$example.printed"
done
