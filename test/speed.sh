#!/bin/sh
# Runs the benchmarks that fail if they're too slow. A script's own build isn't optimized.
set -eu

for name in repetitive_text scrolling; do
  stet build "bench/$name.stet" -o "tmp/$name"
  "tmp/$name"
done
