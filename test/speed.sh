#!/bin/sh
# Runs the checks in speed/, which fail if they're too slow. A script's own build isn't optimized.
set -eu

for name in repetitive_text scrolling; do
  stet build "speed/$name.stet" -o "tmp/$name"
  "tmp/$name"
done
