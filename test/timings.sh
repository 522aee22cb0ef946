#!/bin/sh
# Builds and runs the two benchmarks that fail if a search is too slow. A .stet script isn't
# optimized, so its times would say little about a real program's. Run this from the project's top.
set -eu

folder=$(mktemp -d)
trap 'rm -rf "$folder"' EXIT

for name in lists long_patterns; do
  stet build "bench/$name.stet" -o "$folder/$name"
  "$folder/$name"
done
