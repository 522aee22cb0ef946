#!/bin/sh
# Runs bench/long_patterns.stet, which has to be optimized. Run this from the project's top.
set -eu

folder=$(mktemp -d)
trap 'rm -rf "$folder"' EXIT

stet build bench/long_patterns.stet -o "$folder/long_patterns"
"$folder/long_patterns"
