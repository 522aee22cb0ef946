#!/bin/sh
# Runs bench/lists.stet. A .stet script isn't optimized, so its times would say little about a real
# program's. Run this from the project's top.
set -eu

folder=$(mktemp -d)
trap 'rm -rf "$folder"' EXIT

stet build bench/lists.stet -o "$folder/lists"
"$folder/lists"
