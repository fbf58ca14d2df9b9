#!/bin/sh
# Runs the checks that need an optimized build. `stet test` runs a .stet script in this folder
# unoptimized, so it wouldn't reach the vector code, or show the real times.
set -e
folder=$(mktemp -d)
trap 'rm -rf "$folder"' EXIT

for program in test/edge_columns test/long_columns timed/ten_million timed/long_formulas; do
  stet build "$program.stet" -o "$folder/program"
  "$folder/program"
done
