#!/bin/sh
# Runs the checks that need an optimized build. `stet test` runs a .stet script in this folder
# unoptimized, so it wouldn't reach the vector code, or show the real times.
set -e
folder=$(mktemp -d)
trap 'rm -rf "$folder"' EXIT

for program in test/edge_columns.stet test/long_columns.stet test/timed/*.stet; do
  stet build "$program" -o "$folder/program"
  "$folder/program"
done
