#!/bin/sh
# Recalculates the full sheet once in a built program, since only that runs real vector code.
# The digest is the one that the package gave before it was tuned.
set -e
folder=$(mktemp -d)
trap 'rm -rf "$folder"' EXIT

stet build bench/sheet.stet -o "$folder/sheet"
digest=$("$folder/sheet" 1000000 1)
if [ "$digest" != 9527737848094244068 ]; then
  echo "the sheet's answers have changed: their digest is $digest" >&2
  exit 1
fi
