#!/bin/sh
# Checks that a caller's loop down a column becomes vector code, for each operation. The answers
# would be the same if it didn't, so no other test would notice.
set -e
if [ "$(uname -m)" != x86_64 ]; then
  echo "it looks for AVX2's vectors, which only x86-64 has" > "$SKIP_FILE"
  exit 0
fi

# The listing has each line of source, and under it a count of the instructions that it became.
listing=$(stet asm fill_column bench/sheet.stet)
for operation in add subtract multiply divide negate; do
  if ! echo "$listing" | grep -A1 ":$operation => for row" | grep -q 'on 256-bit vectors'; then
    echo "the loop for $operation isn't vector code: see \`stet asm fill_column bench/sheet.stet\`" >&2
    exit 1
  fi
done
