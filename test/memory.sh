#!/bin/sh
# Checks the peak memory of an optimized build, in each case that tests/memory.stet lists.
set -e
mkdir -p tmp
stet build tests/memory.stet -o tmp/memory

names=$(tmp/memory)
test -n "$names"

status=0
for name in $names; do
  printf '%s: ' "$name"
  tmp/memory "$name" || status=1
done
exit $status
