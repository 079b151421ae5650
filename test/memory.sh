#!/bin/sh
# Checks the peak memory of an optimized build, in each case of tests/memory.stet.
set -e
mkdir -p tmp
stet build tests/memory.stet -o tmp/memory

status=0
for name in rows short_rows long_rows moved_rows one_moved thinned_rows cut_rows grown_rows \
  rising_rows rising_cut_rows narrow_rows narrow_cut_rows one_huge longest_cut longest_copied \
  shortest_kept shrunk; do
  printf '%s: ' "$name"
  tmp/memory "$name" || status=1
done
exit $status
