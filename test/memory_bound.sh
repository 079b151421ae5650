#!/bin/sh
# Checks README.md's bound on memory in an optimized build, with a drawn case for each seed.
set -e
mkdir -p tmp
stet build tests/memory_bound.stet -o tmp/memory_bound

# In seed 1936, the allocator keeps the gap that a long list left.
status=0
for seed in $(seq 240) 1936; do
  tmp/memory_bound "$seed" || status=1
done
exit $status
