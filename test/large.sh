#!/bin/sh
# Only an optimized build has vector instructions, so this runs one: with AVX-512 where the machine
# has it, and without.
set -e
mkdir -p tmp
stet build tests/large.stet -o tmp/large
tmp/large
stet build tests/large.stet --no-avx512 -o tmp/large
tmp/large
