#!/bin/sh
# Runs the largest array that's kept in 32 bits, and the smallest that's too large for that. It needs
# about 13 GB of memory, so the gate leaves it out. Run it from the project's top.
set -e
mkdir -p tmp
stet build tests/largest.stet -o tmp/largest
tmp/largest
