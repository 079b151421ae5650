#!/bin/sh
# Runs the README's reorder report, which is its second program, and compares what it prints with
# what's shown there. Inside this project, the package has no `local/` in its name.
set -e
mkdir -p tmp
awk '/^```/ { shown = /stet/ && ++programs == 2; next } shown' README.md |
  sed 's|local/clamped|clamped|' > tmp/reorder.stet
stet run tmp/reorder.stet > tmp/reorder.txt
awk '/^```/ { shown = /text/; next } shown' README.md | diff - tmp/reorder.txt
