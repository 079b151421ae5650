#!/bin/sh
# Runs the README's two programs, and compares what they print with what's shown there. Inside this
# project, the package has no `local/` in its name.
set -e
mkdir -p tmp

run_program() {
  awk -v wanted="$1" '/^```/ { shown = /stet/ && ++programs == wanted; next } shown' README.md |
    sed 's|local/clamped|clamped|' > "tmp/$2.stet"
  stet run "tmp/$2.stet" > "tmp/$2.txt"
}

run_program 1 delivery
sed -n 's|.*Console.print.*// ||p' tmp/delivery.stet | diff - tmp/delivery.txt

run_program 2 reorder
awk '/^```/ { shown = /text/; next } shown' README.md | diff - tmp/reorder.txt
