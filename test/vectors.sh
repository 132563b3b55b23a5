#!/bin/sh
# Other tests run vector code a lane at a time. This compares the real instructions with the plain
# version, on a queue of a million tokens and on an editor's calls, with and without a budget.
set -e
for flags in "" --no-avx512; do
  stet build bench/main.stet -o tmp/bench $flags
  tmp/bench
  stet build bench/day.stet -o tmp/day $flags
  tmp/day --files 2 --check
  tmp/day --files 2 --check --budget 100000
done
