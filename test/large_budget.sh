#!/bin/sh
# With a budget, a long file stays small, and a frame stays quick while a million tokens are dropped.
set -e
stet build tests/large_budget.stet -o tmp/large_budget
tmp/large_budget
