#!/bin/sh
# Other tests run vector code a lane at a time. This compares the real instructions with the plain
# version, and fills the queue with a million tokens.
set -e
stet build bench/main.stet -o tmp/bench
tmp/bench
stet build bench/main.stet -o tmp/bench-narrow --no-avx512
tmp/bench-narrow
