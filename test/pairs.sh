#!/bin/sh
# No pair of English sounds cracks. For a longer search, pass --draws and --seed.
set -e
stet build tests/pairs.stet -o tmp/pairs
tmp/pairs "$@"
