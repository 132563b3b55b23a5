#!/bin/sh
# No glide between English sounds leaves a hole. For a longer search, pass --draws and --seed.
set -e
stet build tests/holes.stet -o tmp/holes
tmp/holes "$@"
