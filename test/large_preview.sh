#!/bin/sh
# Previewing all of a long file keeps to a budget, and a preview can drop a million tokens for room.
set -e
stet build tests/large_preview.stet -o tmp/large_preview
tmp/large_preview
