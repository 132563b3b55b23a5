#!/bin/sh
# With a budget, working through or previewing a long file takes little memory. A frame stays quick
# while a million tokens are dropped, and a preview can drop as many for room.
set -e
stet build tests/large_files.stet -o tmp/large_files
tmp/large_files
