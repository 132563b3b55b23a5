#!/bin/sh
# A glide of over 2^24 frames sounds as it does in the plain version.
set -e
stet build tests/long_glide.stet -o tmp/long_glide
tmp/long_glide
