#!/bin/sh
# Compares an optimized build with the flood fill, on grids of a hundred million voxels.
set -e
work=$(mktemp -d)
trap 'rm -r "$work"' EXIT
stet build test/support/digest.stet -o "$work/digest"

# Takes a pattern and three sides.
compare() {
  expected=$("$work/digest" "$@" --flood)
  found=$("$work/digest" "$@")
  if [ "$found" != "$expected" ]; then
    echo "$*: found $found, but the flood fill found $expected"
    exit 1
  fi
}

compare puck 640 640 250
compare noise 465 465 465
compare checkerboard 465 465 465
compare snake 465 465 465
