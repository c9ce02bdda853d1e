#!/bin/sh
# Compares grids of odd shapes with the plain packer and the flood fill, on real threads, in each
# version of the vector code that this processor can run. Each run has its own grids.
set -e
work=$(mktemp -d)
trap 'rm -r "$work"' EXIT

stet build test/programs/odd_shapes.stet -o "$work/widest"
STET_CORES=4 "$work/widest" 0 150
STET_CORES=7 "$work/widest" 1000 50

if [ "$(uname -m)" = x86_64 ]; then
  stet build test/programs/odd_shapes.stet --no-avx512 -o "$work/avx2"
  STET_CORES=3 "$work/avx2" 2000 150
fi

# This one has no vectors, and keeps every guard.
stet build test/programs/odd_shapes.stet --dev -o "$work/plain"
STET_CORES=2 "$work/plain" 3000 40

# Random grounds seldom graze a voxel, so the tests of those are run on real vectors too.
stet test packer/balls.tests packer/specks.tests --optimized
