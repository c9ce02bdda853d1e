#!/bin/sh
# Labels the largest grid, one voxel wide, which has nearly 2^32 runs. That takes 18 GB, so run it
# by hand, from the project's top.
set -e
work=$(mktemp -d)
trap 'rm -r "$work"' EXIT
stet build test/programs/many_voxels.stet -o "$work/many_voxels"
"$work/many_voxels" 1 65535 65537
