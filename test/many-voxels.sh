#!/bin/sh
# Labels grids whose voxels' numbers and regions' sizes pass 2^31, up to the largest that there is.
set -e
work=$(mktemp -d)
trap 'rm -r "$work"' EXIT
stet build test/programs/many_voxels.stet -o "$work/many_voxels"

# The noise in the first has voxel 2^31 in its middle, and the last has a seam just before it.
for grid in "771 85 32800" "771 85 65537" "65537 257 255" "65535 65537 1" "4294967295 1 1" \
  "32767 65537 2"; do
  echo "$grid"
  "$work/many_voxels" $grid
done
