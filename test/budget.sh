#!/bin/sh
# Holds grids of a hundred million voxels to limits on time and memory (rule 5 in NOTES.md).
#
# The runtime counts one thread's time and the bytes that it allocates, so a busy machine changes
# neither much. A time limit is about ten times what the work took, and a memory limit a tenth more
# than it needed. One label for each voxel would be 400 MB.
set -e
work=$(mktemp -d)
trap 'rm -r "$work"' EXIT
stet build test/programs/budget.stet -o "$work/budget"

while read -r seconds megabytes grid; do
  printf '%s: ' "$grid"
  "$work/budget" "$grid" --seconds "$seconds" --megabytes "$megabytes"
done <<END
2   33  puck 640 640 250
4   36  fine_puck 640 640 250
2   29  coarse_puck 640 640 250
4  138  noise 640 640 250
4  206  noise 100000000 1 1
9  184  noise 2 3 17000000
6  425  checkerboard 640 640 250
9  425  checkerboard 10000 10000 1
3  141  snake 640 640 250
3  240  snake 10000 1 10000
2   73  combs 5000000 4 5
17 440  open 1 10000 10000
END
