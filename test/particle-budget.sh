#!/bin/sh
# Holds the answers about particles to limits on time and memory (rule 5 in NOTES.md), in grids of
# a hundred million voxels whose pores are many, wide or winding.
#
# The runtime counts one thread's time and the bytes that it allocates. A time limit is about five
# times what the work took, and the memory limit is eight and a half bytes a voxel.
set -e
work=$(mktemp -d)
trap 'rm -r "$work"' EXIT
stet build test/programs/particle_budget.stet -o "$work/budget"

while read -r seconds grid; do
  printf '%s: ' "$grid"
  "$work/budget" "$grid" --seconds "$seconds"
done <<END
15 puck 640 640 250
20 checkerboard 640 640 250
55 cavern 640 640 250
22 open 10000 10000 1
33 maze 10000 1 10000
END
