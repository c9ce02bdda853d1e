#!/bin/sh
# Checks that a hundred million voxels pack in under a minute on one thread, for the ends and the
# middle of each range in a recipe. That takes minutes, so run it by hand, from the project's top.
set -e
work=$(mktemp -d)
trap 'rm -r "$work"' EXIT
stet build test/programs/packing.stet -o "$work/packing"

for grind in 4294967295 300 16 4 1; do
  for fines in 0 0.5 1; do
    for porosity in 1 0.2 0.01 0; do
      echo "grind $grind, fines $fines, porosity $porosity"
      "$work/packing" 640 640 250 $grind $fines $porosity --cpu-seconds 60
    done
  done
done
