#!/bin/sh
# Checks that a flat puck of a hundred million voxels packs in under 20 s (rule 5 in NOTES.md). That
# needs four quiet cores, so run it by hand, from the project's top.
set -e
test/flat-pucks.sh --seconds 20

work=$(mktemp -d)
trap 'rm -r "$work"' EXIT
stet build test/programs/packing.stet -o "$work/packing"

# So do square, wide and deep pucks of any height. The finest grinds have the most grounds.
for height in 1 2 3 4 6 7 9 10 13 16 24 48; do
  side=$(awk "BEGIN { print int(sqrt(1e8 / $height)) }")
  long=$((1000000 / height))
  for sides in "$side $side" "$long 100" "100 $long"; do
    for grind in 1 2; do
      "$work/packing" $sides $height $grind 0.15 0.05 --seed 1 --pores --seconds 20
    done
  done
done
