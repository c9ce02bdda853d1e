#!/bin/sh
# Checks that a grid of a common width takes at most half as long again to measure as one that's two
# voxels narrower (rule 5 in NOTES.md). That needs a quiet machine, so run it by hand, from the
# project's top.
set -e
work=$(mktemp -d)
trap 'rm -r "$work"' EXIT
stet build test/programs/common_widths.stet -o "$work/common_widths"

for sides in "8192 12207" "1024 97656" "16384 6103"; do
  "$work/common_widths" "open $sides 1"
done >"$work/throats"
printf '%s\n' 8191 1023 6103 | diff - "$work/throats"

# So it is for every power of two and three times one, in flat, shallow and thick grids.
power=16
while [ $power -le 65536 ]; do
  for width in $power $((3 * power)); do
    "$work/common_widths" "open $width $((50000000 / width)) 1"
    "$work/common_widths" "puck $width $((50000000 / width)) 1"
    "$work/common_widths" "cavern $width $((6250000 / width)) 8"
    "$work/common_widths" "open $width 40 $((1250000 / width))"
  done
  power=$((2 * power))
done >/dev/null
