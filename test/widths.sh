#!/bin/sh
# Checks widths and profiles in an optimized build, on grids of up to a hundred million voxels, and
# that they're the same on any number of threads.
set -e
work=$(mktemp -d)
trap 'rm -r "$work"' EXIT
stet build test/programs/widths.stet -o "$work/widths"

while read -r probes voxel_size grid; do
  echo "$grid, with a voxel size of $voxel_size"
  one=$(STET_CORES=1 "$work/widths" "$grid" --voxel-size "$voxel_size" --probes 0)
  many=$(STET_CORES=7 "$work/widths" "$grid" --voxel-size "$voxel_size" --probes "$probes")
  [ "$one" = "$many" ]
done <<END
1000000 1   puck 640 640 250
1000000 1   coarse_puck 333 301 130
1000000 0.7 coarse_puck 333 301 130
1000000 1   noise 131 97 300
10000   1   cavern 201 190 170
10000   0.1 cavern 201 190 170
1000    1   cavern 1030 1000 5
2000    1   cavern 1024 1001 3
100000  1   puck 1021 17000 2
100000  1   cavern 7 6 200000
100000  1   cavern 200000 9 4
100000  1   cavern 9 200000 4
100000  1   maze 1001 1 1000
100     1   open 99 101 3
END
