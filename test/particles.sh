#!/bin/sh
# Checks widths and profiles in an optimized build, on grids of up to a hundred million voxels, and
# that they're the same on any number of threads.
set -e
work=$(mktemp -d)
trap 'rm -r "$work"' EXIT
stet build test/support/throats.stet -o "$work/throats"
stet build test/support/sieving.stet -o "$work/sieving"

# The first two throats are twice the square roots of 3 and 6, less one.
"$work/throats" >"$work/found"
diff - "$work/found" <<END
2.4641016151377544 19
3.8989794855663558 162
61.60 [249, 39, 19]
END

while read -r samples grid; do
  echo "$grid"
  one=$(STET_CORES=1 "$work/sieving" $grid --samples 0)
  many=$(STET_CORES=7 "$work/sieving" $grid --samples "$samples")
  [ "$one" = "$many" ]
done <<END
1000000 puck 640 640 250
1000000 coarse_puck 333 301 130
1000000 coarse_puck 333 301 130 --voxel-size 0.7
1000000 noise 131 97 300
10000   cavern 201 190 170
10000   cavern 201 190 170 --voxel-size 0.1
1000    cavern 1030 1000 5
2000    cavern 1024 1001 3
100000  puck 1021 17000 2
100000  cavern 7 6 200000
100000  cavern 200000 9 4
100000  cavern 9 200000 4
100000  maze 1001 1 1000
100     open 99 101 3
END
