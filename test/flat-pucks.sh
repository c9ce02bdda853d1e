#!/bin/sh
# Checks that three flat pucks of a hundred million voxels have their known pores. The arguments go
# to the program, so that slow/flat-pucks.sh can limit its time.
set -e
work=$(mktemp -d)
trap 'rm -r "$work"' EXIT
stet build test/programs/packing.stet -o "$work/packing"

for grid in "10000 10000 1" "7071 7071 2" "4472 4472 5"; do
  "$work/packing" $grid 1 0.15 0.05 --seed 1 --pores "$@"
done >"$work/found"
diff - "$work/found" <<END
3926992 empty, 3507142 regions, 3507142 wet
3926920 empty, 3403200 regions, 104222 wet
3926761 empty, 3339750 regions, 15 wet
END
