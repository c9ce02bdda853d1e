#!/bin/sh
# Compares an optimized build with the plain packer and the flood fill, on grids of up to a hundred
# million voxels. The other tests run each parallel loop in order and each vector a lane at a time,
# so this is where threads and vector instructions are really used.
set -e
work=$(mktemp -d)
trap 'rm -r "$work"' EXIT
stet build test/programs/full_size.stet -o "$work/full_size"

# Takes a grid, as a pattern and three sides, and then runs, each as THREADS or THREADS:THICKNESS.
compare() {
  grid=$1
  shift
  expected=$("$work/full_size" "$grid" --flood)
  for run in "$@"; do
    case $run in
      *:*) slab="--slab ${run#*:}" ;;
      *) slab= ;;
    esac
    found=$(STET_CORES=${run%:*} "$work/full_size" "$grid" $slab)
    if [ "$found" != "$expected" ]; then
      echo "$grid, run $run: found $found, but the flood fill found $expected"
      exit 1
    fi
  done
}

compare "puck 640 640 250" 1 2 4 3:1 8:7 4:250
compare "fine_puck 333 301 130" 1 4
compare "coarse_puck 333 301 130" 1 4
compare "fine_puck 5001 4999 1" 1 3 8
compare "fine_puck 2001 1999 7" 1 4
compare "noise 465 465 465" 4 3:2
compare "checkerboard 465 465 465" 4
compare "snake 465 465 465" 4 8:1
