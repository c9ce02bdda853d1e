#!/bin/sh
# Compares pucks of over 2^31 voxels with the plain packer's. The second is the widest that there is.
set -e
work=$(mktemp -d)
trap 'rm -r "$work"' EXIT
stet build test/programs/packing.stet -o "$work/packing"
"$work/packing" 2560 2560 340 10 0.15 0.95 --cpu-seconds 60 --plain
"$work/packing" 4294967295 1 1 10 0.15 0.998 --cpu-seconds 60 --plain
