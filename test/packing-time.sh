#!/bin/sh
# Holds the packer to a limit on one thread's time, at the ends of what it accepts.
set -e
work=$(mktemp -d)
trap 'rm -r "$work"' EXIT
stet build test/programs/packing.stet -o "$work/packing"

# This is nearly the largest grid, and takes about 5 seconds.
"$work/packing" 2560 2560 640 2 0.15 0.97 --cpu-seconds 30

# A sweep of porosities may well end at 0.
"$work/packing" 640 640 250 1 0.15 0 --cpu-seconds 2
