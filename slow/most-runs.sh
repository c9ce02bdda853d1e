#!/bin/sh
# Labels the largest grid, one voxel wide, which has nearly 2^32 runs. That takes 18 GB, so run it
# by hand, from the project's top.
set -e
work=$(mktemp -d)
trap 'rm -r "$work"' EXIT
stet build test/support/stretched.stet -o "$work/stretched"
"$work/stretched" 1 65535 65537
