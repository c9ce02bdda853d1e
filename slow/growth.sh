#!/bin/sh
# Checks that time grows in step with the grid, for every pattern, up to 1.6 billion voxels. That
# takes 7 GB and needs a quiet machine, so run it by hand, from the project's top.
set -e
work=$(mktemp -d)
trap 'rm -r "$work"' EXIT
stet build test/programs/growth.stet -o "$work/growth"
"$work/growth"
