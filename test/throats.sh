#!/bin/sh
# Checks that two pucks of a hundred million voxels have their known throats and depths.
set -e
work=$(mktemp -d)
trap 'rm -r "$work"' EXIT
stet build test/programs/throats.stet -o "$work/throats"

# The first two throats are twice the square roots of 3 and 6, less one.
"$work/throats" >"$work/found"
diff - "$work/found" <<END
2.4641016151377544 19
3.8989794855663558 162
61.60 [249, 39, 19]
END
