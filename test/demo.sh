#!/bin/sh
# Checks the built demo's throats in micrometres, for its default puck.
set -e
work=$(mktemp -d)
trap 'rm -r "$work"' EXIT
stet build demo/main.stet -o "$work/demo"

"$work/demo" --voxel-size 25 >"$work/output"
head -n 7 "$work/output" | cut -c 66- >"$work/found"
diff - "$work/found" <<END
  throat (um)   fine depth
        75.00           59
        45.71           18
        25.00            6
        25.00            2
            -            0
            -            0
END
