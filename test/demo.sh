#!/bin/sh
# Checks the built demo's porosities and throats, for its default puck.
set -e
work=$(mktemp -d)
trap 'rm -r "$work"' EXIT
stet build demo/main.stet -o "$work/demo"

"$work/demo" --voxel-size 25 >"$work/output"
head -n 7 "$work/output" | cut -c 66- >"$work/found"
diff - "$work/found" <<END
  throat (um)   fine depth
        75.00           59
        45.71           18
        25.00            6
        25.00            2
            -            0
            -            0
END

"$work/demo" >"$work/output"
awk 'NR >= 2 && NR <= 7 { print $1, $6 } NR == 9' "$work/output" >"$work/found"
diff - "$work/found" <<END
30.0% 3.00
20.0% 1.83
10.0% 1.00
5.0% 1.00
3.0% -
1.0% -
A cut through the middle, at 10.0% porosity.
END
