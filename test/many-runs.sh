#!/bin/sh
# Labels a grid that's one voxel wide, so that every empty voxel is a run, and whose noise has run
# 2^31 in its middle. That takes 9 GB. slow/most-runs.sh goes on to nearly 2^32.
set -e
free=$(awk '/^MemAvailable:/ { print $2 * 1024 }' /proc/meminfo 2>/dev/null || true)
allowed=$(cat /sys/fs/cgroup/memory.max 2>/dev/null || true)
if ! awk -v free="$free" -v allowed="$allowed" \
  'BEGIN { exit !(free + 0 > 14e9 && (allowed + 0 == 0 || allowed + 0 > 14e9)) }'; then
  echo "it needs 14 GB of free memory, to run beside the other scripts" >"${SKIP_FILE:-/dev/stderr}"
  exit 0
fi

work=$(mktemp -d)
trap 'rm -r "$work"' EXIT
stet build test/programs/many_voxels.stet -o "$work/many_voxels"
"$work/many_voxels" 1 65535 32800
