#!/bin/sh
# Checks that a flat puck of a hundred million voxels packs in under 20 s (rule 5 in NOTES.md). That
# needs four quiet cores, so run it by hand, from the project's top.
set -e
test/flat-pucks.sh --seconds 20
