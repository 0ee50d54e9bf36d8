#!/bin/sh
# Runs the built program, $PROGRAM, in an empty folder, on the largest disk that fits the drive.
set -eu

echo '{"rate": 1000, "cylinders": 84, "sides": 2, "sectors": 23, "sector_size": 1024}' > largest.json
seq 1000000 | head -c $((84 * 2 * 23 * 1024)) > contents
"$PROGRAM" largest.json whole --contents contents > printed
cmp contents whole/disk.img
cmp printed whole/map.txt
