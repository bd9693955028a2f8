#!/bin/sh
# A corridor that's out of square leaves thousands of offcuts, no two alike, and with factory edges
# most are no use. This runs the built program, $PROGRAM, to see that it isn't slow to rule them out.
set -eu

# Each run takes about a second at most, and may take a few.
ulimit -t 5

echo '{"outline": [[0, 0], [100000, -6], [100004, 2410], [0, 2400]]}' > 25x25.json
echo '{"outline": [[0, 0], [500000, -16], [500000, 2976], [0, 3000]]}' > 100x100.json
code=0

# Takes the tile, which also names the corridor, the plan's checksum, and any more options.
expect_plan() {
  tile=$1 sum=$2
  shift 2
  "$PROGRAM" "$tile.json" --tile "$tile" --grout 2 --kerf 2 --joints factory --skirting 12 "$@" > plan ||
    { echo "$tile with $* didn't finish in time"; code=1; return; }
  [ "$(cksum < plan | cut -d ' ' -f 1)" = "$sum" ] ||
    { echo "$tile with $* gave another plan: $(head -n 1 plan)"; code=1; }
}

# The checksums are of the plans that come from searching every offcut for a place for each piece.
expect_plan 25x25 2667407283 --turns 90,180,270
expect_plan 100x100 361989507 --turns 90,180,270

# Other starting points, turns and angles leave other useless offcuts.
expect_plan 25x25 1979962696 --turns 180 --start 17,0
expect_plan 25x25 318594034 --turns 90,180,270 --angle 45
expect_plan 100x100 460174858 --turns 0 --start 89,99
expect_plan 100x100 2271649880 --turns 180 --angle 45
expect_plan 100x100 372537436 --turns 180 --start 85,22
expect_plan 100x100 780920114 --turns 90,180,270 --angle 90
expect_plan 100x100 2495075073 --turns 90,180,270 --start 12,23
expect_plan 100x100 4224633186 --turns 90,180,270 --start 28,97
expect_plan 100x100 2386249286 --turns 90,180,270 --start 37,15
exit $code
