#!/bin/sh
# A corridor that's out of square leaves thousands of offcuts, no two alike, and with factory edges
# most are no use. This runs the built program, $PROGRAM, to see that it isn't slow to rule them out.
set -eu

# Each run takes about a second at most, and may take a few.
ulimit -t 5

echo '{"outline": [[0, 0], [100000, -6], [100004, 2410], [0, 2400]]}' > 25x25.json
echo '{"outline": [[0, 0], [500000, -16], [500000, 2976], [0, 3000]]}' > 100x100.json
code=0

# Takes the tile, which also names the corridor, the plan's checksum, and any more options.
expect_plan() {
  tile=$1 sum=$2
  shift 2
  "$PROGRAM" "$tile.json" --tile "$tile" --grout 2 --kerf 2 --joints factory --skirting 12 "$@" > plan ||
    { echo "$tile with $* didn't finish in time"; code=1; return; }
  [ "$(cksum < plan | cut -d ' ' -f 1)" = "$sum" ] ||
    { echo "$tile with $* gave another plan: $(head -n 1 plan)"; code=1; }
}

# The checksums are of the plans that come from searching every offcut for a place for each piece.
expect_plan 25x25 2667407283 --turns 90,180,270
expect_plan 100x100 361989507 --turns 90,180,270
exit $code
