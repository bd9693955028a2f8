#!/bin/sh
# Runs the built program, $PROGRAM, on large floors. It starts in an empty folder.
set -eu

# Each run takes about a second at most, so one that needs this many has gone wrong.
ulimit -t 30

expect_text() {
  grep -qF -- "$2" "$1" || { echo "expected '$2' in $1, but got: $(head -c 300 "$1")"; exit 1; }
}

# The largest room. Each side is 33,333 tiles and a third, so 66,666 strips go three to a tile, and
# the small square in the corner takes one more.
echo '{"outline": [[-1e7, -1e7], [1e7, -1e7], [1e7, 1e7], [-1e7, 1e7]]}' > largest.json
"$PROGRAM" largest.json --tile 600x600 --grout 0 --kerf 0 --start -1e7,-1e7 --turns 90 > plan
expect_text plan 'Tiles needed: 1111111112 (1111088889 whole, 22223 to cut)'

# Row by row, it has the same count, and each of those pieces is cut once.
"$PROGRAM" largest.json --tile 600x600 --grout 0 --kerf 0 --start -1e7,-1e7 --turns 90 --order floor > plan
expect_text plan 'Tiles needed: 1111111112 (1111088889 whole, 22223 to cut)'
listed=$(grep -c '^  Piece ' plan)
[ "$listed" = 66667 ] || { echo "expected 66667 pieces, but got $listed"; exit 1; }

# Here 66,666 strips of 160 mm take a tile each, and leave offcuts that are no use to the 66,666
# level strips of 100 mm. Those go two to a tile, and the corner takes one more.
echo '{"outline": [[-1e7, -1e7], [9999960, -1e7], [9999960, 9999900], [-1e7, 9999900]]}' > strips.json
"$PROGRAM" strips.json --tile 300x300 --grout 0 --kerf 2 --start -1e7,-1e7 > plan
expect_text plan 'Tiles needed: 4444455556 (4444355556 whole, 100000 to cut)'

# The largest tile and kerf, turned, and as far from the room as the grid can start.
"$PROGRAM" largest.json --tile 100000x100000 --grout 0 --kerf 100000 --angle 37 --start 1e7,1e7 > plan
expect_text plan 'Tile laid: 400000000.00 m²'

# With factory edges, a tile gives two strips if one may be turned. Each wall has an odd number, so
# the corner comes from an offcut.
"$PROGRAM" largest.json --tile 600x600 --grout 0 --kerf 0 --start -1e7,-1e7 --turns 180 --joints factory > plan
expect_text plan 'Tiles needed: 1111122223 (1111088889 whole, 33334 to cut)'

# The largest covered area and skirting hide every joint, so the count is as if there were none.
corners='[[-1e7, -1e7], [1e7, -1e7], [1e7, 1e7], [-1e7, 1e7]]'
echo "{\"outline\": $corners, \"covered\": [$corners]}" > covered.json
"$PROGRAM" covered.json --tile 600x600 --grout 0 --kerf 0 --start -1e7,-1e7 --turns 90 \
  --joints factory --skirting 100000 > plan
expect_text plan 'Tiles needed: 1111111112 (1111088889 whole, 22223 to cut)'

# A hall of 100 m by 100 m, with 144 columns of 500 mm by 500 mm.
awk 'BEGIN {
  printf "{\"outline\": [[0,0], [100000,0], [100000,100000], [0,100000]], \"holes\": ["
  for (i = 0; i < 144; i++) {
    x = 4000 + 8000 * (i % 12); y = 4000 + 8000 * int(i / 12)
    printf "%s[[%d,%d], [%d,%d], [%d,%d], [%d,%d]]", i ? "," : "", x, y, x + 500, y, x + 500, y + 500, x, y + 500
  }
  print "]}"
}' > hall.json
for format in text json svg; do
  "$PROGRAM" hall.json --tile 600x300 --grout 0 --kerf 2.2 --angle 30 --turns 180 --format $format > "hall.$format.out"
done
expect_text hall.text.out 'Tile laid: 9964.00 m²'
count=$(sed -n 's/^Tiles needed: \([0-9]*\) .*/\1/p' hall.text.out)
expect_text hall.json.out "\"tile_count\":$count,"
expect_text hall.svg.out "Tiles needed: $count "
expect_text hall.svg.out '</svg>'

# A plan that can't be written must not look finished.
if [ -w /dev/full ]; then
  code=0
  "$PROGRAM" hall.json --tile 600x600 --grout 3 --kerf 2 > /dev/full 2> err || code=$?
  [ "$code" = 3 ] || { echo "expected exit code 3, but got $code"; exit 1; }
  expect_text err 'the plan is incomplete'
fi
