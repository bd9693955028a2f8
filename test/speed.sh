#!/bin/sh
# Long walls and rows of columns leave the same offcuts over and over. This runs the built program,
# $PROGRAM, on such floors, to see that the time doesn't grow with the square of their pieces.
set -eu

# Each run takes a second or two. Most would go over if every piece were tried on every offcut.
ulimit -t 30

# Prints a hall with 3,600 columns, each with this many sides, and with this many L-shaped covered
# areas.
hall() {
  awk -v sides="$1" -v areas="$2" 'BEGIN {
    printf "{\"outline\": [[0,0], [486000,0], [486000,486000], [0,486000]], \"holes\": ["
    for (i = 0; i < 3600; i++) {
      x = 4000 + 8100 * (i % 60); y = 4000 + 8100 * int(i / 60)
      printf "%s[", i ? "," : ""
      for (j = 0; j < sides; j++) {
        angle = 6.283185307 * (j + 0.5) / sides
        printf "%s[%.0f,%.0f]", j ? "," : "", x + 400 * cos(angle), y + 400 * sin(angle)
      }
      printf "]"
    }
    printf "], \"covered\": ["
    for (i = 0; i < areas; i++) {
      x = 48000 * (i % 10) - 500; y = 48000 * int(i / 10) - 500
      printf "%s[[%d,%d],[%d,%d],[%d,%d],", i ? "," : "", x, y, x + 30000, y, x + 30000, y + 9000
      printf "[%d,%d],[%d,%d],[%d,%d]]", x + 9000, y + 9000, x + 9000, y + 30000, x, y + 30000
    }
    print "]}"
  }'
}

echo '{"outline": [[0, 0], [3e6, 0], [3e6, 3e6], [0, 3e6]]}' > square.json
echo '{"outline": [[0, 0], [4e6, 0], [0, 3.08e6]]}' > wedge.json
hall 4 0 > square_columns.json
hall 32 100 > round_columns.json

code=0
for room in square wedge square_columns round_columns; do
  for options in '--start 0,0' '--start 47,67' '--start 30,15 --turns 180'; do
    "$PROGRAM" $room.json --tile 97x97 --grout 3 --kerf 2 $options > plan ||
      { echo "$room.json with $options didn't finish"; code=1; }
  done
done

# Nor may each joint edge be compared with every wall, to see if it's hidden.
"$PROGRAM" round_columns.json --tile 97x97 --grout 3 --kerf 2 --turns 180 --joints factory --skirting 12 > plan &&
  grep -q 'joints: [0-9]*, all hidden' plan ||
  { echo "round_columns.json with --joints factory didn't finish"; code=1; }

# Nor may --order floor search all of the tiles for each piece.
"$PROGRAM" round_columns.json --tile 97x97 --grout 3 --kerf 2 --turns 180 --order floor > plan &&
  grep -q '^  Fetch piece ' plan ||
  { echo "round_columns.json with --order floor didn't finish"; code=1; }
exit $code
