# Notes

## Rules that must always hold
1. My pieces cover the floor exactly, apart from grout, even where a corner or a hole splits a tile into several.
2. Every piece is cut once, and lies wholly on the tile that the plan names.
3. No material is used twice, and the blade has its full kerf between any two pieces of a tile. Between the saw and the floor, no piece is flipped, changes its shape or is turned in a way that I didn't allow. None of that gives way to get a factory edge.
4. If I make the cuts in the order given, and stop where it says, the blade's full width never enters any piece, even at a notch's corner.
5. The count is the number of tiles that the plan uses, so I don't run short.
6. An offcut is kept for a piece only if my cutter can free it whole.
7. With `--joints factory`, no sawn edge lies at a joint that shows. Skirting never hides a joint for being near a hole.
8. Skirting and covered areas never raise my count above what it is with neither.
9. With either `--order`, I need the same number of tiles, and each piece comes from the same tile, by the same cuts, and goes to the same place.
10. With `--order floor`, everything that I mark on a tile, holes too, is given before that tile's first piece is laid.
11. Pieces are numbered row by row and from left to right, even within one cell.

## Other rules

### The room and the grid
- A field in the room's file other than `outline`, `holes` and `covered` is refused, so that a misspelled `holes` isn't tiled over.
- Pieces run right up to the outline. For an expansion gap, draw the outline that much smaller.
- Rows and columns form a straight grid, with no offset between rows.
- Parts of a tile that meet at only a point are separate pieces.
- Very thin pieces, and holes or slots that are narrower than the blade, are planned like any other, with no warning.

### Cuts and turns
- Pieces are turned only by multiples of 90 degrees, even for plain tile. Whole tiles are never turned, so laying a piece unturned is always allowed, whatever `--turns` lists.
- No kerf is needed along a tile's own edge. An edge that's under 0.004 mm from it is a factory edge, since no cut is made there.
- A cut across a very small tip is drawn longer than the stock, and at least 5 mm long, so that its direction is clear. Its ends may be off the tile.
- A notch's cut that's stopped at or short of its corner is taken to end there. A round blade's overcut on the underside isn't allowed for.
- A notch has no stop if the blade would bite into the piece at its corner by under 0.004 mm, which is within the tolerance.
- A notch is passed over, and trimmed like any other hollow, if it has under 0.2 mm of either side to saw after any stop, which is too small to mark. So is one whose cuts wouldn't meet, with a blade under 0.1 mm.

### Joints
- A wall that stands in the grout gap, more than 0.01 mm from a piece's edge, doesn't run along it. That edge is a joint edge, and shows unless it's hidden.
- A wall that's drawn in several parts is one straight wall if its corners are in line, apart from their rounding to 0.001 mm.
- Skirting reaches round the end of a wall, as far as it does from its face.
- If skirting and covered areas leave the count the same, I get the plan that uses them.

### Numbers and order
- If the grid's angle isn't a multiple of 90 degrees, corners under 0.004 mm apart count as equally far left in numbering a cell's pieces, since turning them is rounded. At any angle, two pieces whose lowest leftmost corners are the very same point may be numbered in either order.
- With `--order floor`, a piece is cut early only if a lower-numbered piece needs its offcut, directly or through other offcuts. All of its lines then come just ahead of the first such piece, under that piece's row heading.
