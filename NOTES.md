# Notes

## Open questions
- **What about a blade that's thinner than 0.1 mm?** Rounding its stop up to 0.1 mm can end a notch's two cuts before they meet, so the offcut wouldn't come free. Rule 8 wins, and such a notch is passed over. The alternative is a finer stop for such blades.

## Rules that must always hold
1. My pieces cover the floor exactly, apart from grout, even where a corner or a hole splits a tile into several.
2. Every piece is cut once, and lies wholly on the tile that the plan names.
3. No material is used twice, and the blade has its full kerf between any two pieces of a tile.
4. No piece is flipped or changes its shape between the saw and the floor.
5. A piece is turned only in a way that I allowed.
6. If I make the cuts in the order given, and stop where it says, the blade's full width never enters any piece, even at a notch's corner.
7. The count is the number of tiles that the plan uses, so I don't run short.
8. An offcut is kept for a piece only if my cutter can free it whole.

## Other rules
- A sawn edge may lie at a grout joint.
- Pieces run right up to the outline. For an expansion gap, draw the outline that much smaller.
- Very thin pieces, and holes or slots that are narrower than the blade, are planned like any other, with no warning.
- Whole tiles are never turned, so laying a piece unturned is always allowed, whatever `--turns` lists.
- Pieces are turned only by multiples of 90 degrees, even for plain tile.
- The kerf comes out of the waste, never out of a piece, and none is needed along a tile's own edge.
- A notch's cut that's stopped at or short of its corner is taken to end there. A round blade's overcut on the underside isn't allowed for.
- A notch has no stop if the blade would bite into the piece at its corner by under 0.004 mm, which is within the tolerance.
- A notch with under 0.2 mm of either side to saw, after any stop, is too small to mark. It's passed over, and trimmed like any other hollow.
- Parts of a tile that meet at only a point are separate pieces.
- Rows and columns form a straight grid, with no offset between rows.
- Pieces are numbered row by row from the bottom of the grid, and from left to right. Cut tiles are numbered from 1, and whole tiles follow them.
- A cut across a very small tip is drawn longer than the stock, and at least 5 mm long, so that its direction is clear. Its ends may be off the tile.
- A field in the room's file other than `outline` and `holes` is refused, so that a misspelled `holes` isn't tiled over.
