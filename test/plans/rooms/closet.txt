Tiles needed: 4 (3 whole, 1 to cut)
Cut pieces: 1 (0 from offcuts)
Tile laid: 0.30 m² of 0.36 m² bought

CUT TILES
Lengths are in mm. Hold each tile face up, with its pattern the way that a whole tile is laid, and
mark all of its pieces from its lower left corner before you cut. As you go from the start of a
line to its end, keep the blade on the right of it.

Tile 1
  Piece 1, 100 x 300, from the new tile
    Mark (100, 300) (0, 300) (0, 0) (100, 0)
    Saw (100, 0) to (100, 300)
    Lay in row 0, column 3, at (1000, 300) (900, 300) (900, 0) (1000, 0)

WHOLE TILES
Tiles 2 to 4: row 0, columns 0 to 2
