Tiles needed: 2 (0 whole, 2 to cut)
Cut pieces: 2 (0 from offcuts)
Tile laid: 0.07 m² of 0.18 m² bought

CUT TILES
Lengths are in mm. Hold each tile face up, with its pattern the way that a whole tile is laid, and
mark all of its pieces from its lower left corner before you cut. As you go from the start of a
line to its end, keep the blade on the right of it.

Tile 1
  Piece 1, 300 x 300, from the new tile
    Mark (200, 100) (100, 100) (100, 300) (0, 300) (0, 0) (300, 0) (300, 300) (200, 300)
    Trim what's left to the mark
    Lay in row 0, column 0, at (200, 100) (100, 100) (100, 300) (0, 300) (0, 0) (300, 0) (300, 300) (200, 300)

Tile 2
  Piece 2, 0.02 x 300, from the new tile
    Mark (0, 300) (0, 300) (0, 0) (0, 0)
    Saw (0, 0) to (0, 300)
    Lay in row 0, column 1, at (303, 300) (303, 300) (303, 0) (303, 0)
