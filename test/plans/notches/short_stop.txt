Tiles needed: 1 (0 whole, 1 to cut)
Cut pieces: 1 (0 from offcuts)
Tile laid: 0.06 m² of 0.09 m² bought

CUT TILES
Lengths are in mm. Hold each tile face up, with its pattern the way that a whole tile is laid, and
mark all of its pieces from its lower left corner before you cut. As you go from the start of a
line to its end, keep the blade on the right of it.

Tile 1
  Piece 1, 300 x 300, from the new tile
    Mark (100, 100) (100, 300) (0, 300) (0, 0) (300, 0) (300, 150)
    Notch (300, 150) to (100, 100) to (100, 300), stopping 0.8 short of the corner
    Lay in row 0, column 0, at (100, 100) (100, 300) (0, 300) (0, 0) (300, 0) (300, 150)
