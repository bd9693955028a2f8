Tiles needed: 1 (0 whole, 1 to cut)
Cut pieces: 2 (1 from offcuts)
Tile laid: 0.04 m² of 0.09 m² bought
Sawn edges at joints: none

CUT TILES
Lengths are in mm. Hold each tile face up, with its pattern the way that a whole tile is laid, and
mark all of its pieces from its lower left corner before you cut. As you go from the start of a
line to its end, keep the blade on the right of it.

Tile 1
  Piece 1, 100 x 300, from the new tile
    Mark (100, 300) (0, 300) (0, 0) (100, 0)
    Saw (100, 0) to (100, 300), and keep the offcut for piece 2
    Lay in row 0, column 0, at (100, 300) (0, 300) (0, 0) (100, 0)
  Piece 2, 100 x 50, from the offcut kept for it from piece 1
    Mark (202, 50) (102, 50) (102, 0) (202, 0)
    Saw (300, 50) to (102, 50)
    Saw (202, 0) to (202, 50)
    Lay in row 1, column 0, at (100, 353) (0, 353) (0, 303) (100, 303)
