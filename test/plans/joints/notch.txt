Tiles needed: 1 (0 whole, 1 to cut)
Cut pieces: 2 (1 from offcuts)
Tile laid: 0.07 m² of 0.09 m² bought
Sawn edges at joints: none

CUT TILES
Lengths are in mm. Hold each tile face up, with its pattern the way that a whole tile is laid, and
mark all of its pieces from its lower left corner before you cut. As you go from the start of a
line to its end, keep the blade on the right of it.

Tile 1
  Piece 1, 300 x 300, from the new tile
    Mark (100, 100) (100, 300) (0, 300) (0, 0) (300, 0) (300, 100)
    Notch (300, 100) to (100, 100) to (100, 300), and keep the offcut for piece 2
    Lay in row 0, column 0, at (100, 100) (100, 300) (0, 300) (0, 0) (300, 0) (300, 100)
  Piece 2, 150 x 100, from the offcut kept for it from piece 1
    Mark (150, 102) (300, 102) (300, 202) (150, 202)
    Saw (300, 202) to (102, 202)
    Saw (150, 202) to (150, 102)
    Turn 180° counterclockwise, and lay in row 0, column 1, at (453, 100) (303, 100) (303, 0) (453, 0)
