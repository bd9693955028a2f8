Tiles needed: 1 (0 whole, 1 to cut)
Cut pieces: 2 (1 from offcuts)
Tile laid: 0.07 m² of 0.09 m² bought

CUT TILES
Lengths are in mm. Hold each tile face up, with its pattern the way that a whole tile is laid, and
mark all of its pieces from its lower left corner before you cut. As you go from the start of a
line to its end, keep the blade on the right of it.

Tile 1
  Piece 1, 300 x 300, from the new tile
    Mark (100, 100) (100, 300) (0, 300) (0, 0) (300, 0) (300, 102)
    Notch (300, 102) to (100, 100) to (100, 300), stopping 0.1 short of the corner, and keep the offcut for piece 2
    Lay in row 0, column 0, at (100, 100) (100, 300) (0, 300) (0, 0) (300, 0) (300, 102)
  Piece 2, 150 x 102, from the offcut kept for it from piece 1
    Mark (300, 300) (150, 300) (150, 198) (300, 198)
    Saw (102, 198) to (300, 198)
    Saw (150, 300) to (150, 198)
    Lay in row 0, column 1, at (453, 102) (303, 102) (303, 0) (453, 0)
