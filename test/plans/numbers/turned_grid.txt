Tiles needed: 2 (0 whole, 2 to cut)
Cut pieces: 3 (1 from offcuts)
Tile laid: 0.13 m² of 0.18 m² bought

CUT TILES
Lengths are in mm. Hold each tile face up, with its pattern the way that a whole tile is laid, and
mark all of its pieces from its lower left corner before you cut. As you go from the start of a
line to its end, keep the blade on the right of it.

Tile 1
  Piece 1, 300 x 300, from the new tile
    Mark (180, 103) (80, 103) (80, 300) (0, 300) (0, 0) (300, 0) (300, 300) (180, 300)
    Trim what's left to the mark
    Lay in row 0, column 0, at (500, 180) (500, 80) (303, 80) (303, 0) (603, 0) (603, 300) (303, 300) (303, 180)

Tile 2
  Piece 3, 120 x 300, from the new tile
    Mark (0, 0) (120, 0) (120, 300) (0, 300)
    Saw (120, 0) to (120, 300), and keep the offcut for piece 2
    Lay in row 1, column 0, at (300, 180) (300, 300) (0, 300) (0, 180)
  Piece 2, 80 x 300, from the offcut kept for it from piece 3
    Mark (202, 300) (122, 300) (122, 0) (202, 0)
    Saw (202, 0) to (202, 300)
    Lay in row 1, column 0, at (0, 80) (0, 0) (300, 0) (300, 80)
