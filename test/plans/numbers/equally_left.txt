Tiles needed: 2 (0 whole, 2 to cut)
Cut pieces: 3 (1 from offcuts)
Tile laid: 0.13 m² of 0.18 m² bought

CUT TILES
Lengths are in mm. Hold each tile face up, with its pattern the way that a whole tile is laid, and
mark all of its pieces from its lower left corner before you cut. As you go from the start of a
line to its end, keep the blade on the right of it.

Tile 1
  Piece 3, 300 x 300, from the new tile
    Mark (197, 180) (197, 80) (0, 80) (0, 0) (300, 0) (300, 300) (0, 300) (0, 180)
    Trim what's left to the mark
    Lay in row 0, column 1, at (500, 180) (500, 80) (303, 80) (303, 0) (603, 0) (603, 300) (303, 300) (303, 180)

Tile 2
  Piece 2, 300 x 120, from the new tile
    Mark (300, 0) (300, 120) (0, 120) (0, 0)
    Saw (300, 120) to (0, 120), and keep the offcut for piece 1
    Lay in row 0, column 0, at (300, 180) (300, 300) (0, 300) (0, 180)
  Piece 1, 300 x 80, from the offcut kept for it from piece 2
    Mark (0, 202) (0, 122) (300, 122) (300, 202)
    Saw (300, 202) to (0, 202)
    Lay in row 0, column 0, at (0, 80) (0, 0) (300, 0) (300, 80)
