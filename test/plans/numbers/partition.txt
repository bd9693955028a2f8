Tiles needed: 2 (0 whole, 2 to cut)
Cut pieces: 3 (1 from offcuts)
Tile laid: 0.12 m² of 0.18 m² bought

CUT PIECES
Lengths are in mm. Hold each tile face up, with its pattern the way that a whole tile is laid, and
mark all of its pieces from its lower left corner before you cut. As you go from the start of a
line to its end, keep the blade on the right of it.

Row 0
  Cut piece 2 early, for its offcut, and lay it when you reach it
  Piece 2, 100 x 300, from new tile 2
    Mark (0, 0) (100, 0) (100, 300) (0, 300)
    Also mark piece 1 at (182, 300) (102, 300) (102, 0) (182, 0)
    Saw (100, 0) to (100, 300), and keep the offcut for piece 1
    Lay in row 0, column 0, at (200, 0) (300, 0) (300, 300) (200, 300)
  Piece 1, 80 x 300, from the offcut of tile 2 kept for it from piece 2
    Mark (182, 300) (102, 300) (102, 0) (182, 0)
    Saw (182, 0) to (182, 300)
    Lay in row 0, column 0, at (80, 300) (0, 300) (0, 0) (80, 0)
  Fetch piece 2, which is already cut. Lay in row 0, column 0, at (200, 0) (300, 0) (300, 300) (200, 300)

Row 1
  Piece 3, 300 x 300, from new tile 1
    Mark (80, 197) (200, 197) (200, 0) (300, 0) (300, 300) (0, 300) (0, 0) (80, 0)
    Trim what's left to the mark
    Lay in row 1, column 0, at (80, 500) (200, 500) (200, 303) (300, 303) (300, 603) (0, 603) (0, 303) (80, 303)
