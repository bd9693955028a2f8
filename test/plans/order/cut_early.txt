Tiles needed: 1 (0 whole, 1 to cut)
Cut pieces: 2 (1 from offcuts)
Tile laid: 0.08 m² of 0.09 m² bought

CUT PIECES
Lengths are in mm. Hold each tile face up, with its pattern the way that a whole tile is laid, and
mark all of its pieces from its lower left corner before you cut. As you go from the start of a
line to its end, keep the blade on the right of it.

Row 0
  Cut piece 2 early, for its offcut, and lay it when you reach it
  Piece 2, 177 x 300, from new tile 1
    Mark (177, 300) (0, 300) (0, 0) (177, 0)
    Also mark piece 1 at (279, 300) (179, 300) (179, 0) (279, 0)
    Saw (177, 0) to (177, 300), and keep the offcut for piece 1
    Lay in row 1, column 0, at (177, 603) (0, 603) (0, 303) (177, 303)
  Piece 1, 100 x 300, from the offcut of tile 1 kept for it from piece 2
    Mark (279, 300) (179, 300) (179, 0) (279, 0)
    Saw (279, 0) to (279, 300)
    Lay in row 0, column 0, at (100, 300) (0, 300) (0, 0) (100, 0)

Row 1
  Fetch piece 2, which is already cut. Lay in row 1, column 0, at (177, 603) (0, 603) (0, 303) (177, 303)
