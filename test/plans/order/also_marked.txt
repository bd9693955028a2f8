Tiles needed: 4 (3 whole, 1 to cut)
Cut pieces: 3 (2 from offcuts)
Tile laid: 0.28 m² of 0.36 m² bought
Sawn edges at joints: 2, all hidden

CUT PIECES
Lengths are in mm. Hold each tile face up, with its pattern the way that a whole tile is laid, and
mark all of its pieces from its lower left corner before you cut. As you go from the start of a
line to its end, keep the blade on the right of it.

Row 0
  Piece 1, 12 x 300, from new tile 1
    Mark (12, 300) (0, 300) (0, 0) (12, 0)
    Also mark piece 2 at (26, 300) (14, 300) (14, 0) (26, 0)
    Also mark piece 3 at (40, 300) (28, 300) (28, 0) (40, 0)
    Saw (12, 0) to (12, 300), and keep the offcut for piece 2
    Lay in row 0, column 1, at (315, 300) (303, 300) (303, 0) (315, 0)

Row 1
  Piece 2, 12 x 300, from the offcut of tile 1 kept for it from piece 1
    Mark (26, 300) (14, 300) (14, 0) (26, 0)
    Saw (26, 0) to (26, 300), and keep the offcut for piece 3
    Sawn at a hidden joint (14, 300) to (14, 0)
    Lay in row 1, column 1, at (315, 603) (303, 603) (303, 303) (315, 303)

Row 2
  Piece 3, 12 x 300, from the offcut of tile 1 kept for it from piece 2
    Mark (40, 300) (28, 300) (28, 0) (40, 0)
    Saw (40, 0) to (40, 300)
    Sawn at a hidden joint (28, 300) to (28, 0)
    Lay in row 2, column 1, at (315, 906) (303, 906) (303, 606) (315, 606)

WHOLE TILES
Tile 2: row 0, column 0
Tile 3: row 1, column 0
Tile 4: row 2, column 0
