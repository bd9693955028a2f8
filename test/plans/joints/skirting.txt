Tiles needed: 4 (3 whole, 1 to cut)
Cut pieces: 3 (2 from offcuts)
Tile laid: 0.28 m² of 0.36 m² bought
Sawn edges at joints: 2, all hidden

CUT TILES
Lengths are in mm. Hold each tile face up, with its pattern the way that a whole tile is laid, and
mark all of its pieces from its lower left corner before you cut. As you go from the start of a
line to its end, keep the blade on the right of it.

Tile 1
  Piece 3, 12.1 x 300, from the new tile
    Mark (12.1, 300) (0, 300) (0, 0) (12, 0)
    Saw (12, 0) to (12.1, 300), and keep the offcut for piece 1
    Lay in row 2, column 1, at (315.1, 906) (303, 906) (303, 606) (315, 606)
  Piece 1, 12 x 300, from the offcut kept for it from piece 3
    Mark (300, 300) (288, 300) (288, 0) (300, 0)
    Saw (288, 300) to (288, 0), and keep the offcut for piece 2
    Sawn at a hidden joint (288, 300) to (288, 0)
    Lay in row 0, column 1, at (315, 300) (303, 300) (303, 0) (315, 0)
  Piece 2, 12 x 300, from the offcut kept for it from piece 1
    Mark (286, 300) (274, 300) (274, 0) (286, 0)
    Saw (274, 300) to (274, 0)
    Sawn at a hidden joint (274, 300) to (274, 0)
    Lay in row 1, column 1, at (315, 603) (303, 603) (303, 303) (315, 303)

WHOLE TILES
Tile 2: row 0, column 0
Tile 3: row 1, column 0
Tile 4: row 2, column 0
