Tiles needed: 4 (3 whole, 1 to cut)
Cut pieces: 3 (2 from offcuts)
Tile laid: 0.32 m² of 0.36 m² bought

CUT TILES
Lengths are in mm. Hold each tile face up, with its pattern the way that a whole tile is laid, and
mark all of its pieces from its lower left corner before you cut. As you go from the start of a
line to its end, keep the blade on the right of it.

Tile 1
  Piece 1, 50 x 300, from the new tile
    Mark (50, 300) (0, 300) (0, 0) (50, 0)
    Saw (50, 0) to (50, 300), and keep the offcut for piece 2
    Lay in row 0, column 1, at (353, 300) (303, 300) (303, 0) (353, 0)
  Piece 2, 50 x 300, from the offcut kept for it from piece 1
    Mark (102, 300) (52, 300) (52, 0) (102, 0)
    Saw (102, 0) to (102, 300), and keep the offcut for piece 3
    Lay in row 1, column 1, at (353, 603) (303, 603) (303, 303) (353, 303)
  Piece 3, 50 x 300, from the offcut kept for it from piece 2
    Mark (154, 300) (104, 300) (104, 0) (154, 0)
    Saw (154, 0) to (154, 300)
    Lay in row 2, column 1, at (353, 906) (303, 906) (303, 606) (353, 606)

WHOLE TILES
Tile 2: row 0, column 0
Tile 3: row 1, column 0
Tile 4: row 2, column 0
