Tiles needed: 11 (10 whole, 1 to cut)
Cut pieces: 2 (1 from offcuts)
Tile laid: 0.91 m² of 0.99 m² bought
Sawn edges at joints: 1, all hidden

CUT TILES
Lengths are in mm. Hold each tile face up, with its pattern the way that a whole tile is laid, and
mark all of its pieces from its lower left corner before you cut. As you go from the start of a
line to its end, keep the blade on the right of it.

Tile 1
  Piece 1, 10 x 300, from the new tile
    Mark (10, 300) (0, 300) (0, 0) (10, 0)
    Saw (10, 0) to (10, 300), and keep the offcut for piece 2
    Lay in row 1, column 1, at (313, 603) (303, 603) (303, 303) (313, 303)
  Piece 2, 10 x 300, from the offcut kept for it from piece 1
    Mark (22, 300) (12, 300) (12, 0) (22, 0)
    Saw (22, 0) to (22, 300)
    Sawn at a hidden joint (12, 300) to (12, 0)
    Lay in row 2, column 1, at (313, 906) (303, 906) (303, 606) (313, 606)

WHOLE TILES
Tiles 2 to 4: row 0, columns 0 to 2
Tile 5: row 1, column 0
Tile 6: row 1, column 2
Tile 7: row 2, column 0
Tile 8: row 2, column 2
Tiles 9 to 11: row 3, columns 0 to 2
