Tiles needed: 20 (17 whole, 3 to cut)
Cut pieces: 3 (0 from offcuts)
Tile laid: 1.54 m² of 1.80 m² bought
Sawn edges at joints: none

CUT TILES
Lengths are in mm. Hold each tile face up, with its pattern the way that a whole tile is laid, and
mark all of its pieces from its lower left corner before you cut. As you go from the start of a
line to its end, keep the blade on the right of it.

Tile 1
  Piece 1, 10 x 300, from the new tile
    Mark (10, 300) (0, 300) (0, 0) (10, 0)
    Saw (10, 0) to (10, 300)
    Lay in row 1, column 1, at (313, 603) (303, 603) (303, 303) (313, 303)

Tile 2
  Piece 2, 10 x 300, from the new tile
    Mark (10, 300) (0, 300) (0, 0) (10, 0)
    Saw (10, 0) to (10, 300)
    Lay in row 2, column 1, at (313, 906) (303, 906) (303, 606) (313, 606)

Tile 3
  Piece 3, 10 x 300, from the new tile
    Mark (10, 300) (0, 300) (0, 0) (10, 0)
    Saw (10, 0) to (10, 300)
    Lay in row 3, column 1, at (313, 1209) (303, 1209) (303, 909) (313, 909)

WHOLE TILES
Tiles 4 to 7: row 0, columns 0 to 3
Tile 8: row 1, column 0
Tiles 9 to 10: row 1, columns 2 to 3
Tile 11: row 2, column 0
Tiles 12 to 13: row 2, columns 2 to 3
Tile 14: row 3, column 0
Tiles 15 to 16: row 3, columns 2 to 3
Tiles 17 to 20: row 4, columns 0 to 3
