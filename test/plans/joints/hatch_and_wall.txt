Tiles needed: 12 (11 whole, 1 to cut)
Cut pieces: 4 (3 from offcuts)
Tile laid: 1.00 m² of 1.08 m² bought
Sawn edges at joints: 3, all hidden

CUT TILES
Lengths are in mm. Hold each tile face up, with its pattern the way that a whole tile is laid, and
mark all of its pieces from its lower left corner before you cut. As you go from the start of a
line to its end, keep the blade on the right of it.

Tile 1
  Piece 2, 10 x 300, from the new tile
    Mark (10, 300) (0, 300) (0, 0) (10, 0)
    Saw (10, 0) to (10, 300), and keep the offcut for piece 1
    Lay in row 1, column 1, at (313, 603) (303, 603) (303, 303) (313, 303)
  Piece 1, 10 x 300, from the offcut kept for it from piece 2
    Mark (22, 300) (12, 300) (12, 0) (22, 0)
    Saw (22, 0) to (22, 300), and keep the offcut for piece 3
    Sawn at a hidden joint (12, 300) to (12, 0)
    Lay in row 0, column 4, at (1222, 300) (1212, 300) (1212, 0) (1222, 0)
  Piece 3, 10 x 300, from the offcut kept for it from piece 1
    Mark (34, 300) (24, 300) (24, 0) (34, 0)
    Saw (34, 0) to (34, 300), and keep the offcut for piece 4
    Sawn at a hidden joint (24, 300) to (24, 0)
    Lay in row 1, column 4, at (1222, 603) (1212, 603) (1212, 303) (1222, 303)
  Piece 4, 10 x 300, from the offcut kept for it from piece 3
    Mark (46, 300) (36, 300) (36, 0) (46, 0)
    Saw (46, 0) to (46, 300)
    Sawn at a hidden joint (36, 300) to (36, 0)
    Lay in row 2, column 4, at (1222, 906) (1212, 906) (1212, 606) (1222, 606)

WHOLE TILES
Tiles 2 to 5: row 0, columns 0 to 3
Tile 6: row 1, column 0
Tiles 7 to 8: row 1, columns 2 to 3
Tiles 9 to 12: row 2, columns 0 to 3
