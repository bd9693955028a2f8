Tiles needed: 4 (2 whole, 2 to cut)
Cut pieces: 4 (2 from offcuts)
Tile laid: 0.35 m² of 0.36 m² bought

CUT PIECES
Lengths are in mm. Hold each tile face up, with its pattern the way that a whole tile is laid, and
mark all of its pieces from its lower left corner before you cut. As you go from the start of a
line to its end, keep the blade on the right of it.

Row -1
  Piece 1, 177 x 300, from new tile 1
    Mark (0, 0) (177, 0) (177, 300) (0, 300)
    Also mark piece 2 at (279, 300) (179, 300) (179, 0) (279, 0)
    Saw (177, 0) to (177, 300), and keep the offcut for piece 2
    Lay in row -1, column -1, at (0, 0) (177, 0) (177, 300) (0, 300)
  Piece 2, 100 x 300, from the offcut of tile 1 kept for it from piece 1
    Mark (279, 300) (179, 300) (179, 0) (279, 0)
    Saw (279, 0) to (279, 300)
    Lay in row -1, column 1, at (583, 300) (483, 300) (483, 0) (583, 0)

Row 0
  Piece 3, 177 x 300, from new tile 2
    Mark (0, 0) (177, 0) (177, 300) (0, 300)
    Also mark piece 4 at (279, 300) (179, 300) (179, 0) (279, 0)
    Saw (177, 0) to (177, 300), and keep the offcut for piece 4
    Lay in row 0, column -1, at (0, 303) (177, 303) (177, 603) (0, 603)
  Piece 4, 100 x 300, from the offcut of tile 2 kept for it from piece 3
    Mark (279, 300) (179, 300) (179, 0) (279, 0)
    Saw (279, 0) to (279, 300)
    Lay in row 0, column 1, at (583, 603) (483, 603) (483, 303) (583, 303)

WHOLE TILES
Tile 3: row -1, column 0
Tile 4: row 0, column 0
