Tiles needed: 4 (2 whole, 2 to cut)
Cut pieces: 3 (1 from offcuts)
Tile laid: 0.35 m² of 0.36 m² bought

CUT PIECES
Lengths are in mm. Hold each tile face up, with its pattern the way that a whole tile is laid, and
mark all of its pieces from its lower left corner before you cut. As you go from the start of a
line to its end, keep the blade on the right of it.

Row 0
  Piece 1, 200 x 300, from new tile 2
    Mark (200, 300) (0, 300) (0, 0) (200, 0)
    Also mark piece 3 at (282, 300) (202, 300) (202, 0) (282, 0)
    Saw (200, 0) to (200, 300), and keep the offcut for piece 3
    Lay in row 0, column 1, at (503, 300) (303, 300) (303, 0) (503, 0)

Row 2
  Piece 2, 300 x 300, from new tile 1
    Mark (0, 0) (300, 0) (300, 300) (0, 300)
    Cut out the hole (160, 154) (160, 94) (100, 94) (100, 154)
    Lay in row 2, column 0, at (0, 606) (300, 606) (300, 906) (0, 906)
  Piece 3, 80 x 300, from the offcut of tile 2 kept for it from piece 1
    Mark (282, 300) (202, 300) (202, 0) (282, 0)
    Saw (282, 0) to (282, 300)
    Lay in row 2, column 1, at (383, 906) (303, 906) (303, 606) (383, 606)

WHOLE TILES
Tile 3: row 0, column 0
Tile 4: row 1, column 0
