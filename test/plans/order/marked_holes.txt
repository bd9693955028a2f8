Tiles needed: 1 (0 whole, 1 to cut)
Cut pieces: 3 (2 from offcuts)
Tile laid: 0.08 m² of 0.09 m² bought

CUT PIECES
Lengths are in mm. Hold each tile face up, with its pattern the way that a whole tile is laid, and
mark all of its pieces from its lower left corner before you cut. As you go from the start of a
line to its end, keep the blade on the right of it.

Row 0
  Piece 1, 90 x 300, from new tile 1
    Mark (90, 300) (0, 300) (0, 0) (90, 0)
    Also mark piece 2 at (182, 300) (92, 300) (92, 0) (182, 0)
    Also mark a hole in piece 2 at (152, 127) (152, 97) (122, 97) (122, 127)
    Also mark a hole in piece 2 at (152, 227) (152, 197) (122, 197) (122, 227)
    Also mark piece 3 at (274, 300) (184, 300) (184, 0) (274, 0)
    Saw (90, 0) to (90, 300), and keep the offcut for piece 2
    Cut out the hole (60, 130) (60, 100) (30, 100) (30, 130)
    Lay in row 0, column 0, at (90, 300) (0, 300) (0, 0) (90, 0)

Row 1
  Piece 2, 90 x 300, from the offcut of tile 1 kept for it from piece 1
    Mark (182, 300) (92, 300) (92, 0) (182, 0)
    Saw (182, 0) to (182, 300), and keep the offcut for piece 3
    Cut out the hole (152, 127) (152, 97) (122, 97) (122, 127)
    Cut out the hole (152, 227) (152, 197) (122, 197) (122, 227)
    Lay in row 1, column 0, at (90, 603) (0, 603) (0, 303) (90, 303)

Row 2
  Piece 3, 90 x 300, from the offcut of tile 1 kept for it from piece 2
    Mark (274, 300) (184, 300) (184, 0) (274, 0)
    Saw (274, 0) to (274, 300)
    Lay in row 2, column 0, at (90, 906) (0, 906) (0, 606) (90, 606)
