Tiles needed: 1 (0 whole, 1 to cut)
Cut pieces: 2 (1 from offcuts)
Tile laid: 0.09 m² of 0.09 m² bought

CUT PIECES
Lengths are in mm. Hold each tile face up, with its pattern the way that a whole tile is laid, and
mark all of its pieces from its lower left corner before you cut. As you go from the start of a
line to its end, keep the blade on the right of it.

Row 0
  Piece 1, 170 x 300, from new tile 1
    Mark (0, 0) (170, 0) (170, 300) (0, 300)
    Also mark piece 2 at (292, 300) (172, 300) (172, 0) (292, 0)
    Also mark a hole in piece 2 at (252, 170) (252, 130) (212, 130) (212, 170)
    Saw (170, 0) to (170, 300), and keep the offcut for piece 2
    Lay in row 0, column -1, at (-173, 0) (-3, 0) (-3, 300) (-173, 300)
  Piece 2, 120 x 300, from the offcut of tile 1 kept for it from piece 1
    Mark (292, 300) (172, 300) (172, 0) (292, 0)
    Saw (292, 0) to (292, 300)
    Cut out the hole (252, 170) (252, 130) (212, 130) (212, 170)
    Lay in row 0, column 0, at (120, 300) (0, 300) (0, 0) (120, 0)
