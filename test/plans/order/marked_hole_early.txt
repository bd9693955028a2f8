Tiles needed: 1 (0 whole, 1 to cut)
Cut pieces: 2 (1 from offcuts)
Tile laid: 0.09 m² of 0.09 m² bought

CUT PIECES
Lengths are in mm. Hold each tile face up, with its pattern the way that a whole tile is laid, and
mark all of its pieces from its lower left corner before you cut. As you go from the start of a
line to its end, keep the blade on the right of it.

Row 0
  Cut piece 2 early, for its offcut, and lay it when you reach it
  Piece 2, 170 x 300, from new tile 1
    Mark (170, 300) (0, 300) (0, 0) (170, 0)
    Also mark piece 1 at (172, 0) (292, 0) (292, 300) (172, 300)
    Also mark a hole in piece 1 at (255, 170) (255, 130) (215, 130) (215, 170)
    Saw (170, 0) to (170, 300), and keep the offcut for piece 1
    Lay in row 0, column 0, at (170, 300) (0, 300) (0, 0) (170, 0)
  Piece 1, 120 x 300, from the offcut of tile 1 kept for it from piece 2
    Mark (172, 0) (292, 0) (292, 300) (172, 300)
    Saw (292, 0) to (292, 300)
    Cut out the hole (255, 170) (255, 130) (215, 130) (215, 170)
    Lay in row 0, column -1, at (-123, 0) (-3, 0) (-3, 300) (-123, 300)
  Fetch piece 2, which is already cut. Lay in row 0, column 0, at (170, 300) (0, 300) (0, 0) (170, 0)
