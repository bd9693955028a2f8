Tiles needed: 1 (0 whole, 1 to cut)
Cut pieces: 2 (1 from offcuts)
Tile laid: 0.06 m² of 0.09 m² bought

CUT TILES
Lengths are in mm. Hold each tile face up, with its pattern the way that a whole tile is laid, and
mark all of its pieces from its lower left corner before you cut. As you go from the start of a
line to its end, keep the blade on the right of it.

Tile 1
  Piece 1, 300 x 300, from the new tile
    Mark (100, 100) (100, 300) (0, 300) (0, 0) (300, 0) (300, 100)
    Saw (300, 100) to (100, 300), and keep the offcut for piece 2
    Trim what's left to the mark
    Lay in row 0, column 0, at (100, 100) (100, 300) (0, 300) (0, 0) (300, 0) (300, 100)
  Piece 2, 50 x 100, from the offcut kept for it from piece 1
    Mark (300, 250) (250, 250) (250, 150) (300, 150)
    Saw (250, 300) to (250, 150)
    Saw (300, 250) to (250, 250)
    Saw (250, 150) to (300, 150)
    Lay in row 0, column 1, at (353, 100) (303, 100) (303, 0) (353, 0)
