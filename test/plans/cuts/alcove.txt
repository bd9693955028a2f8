Tiles needed: 3 (0 whole, 3 to cut)
Cut pieces: 5 (2 from offcuts)
Tile laid: 0.19 m² of 0.27 m² bought

CUT TILES
Lengths are in mm. Hold each tile face up, with its pattern the way that a whole tile is laid, and
mark all of its pieces from its lower left corner before you cut. As you go from the start of a
line to its end, keep the blade on the right of it.

Tile 1
  Piece 2, 300 x 300, from the new tile
    Mark (147, 200) (0, 200) (0, 0) (300, 0) (300, 300) (147, 300)
    Notch (147, 300) to (147, 200) to (0, 200)
    Lay in row 0, column 1, at (450, 200) (303, 200) (303, 0) (603, 0) (603, 300) (450, 300)

Tile 2
  Piece 1, 300 x 200, from the new tile
    Mark (0, 200) (0, 0) (300, 0) (300, 200)
    Saw (300, 200) to (0, 200), and keep the offcut for piece 3
    Cut out the hole (80, 50) (50, 50) (50, 80)
    Lay in row 0, column 0, at (0, 200) (0, 0) (300, 0) (300, 200)
  Piece 3, 300 x 94, from the offcut kept for it from piece 1
    Mark (300, 202) (300, 296) (0, 296) (0, 202)
    Saw (300, 296) to (0, 296)
    Turn 90° counterclockwise, and lay in row 0, column 2, at (700, 300) (606, 300) (606, 0) (700, 0)

Tile 3
  Piece 4, 153 x 97, from the new tile
    Mark (0, 97) (0, 0) (153, 0) (153, 97)
    Saw (300, 97) to (0, 97)
    Saw (153, 0) to (153, 97), and keep the offcut for piece 5
    Lay in row 1, column 1, at (450, 400) (450, 303) (603, 303) (603, 400)
  Piece 5, 94 x 97, from the offcut kept for it from piece 4
    Mark (249, 97) (155, 97) (155, 0) (249, 0)
    Saw (249, 0) to (249, 97)
    Lay in row 1, column 2, at (700, 400) (606, 400) (606, 303) (700, 303)
