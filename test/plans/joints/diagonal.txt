Tiles needed: 2 (0 whole, 2 to cut)
Cut pieces: 5 (3 from offcuts)
Tile laid: 0.10 m² of 0.18 m² bought
Sawn edges at joints: none

CUT TILES
Lengths are in mm. Hold each tile face up, with its pattern the way that a whole tile is laid, and
mark all of its pieces from its lower left corner before you cut. As you go from the start of a
line to its end, keep the blade on the right of it.

Tile 1
  Piece 3, 300 x 300, from the new tile
    Mark (300, 17.2) (300, 53.6) (53.6, 300) (17.2, 300) (0, 282.8) (0, 0) (282.8, 0)
    Saw (300, 53.6) to (53.6, 300)
    Saw (282.8, 0) to (300, 17.2)
    Saw (17.2, 300) to (0, 282.8)
    Lay in row 0, column 0, at (400, 224.3) (374.3, 250) (25.7, 250) (0, 224.3) (0, 200) (200, 0) (400, 200)

Tile 2
  Piece 1, 276.8 x 138.4, from the new tile
    Mark (161.6, 161.6) (300, 300) (23.2, 300)
    Saw (23.2, 300) to (300, 23.2), and keep the offcut for piece 2
    Saw (161.6, 161.6) to (300, 300), and keep the offcut for piece 4
    Lay in row -1, column 0, at (400, 0) (400, 195.8) (204.2, 0)
  Piece 2, 276.8 x 138.4, from the offcut kept for it from piece 1
    Mark (161.6, 138.4) (23.2, 0) (300, 0)
    Saw (171.7, 148.6) to (23.2, 0)
    Saw (300, 0) to (161.6, 138.4)
    Turn 90° counterclockwise, and lay in row 0, column -1, at (0, 0) (195.8, 0) (0, 195.8)
  Piece 4, 15.2 x 30.4, from the offcut kept for it from piece 1
    Mark (284.8, 38.4) (300, 23.2) (300, 53.6)
    Saw (300, 53.6) to (284.8, 38.4), and keep the offcut for piece 5
    Turn 180° counterclockwise, and lay in row 0, column 1, at (400, 250) (378.5, 250) (400, 228.5)
  Piece 5, 15.2 x 30.4, from the offcut kept for it from piece 4
    Mark (284.8, 282) (300, 266.8) (300, 297.2)
    Saw (284.8, 282) to (300, 266.8)
    Turn 270° counterclockwise, and lay in row 1, column 0, at (0, 250) (0, 228.5) (21.5, 250)
