Tiles needed: 2 (0 whole, 2 to cut)
Cut pieces: 3 (1 from offcuts)
Tile laid: 0.08 m² of 0.18 m² bought

CUT TILES
Lengths are in mm. Hold each tile face up, with its pattern the way that a whole tile is laid, and
mark all of its pieces from its lower left corner before you cut. As you go from the start of a
line to its end, keep the blade on the right of it.

Tile 1
  Piece 2, 280 x 120, from the new tile
    Mark (0, 0) (280, 0) (280, 120) (0, 120)
    Saw (300, 120) to (0, 120), and keep the offcut for piece 1
    Saw (280, 0) to (280, 120)
    Lay in row 0, column 0, at (-72.7, 165.9) (169.8, 305.9) (109.8, 409.8) (-132.7, 269.8)
  Piece 1, 280 x 80, from the offcut kept for it from piece 2
    Mark (0, 202) (0, 122) (280, 122) (280, 202)
    Saw (300, 202) to (0, 202)
    Saw (280, 122) to (280, 202)
    Lay in row 0, column 0, at (-22.7, 79.3) (17.3, 10) (259.8, 150) (219.8, 219.3)

Tile 2
  Piece 3, 97 x 300, from the new tile
    Mark (47, 180) (47, 80) (0, 80) (0, 0) (97, 0) (97, 300) (0, 300) (0, 180)
    Saw (97, 0) to (97, 300)
    Trim what's left to the mark
    Lay in row 0, column 1, at (213.1, 330.9) (263.1, 244.3) (222.4, 220.8) (262.4, 151.5) (346.4, 200) (196.4, 459.8) (112.4, 411.3) (172.4, 307.4)
