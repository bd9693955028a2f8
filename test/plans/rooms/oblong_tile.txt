Tiles needed: 2 (1 whole, 1 to cut)
Cut pieces: 3 (2 from offcuts)
Tile laid: 0.27 m² of 0.36 m² bought

CUT TILES
Lengths are in mm. Hold each tile face up, with its pattern the way that a whole tile is laid, and
mark all of its pieces from its lower left corner before you cut. As you go from the start of a
line to its end, keep the blade on the right of it.

Tile 1
  Piece 2, 600 x 80, from the new tile
    Mark (0, 80) (0, 0) (600, 0) (600, 80)
    Saw (600, 80) to (0, 80), and keep the offcut for piece 1
    Lay in row 1, column 0, at (0, 383) (0, 303) (600, 303) (600, 383)
  Piece 1, 300 x 100, from the offcut kept for it from piece 2
    Mark (300, 82) (300, 182) (0, 182) (0, 82)
    Saw (600, 182) to (0, 182)
    Saw (300, 82) to (300, 182), and keep the offcut for piece 3
    Turn 90° counterclockwise, and lay in row 0, column 1, at (703, 300) (603, 300) (603, 0) (703, 0)
  Piece 3, 80 x 100, from the offcut kept for it from piece 1
    Mark (382, 82) (382, 182) (302, 182) (302, 82)
    Saw (382, 82) to (382, 182)
    Turn 90° counterclockwise, and lay in row 1, column 1, at (703, 383) (603, 383) (603, 303) (703, 303)

WHOLE TILES
Tile 2: row 0, column 0
