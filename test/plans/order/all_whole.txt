Tiles needed: 2 (2 whole, 0 to cut)
Cut pieces: 0 (0 from offcuts)
Tile laid: 0.18 m² of 0.18 m² bought

WHOLE TILES
Tiles 1 to 2: row 0, columns 0 to 1
