# Reviews

## 2027-01-06, at 52f1792

One bug, a small one. I found no wrong count, cut or place, and no panic.

### Bug: two pieces in one cell can be numbered from right to left

    echo '{"outline":[[0,0],[100,0],[100,500],[200,500],[200,0],[300,0],[300,603],[0,603]]}' |
      tmp/main - --tile 300x300 --grout 3 --kerf 2 --order floor

A partition splits the tile in row 0 into two strips.

**The right answer:** piece 1 is the left strip, from x = 0 to 100, and comes first. NOTES.md says that pieces are numbered "row by row from the bottom of the grid, and from left to right", and the ticket for `--order floor` says the same.

**What it did:** piece 1 is the right strip, so the list has the installer lay the far side of the partition first. The JSON has the same numbers.

    Piece 1, 100 x 300, from new tile 2
      Lay in row 0, column 0, at (200, 0) (300, 0) (300, 300) (200, 300)
    Piece 2, 100 x 300, from the offcut of tile 2 kept for it from piece 1
      Lay in row 0, column 0, at (100, 300) (0, 300) (0, 0) (100, 0)

A hole does it too. With the same options, and `{"outline":[[0,0],[1000,0],[1000,1000],[0,1000]],"holes":[[[400,250],[500,250],[500,700],[400,700]]]}`, piece 3 is at x = 500 to 603 and piece 4 at x = 303 to 400. Pieces in different cells were always in order.

### For the owner to decide

- **`--order floor` doesn't always cut in the order of the numbers,** as the ticket asks. This is the open question in NOTES.md. In README.md's bathroom, 14 of 64 pieces are cut early, up to 9 wait at once, and piece 40 waits from row -6 to row 2. Every plan that I tried could be followed. Is that acceptable?
- **`Also mark` leaves out a piece's holes.** With `{"outline":[[-173,0],[120,0],[120,300],[-173,300]],"holes":[[[40,130],[80,130],[80,170],[40,170]]]}` and the options above, piece 2's pipe hole first appears as `Cut out the hole (252, 170) ...`. That's measured from the tile's lower left corner, which went with piece 1 and is on the floor by then. Measuring from the offcut's corner would put the hole 172 mm out. It's what the ticket asked for, but should the holes be marked with the rest?
- **`--joints factory` can be slow on a floor that's far under a kilometre long.** README.md names this gap only for wedges of 2 km. The corridor `[[0,0],[100000,-6],[100004,2410],[0,2400]]`, with `--tile 25x25 --grout 2 --kerf 2 --joints factory --skirting 12 --turns 90,180,270`, took 15 seconds, and under 1 with `--joints any`. That was the slowest job that I found. Is it quick enough?

### What I tried

- **48,000 random rooms,** judged by a model of my own. They were combs and stars with holes and covered areas, many with corners on a tile's edge or a few micrometres off it, in tiles from 1 mm to 100 m, with all kinds of angle, grout, kerf, turns and joints. It checked the area in each cell, the count, the turns, that each piece lies on the offcut kept for it, that the blade enters no piece that's still on its stock, that no sawn joint shows, rule 10, and that both orders give the same marks, cuts and places. Only the numbering above failed.
- **Odd input:** negative, huge and repeated options, a byte-order mark, a repeated field, empty rings, a file cut short, a link, a pipe, a folder, the program's own JSON as the room, and a full disk. Each was planned, or refused with a clear message.
- **Large floors:** halls with round columns, pools and corridors in mosaic, a round room with 3,600 corners, and a scanned outline with rough walls.
- The drawing was made for every random room without an error, but I didn't look at it as a picture.
