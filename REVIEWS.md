# Reviews

## 2027-01-07, at 6730ca7

One bug, a small one, in the drawing. I found no wrong cut or place, no count that would leave you short, and no panic. The program hasn't changed since the review below, so its bug and its questions still stand.

### Bug: the drawing prints the numbers of narrow pieces on top of each other

    echo '{"outline":[[0,0],[3040,0],[3040,4845],[0,4845]]}' |
      tmp/main - --tile 300x300 --grout 3 --kerf 2 --format svg

This is a plain rectangle with 16 strips of 10 mm along one wall, all from tile 1.

**The right answer:** each strip's number can be read on the drawing of tile 1, if only by zooming in. SPEC.md asks for a plan "showing which tile every piece comes from", and the strips are all one color, so only the numbers tell them apart.

**What it did:** it printed all 16 numbers on one line, 5.7 pixels apart, in an 11-pixel font. A number with two digits is about 12 pixels wide, so 10 to 16 make one smear, at any zoom.

    <text x="73.49" y="887.00" dy="0.35em" font-size="11.00" text-anchor="middle">10</text>
    <text x="79.17" y="887.00" dy="0.35em" font-size="11.00" text-anchor="middle">11</text>

README.md's bathroom does it too, on tile 30, with those options and `--start=-290,-10 --turns 90,180,270`. Going by a usual digit's width, some numbers overlapped in about 600 of 4,000 ordinary rooms. The text and the JSON aren't affected.

### For the owner to decide

The first three use `--tile 300x300 --grout 3 --kerf 2`.

- **"All hidden" counts on skirting where there may be none.** README.md says that skirting runs along every wall, doorways and holes too, and a room can't say otherwise. Take a floor with a flush hatch, `{"outline":[[0,0],[1209,0],[1209,1512],[0,1512]],"holes":[[[313,303],[603,303],[603,1209],[313,1209]]]}`, and `--joints factory --skirting 12`. It prints `Sawn edges at joints: 2, all hidden`, but both edges are beside the hatch, in plain view. A drain or a doorway is the same. Should a room be able to mark a wall as bare?
- **Strips that nobody can cut go into the order, with no warning,** as NOTES.md says. With `--joints factory`, a room of 3030 by 2421 needs 80 tiles. At 3030.1 or 3031 it needs 88, and each extra tile gives one strip, such as `Piece 1, 0.1 x 300`. Should the summary warn of such pieces?
- **An exact fit can be lost when the room is drawn at an angle.** A room of 452 by 3633 has twelve strips of 149 mm, which go two to a tile, for 18 tiles. Turn the room and the grid together, as with `{"outline":[[0,0],[429.878,139.676],[-692.781,3594.864],[-1122.659,3455.188]]}` and `--angle 18`, and it needs 21. That happened at 7 of the whole degrees from 1 to 89. It errs on the safe side, and README.md calls the packing approximate. Is that close enough?
- **A slower case of the last review's question about `--joints factory`.** The corridor `[[0,0],[500000,-16],[500000,2976],[0,3000]]`, with `--tile 100x100 --grout 2 --kerf 2 --turns 90,180,270 --skirting 12`, took 29 seconds, and 0.1 with `--joints any`.

### What I tried

- **The drawing as a picture,** for four jobs. I had no SVG viewer, so I drew them with a script of my own, which left out letters and the clipping of covered areas.
- **4,000 ordinary rooms, changing one thing at a time.** They were rectangles and Ls, with splayed corners, partitions, walls out of square, pipes and columns. Listing the corners backward, or moving the room and the grid 9 km, never changed the count. Turning both changed it in 38 rooms, by up to 5 tiles. More turns, a thinner blade or `--joints any` cost one more tile in 14 cases, which approximate packing allows.
- **Missed offcuts,** in the same rooms with `--joints any`, by rebuilding every leftover from the JSON's cuts. No new tile was begun for a piece that fitted an unused offcut of an earlier tile's first piece. In 15 rooms, a later offcut would have saved a tile.
- **`Trim what's left to the mark`,** on those rooms' 150,000 pieces. It was there whenever the cuts left over 5 mm² to remove.
- **250 large or finely drawn jobs:** round rooms in slabs, oval pools in mosaic, halls with columns out of line, and long corridors. All finished, none in over 40 seconds.
- **Odd input:** options before the room, odd file names, decimal commas, units after a number, UTF-16, the same room twice in one file, an outline traced twice, a hole around the room, and corners with a height. Each was planned, or refused with a clear message.

## 2027-01-06, at 52f1792

One bug, a small one. I found no wrong count, cut or place, and no panic.

### Bug: two pieces in one cell can be numbered from right to left

    echo '{"outline":[[0,0],[100,0],[100,500],[200,500],[200,0],[300,0],[300,603],[0,603]]}' |
      tmp/main - --tile 300x300 --grout 3 --kerf 2 --order floor

A partition splits the tile in row 0 into two strips.

**The right answer:** piece 1 is the left strip, from x = 0 to 100, and comes first. NOTES.md says that pieces are numbered "row by row from the bottom of the grid, and from left to right", and the ticket for `--order floor` says the same.

**What it did:** piece 1 is the right strip, so the list has the installer lay the far side of the partition first. The JSON has the same numbers.

    Piece 1, 100 x 300, from new tile 2
      Lay in row 0, column 0, at (200, 0) (300, 0) (300, 300) (200, 300)
    Piece 2, 100 x 300, from the offcut of tile 2 kept for it from piece 1
      Lay in row 0, column 0, at (100, 300) (0, 300) (0, 0) (100, 0)

A hole does it too. With the same options, and `{"outline":[[0,0],[1000,0],[1000,1000],[0,1000]],"holes":[[[400,250],[500,250],[500,700],[400,700]]]}`, piece 3 is at x = 500 to 603 and piece 4 at x = 303 to 400. Pieces in different cells were always in order.

### For the owner to decide

- **`--order floor` doesn't always cut in the order of the numbers,** as the ticket asks. This is the open question in NOTES.md. In README.md's bathroom, 14 of 64 pieces are cut early, up to 9 wait at once, and piece 40 waits from row -6 to row 2. Every plan that I tried could be followed. Is that acceptable?
- **`Also mark` leaves out a piece's holes.** With `{"outline":[[-173,0],[120,0],[120,300],[-173,300]],"holes":[[[40,130],[80,130],[80,170],[40,170]]]}` and the options above, piece 2's pipe hole first appears as `Cut out the hole (252, 170) ...`. That's measured from the tile's lower left corner, which went with piece 1 and is on the floor by then. Measuring from the offcut's corner would put the hole 172 mm out. It's what the ticket asked for, but should the holes be marked with the rest?
- **`--joints factory` can be slow on a floor that's far under a kilometre long.** README.md names this gap only for wedges of 2 km. The corridor `[[0,0],[100000,-6],[100004,2410],[0,2400]]`, with `--tile 25x25 --grout 2 --kerf 2 --joints factory --skirting 12 --turns 90,180,270`, took 15 seconds, and under 1 with `--joints any`. That was the slowest job that I found. Is it quick enough?

### What I tried

- **48,000 random rooms,** judged by a model of my own. They were combs and stars with holes and covered areas, many with corners on a tile's edge or a few micrometres off it, in tiles from 1 mm to 100 m, with all kinds of angle, grout, kerf, turns and joints. It checked the area in each cell, the count, the turns, that each piece lies on the offcut kept for it, that the blade enters no piece that's still on its stock, that no sawn joint shows, rule 10, and that both orders give the same marks, cuts and places. Only the numbering above failed.
- **Odd input:** negative, huge and repeated options, a byte-order mark, a repeated field, empty rings, a file cut short, a link, a pipe, a folder, the program's own JSON as the room, and a full disk. Each was planned, or refused with a clear message.
- **Large floors:** halls with round columns, pools and corridors in mosaic, a round room with 3,600 corners, and a scanned outline with rough walls.
- The drawing was made for every random room without an error, but I didn't look at it as a picture.
