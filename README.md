# tilenest

This command helps an installer to order and cut floor tile. You give it a room's outline and the tile's size. It tells you how many tiles you need, which tile each piece comes from, how to saw it and where to lay it.

- The **kerf** is the width of tile that the saw's blade destroys.
- An **offcut** is what's left of a tile after a piece is cut from it. The plan reuses one only if the next piece fits with room for the kerf, face up, and turned in a way that you allow.
- A **factory edge** is an edge that the tile came with. It's neater than a sawn one, so you can ask for it at every joint that shows.

The next section is all that you need for a first plan. The last one has the [options, and the finer rules and limits](#finer-rules-and-limits).

## Planning a room

First list the corners of the room, and of any holes for columns or pipes, in a JSON file. Lengths are in millimetres. Seen from above, x runs right and y runs up. This is a cupboard of 700 by 400 mm, with a hole for a pipe:

    cat > room.json <<'END'
    {
      "outline": [[0, 0], [700, 0], [700, 400], [0, 400]],
      "holes": [[[640, 130], [670, 130], [670, 160], [640, 160]]]
    }
    END

Then build the program, and give it the tile's size, the grout gap and the kerf. This tile has no pattern, so `--turns` lets a piece be turned any way.

    stet build
    tmp/main room.json --tile 300x300 --grout 3 --kerf 2 --turns 90,180,270

It prints this plan:

    Tiles needed: 4 (2 whole, 2 to cut)
    Cut pieces: 4 (2 from offcuts)
    Tile laid: 0.27 m² of 0.36 m² bought

    CUT TILES
    Lengths are in mm. Hold each tile face up, with its pattern the way that a whole tile is laid, and
    mark all of its pieces from its lower left corner before you cut. As you go from the start of a
    line to its end, keep the blade on the right of it.

    Tile 1
      Piece 2, 300 x 97, from the new tile
        Mark (0, 97) (0, 0) (300, 0) (300, 97)
        Saw (300, 97) to (0, 97), and keep the offcut for piece 3
        Lay in row 1, column 0, at (0, 400) (0, 303) (300, 303) (300, 400)
      Piece 3, 300 x 97, from the offcut kept for it from piece 2
        Mark (0, 196) (0, 99) (300, 99) (300, 196)
        Saw (300, 196) to (0, 196), and keep the offcut for piece 1
        Lay in row 1, column 1, at (303, 400) (303, 303) (603, 303) (603, 400)
      Piece 1, 300 x 94, from the offcut kept for it from piece 3
        Mark (300, 198) (300, 292) (0, 292) (0, 198)
        Saw (300, 292) to (0, 292)
        Cut out the hole (160, 228) (130, 228) (130, 258) (160, 258)
        Turn 90° counterclockwise, and lay in row 0, column 2, at (700, 300) (606, 300) (606, 0) (700, 0)

    Tile 2
      Piece 4, 94 x 97, from the new tile
        Mark (94, 97) (0, 97) (0, 0) (94, 0)
        Saw (94, 0) to (94, 300)
        Saw (94, 97) to (0, 97)
        Lay in row 1, column 2, at (700, 400) (606, 400) (606, 303) (700, 303)

    WHOLE TILES
    Tiles 3 to 4: row 0, columns 0 to 1

The first line is the count, which has no allowance for breakage. The tiles to cut are numbered from 1, and the whole tiles follow them.

Take the cut tiles one at a time. Mark all of a tile's pieces, and then make the cuts in the order given. `Mark`, `Saw` and `Cut out` are measured on the tile. `Lay` gives the piece's cell, which is its row and column in the grid, and then its corners in the room.

Add `--format svg > plan.svg` to get a drawing. For a larger room on a slanting grid, try this:

    tmp/main examples/bathroom.json --tile 300x300 --grout 3 --kerf 2 --angle 30 --turns 180

## What's proved, checked and tested

A proof holds for every run that finishes, while a test tries only some rooms. The proofs are about the program's own figures, in whole micrometres. Turning those into text, JSON or a drawing is only tested, and so is the grid's rotation.

**Of the plan, it's proved that:**
- The shape that's marked on a tile is the piece's own, holes and all, and is never flipped or stretched. Turning it by the plan's degrees lines it up with its place in the grid.
- The pieces are numbered row by row and from left to right, even within one cell. If the grid's angle isn't a multiple of 90°, the order within a cell is proved to under 0.004 mm, and it's only tested that the lower of two pieces wins a tie.
- The whole tiles' numbers follow the cut tiles' without a gap or a repeat, and the last is the count.
- With `--joints factory`, you need no more tiles than if every joint edge showed. It's only tested that you need no more than in a run with no skirting and no covered areas.
- A plan is only printed if it passed both checks below, for the room and the options that were read.

**Of cutting one piece from a tile or an offcut, it's proved that:**
- A place that's found for the piece has all of its corners on that tile or offcut.
- No cut's exact line runs through the piece, and the kerf comes out of the waste.
- At a notch, which is an inside corner, the blade's full width stays out of the piece if you stop where the cut says. Where a notch has no stop, the blade enters by less than 0.004 mm.
- With no kerf, every cut is straight, and there's no notch.
- The offcuts all come from that tile or offcut, and are at least a kerf apart from each other.

Putting those cuts together into a plan isn't proved, and neither check below looks at cuts or offcuts. So it's only tested that:
- The plan gives those same cuts, with the right ends and direction, and with stops that are no longer than needed.
- The cuts free the piece and its offcuts, and the blade stays out of the tile's other pieces.
- Each offcut is used once, and the plan names the right one for each piece.

**Of `--order floor`, given which offcut each piece uses, it's proved that:**
- Each piece is cut once, after its offcut exists, and before it's laid.
- The pieces are laid in the order of their numbers.
- If no piece needs a later one's offcut, none is cut early.

Looking up those offcuts in the plan is only tested. So is the rule that no piece is cut sooner than it's needed.

**Two checks are made on every run,** in exact arithmetic, before anything is printed. If either fails, the program stops with an error. It's only tested that a good plan passes.

The first check is of where the pieces lie on their tiles. It's proved that in any plan that passes:
- Every piece is cut exactly once, and its outline lies on its tile.
- The outlines of any two pieces of a tile are at least a kerf apart, all along their edges.
- No piece is turned in a way that `--turns` doesn't allow.
- With `--joints factory`, each joint edge that was found to show is under 0.004 mm from an edge of its tile. Finding the joint edges and which of them show is only tested, and so is that no cut runs along such an edge.

It also checks that no piece lies inside another, and that pieces don't overlap when there's no kerf. That part of it is only tested.

The second check is that the pieces and whole tiles cover the floor exactly, apart from grout. For this, the floor is rounded to micrometres on the grid, and a corner within 0.002 mm of a tile's edge is moved onto it. It's proved that in a plan that passes, no piece reaches into the grout or a neighboring tile's place. That the floor has no gap or overlap rests on the rest of this check, which is only tested.

**The rest is only tested,** on random rooms:
- The JSON plan is judged by a separate model. Its pieces and whole tiles cover the room as it was given, to 0.01 mm, and its count, positions and turns are right.
- A model saw follows that plan, and stops where it says. The cuts can be made in the order given, and in that of `--order floor`. They free each piece and each offcut that's kept, and the blade runs through no piece. With no kerf, every cut goes right across its stock. Trimming a hollow and cutting out a hole aren't modeled.
- With `--joints factory`, a separate model says which edges are joints and which show. The plan lists just the sawn ones, they're all hidden, and the pieces and their places are the same as with `--joints any`.
- The text, in both orders, and the drawing are read back, and show the same plan as the JSON. Each cut in the text shows which way to saw. With `--order floor`, all of a tile's outlines and holes are given before any of its pieces is laid.
- In the drawing, each number and turn mark lies wholly on its own piece and overlaps no other, apart from slivers.
- The quick look that rules out an offcut for a piece never rules out one that a full search could use.
- The room and each option mean the same to the command as to those tests.

Examples test that offcuts are reused where they can be, that pieces with an edge that shows go first, and that bad rooms and options are refused.

`stet prove` runs the proofs, and `stet test --scripts` runs the tests. The command's examples are in src/main.tests, and the model and its judges are in src/testing/.

## Finer rules and limits

### Options

| Option | Meaning |
|-|-|
| `--tile WxH` | The tile's size, from 1 mm to 100 m a side. The width runs along the grid's rows. |
| `--grout MM` | The gap between tiles. |
| `--kerf MM` | The width that the blade destroys, or 0 for a snap cutter. |
| `--angle DEGREES` | How far the grid is turned counterclockwise about its starting point. The default is 0. |
| `--start X,Y` | Where the tile in row 0 and column 0 has its lower left corner. The default is `0,0`. |
| `--turns LIST` | How a piece may be turned between the saw and the floor, in degrees counterclockwise: `180` for a grain, `90,180,270` for plain tile. By default, no piece is turned. |
| `--joints` | `any`, which is the default, lets a sawn edge lie anywhere. `factory` keeps sawn edges out of the joints that show. |
| `--skirting MM` | How far the skirting reaches over the floor, from the room's outline. The default is 0. |
| `--format` | `text`, which is the default, `json`, or `svg` for a drawing of the floor and the cut tiles. |
| `--order` | `tile`, which is the default, lists the cut pieces tile by tile. `floor` lists them row by row. Only the text changes. |

The exit code is 1 for a bad room, 2 for a bad option or an unreadable file, 3 if the plan couldn't be written, 101 if the program caught a mistake of its own, and 102 if it ran out of memory. A closed pipe ends it quietly, with 141.

### The room

Give `-` in place of the file to read the room from standard input. Corners may go either way round, and coordinates go up to 10 km either way. Walls have to stay 0.05 mm apart except where they share a corner, so draw a column that touches a wall as part of the outline.

`holes` is optional. So is `covered`, which lists, in the same way, the outlines of tiled floor that ends up under units or a bath. Those may have inside corners, and may overlap walls, holes and each other. Otherwise each has to be as sound as the room's outline.

### Numbers and order

Pieces are numbered row by row from the bottom of the grid, and from left to right, in every format. Within one cell, they go in the order of their leftmost corners. If those are equally far left, the piece with the lowest such corner comes first. Left and low are the grid's, at any angle.

With `--order floor`, the pieces come in the order of their numbers, under a heading for each row. The count, and each piece's tile, cuts and place, stay the same. A piece names its tile, and one from a new tile lists that tile's other pieces to mark, each followed by its holes.

There's one exception to the order. If a piece needs the offcut of a later one, that one is cut early, just ahead of it, and fetched when you reach it. That's 15 of the bathroom's 64 pieces. With `--order floor` added, the cupboard's plan has these lines:

    Row 0
      Cut piece 2 early, for its offcut, and lay it when you reach it
      Piece 2, 300 x 97, from new tile 1
    ...
        Also mark piece 1 at (300, 198) (300, 292) (0, 292) (0, 198)
        Also mark a hole in piece 1 at (160, 228) (130, 228) (130, 258) (160, 258)
    ...
    Row 1
      Fetch piece 2, which is already cut. Lay in row 1, column 0, at (0, 400) (0, 303) (300, 303) (300, 400)

### Notches

A saw takes out an inside corner as a notch, by two cuts. If the corner is sharper than a right angle, the blade would bite into the piece there, so both cuts stop short. This room has such a corner:

    echo '{"outline": [[0,0], [300,0], [300,102], [100,100], [100,300], [0,300]]}' |
      tmp/main - --tile 300x300 --grout 3 --kerf 2

Its plan has this line:

    Notch (300, 102) to (100, 100) to (100, 300), stopping 0.1 short of the corner

The stop is measured from the corner along each side. It's the kerf divided by the tangent of the notch's angle, rounded up to 0.1 mm. If it's over 1 mm, "Trim what's left to the mark" follows.

### Joints that show

A piece's edge is a *joint edge* if it lies where a whole tile's edge would, unless a wall runs along all of it. A hole's sides are walls too, and `--grout 0` still has joints. A joint edge shows, unless one of these hides it:

- **Skirting,** if both of the edge's ends are within `--skirting` of the same straight wall of the outline. Skirting runs along the outline only, never round a hole, so if a column has skirting, draw that as a covered area. All of the outline counts as skirted, doorways too, so a sawn joint in a doorway may show.
- **A covered area** in the room's file, if all of the edge lies in that one area.

An edge at the limit or on the border is hidden, to 0.01 mm. One that's only partly hidden shows, even if a second area hides the rest.

With `--joints factory`, each joint edge that shows lies along a factory edge of its tile, and the allowed turns may be used for that. Pieces with such an edge are cut first. If the plan with no skirting and no covered areas needs fewer tiles, you get that plan. With `--joints any`, both settings are checked, and then ignored.

The summary counts the joint edges that are sawn, and each is listed before its piece is laid, measured on the tile. In this room, the skirting hides a strip of 12 mm:

    echo '{"outline": [[0,0], [315,0], [315,603], [0,603]]}' |
      tmp/main - --tile 300x300 --grout 3 --kerf 2 --joints factory --skirting 12

Its plan has these lines:

    Sawn edges at joints: 1, all hidden
    ...
        Sawn at a hidden joint (14, 300) to (14, 0)

The drawing shows sawn joint edges in red, on the floor and on the cut tiles, and the covered floor in gray.

### The drawing

`--format svg` draws the floor, and below it each tile that's cut. A piece has its number in both places, and any turn is marked under the number on its tile. They're made small enough to lie wholly on their own piece, so none overlaps another. Zoom in to read a thin piece's. A character is taken to be 0.65 of its font size wide, and as high as its font size.

The limit is a sliver that's everywhere thinner than the line drawn round it. A number never shrinks below 1/200 of its usual size, so a sliver's may spill over and overlap a neighbor's. That line is half a pixel on a cut tile, which is 1.1 mm of a 300 mm tile. On the floor, it's at most 1/120 of the tile's shorter side, or 2.5 mm of that tile.

Outlines are drawn to 0.01 pixels, which is 3 mm on a floor that's 200 m square. A piece that's thinner than that may be drawn as a line, with its number at its true place.

### The JSON plan

It has `tile_count`, `cut_tiles` and `whole_tiles`. Each of the `whole_tiles` is a run in one `row`, from `first_column` to `last_column`, numbered from `first_tile`. Each of the `cut_tiles` has its number, `tile`, and its `pieces` in the order to cut them:

| Field | Meaning |
|-|-|
| `piece` | Its number. |
| `from_offcut_of` | The piece whose offcut it uses. It's left out for a new tile. |
| `cuts` | Each has a `path`, with the blade on its right, and `offcut_for` if a later piece needs what falls away. A path with three points is a notch, with its true corner in the middle. A sharp one has `stop_short`, which is how far before the corner both of its cuts end. |
| `on_tile` | Its `outline` and `holes`, from the tile's lower left corner. |
| `sawn_joints` | With `--joints factory`, both ends of each joint edge that's not on a factory edge, in the outline's order and direction, on the tile. It's left out if there are none. |
| `turn` | The degrees to turn it counterclockwise, besides the grid's angle. |
| `row`, `column`, `on_floor` | Where it goes: its cell, and the same corners in the room's coordinates. |

### Precision

Every length that you give is first rounded to 0.001 mm. For the tile and the grout that adds up along a row: a gap of 1.5875 mm is laid as 1.588, which comes to 0.2 mm over 400 tiles.

With those lengths, a piece's edges are within 0.01 mm of their true places. JSON gives lengths to 0.001 mm, and the text to 0.1 mm. Even so, a straight cut in the text points within 2° of its true direction.

### Packing

The packing is approximate, so a cleverer plan may save a few tiles. The largest pieces go first, each onto the smallest offcut that takes it. Offcuts come from straight cuts across the stock, and from at most one notch in each piece. Any other hollow gets a straight cut across its mouth, and is then trimmed. What's trimmed, or comes out of a hole, is waste. A snap cutter can't stop at a corner, so with `--kerf 0` every hollow is done that way.

### Time and memory

A hall of 200 m by 200 m with 432 round columns, in 300 mm tile, takes about 0.2 seconds, in either order. The SVG draws every tile, so for that hall it's over 50 MB.

With `--joints factory`, skirting and a hundred covered areas, the hall takes under a second at most angles. So does a corridor of 500 m by 3 m that's out of square, in 100 mm tile that runs along it, from any of the starting points that were tried.

What's still slow is a long, slanting wall whose offcuts go unused. No two are alike, and each piece is compared with them all, so the time grows with the square of the cut pieces:
- With `--joints factory`, most offcuts lose the edge that's needed. At 2 km, that corridor has 37,000 pieces and takes 4 seconds, or 17 if none may be turned, where `--joints any` takes 0.5. At 5 km it takes 30 seconds, or over a minute.
- With `--joints any`, it happens if offcuts are the wrong shape and can't be turned. A wedge of 2 km by 1.1 km, in 300 mm tile, has 10,000 pieces and takes 5 seconds. The corridor of 500 m takes 3 with `--angle 45`.

No job is refused for its size, so one that's large enough can run out of memory:
- Text or JSON takes about 1 KB for each cut piece. That's under 20 MB for the hall, and 300 MB for the largest room, 20 km square, in 300 mm tile that's square to the walls. With `--order floor`, that room's text takes 340 MB.
- The SVG also takes about 400 bytes for every tile. That's 180 MB for the hall, and 630 MB for a floor that's 400 m square.
- A piece with very many corners takes more: 30 MB for a round one with 1,000, and about 750 MB with 5,000.
