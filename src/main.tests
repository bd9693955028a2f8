// These tests run the real main on a simulated machine.
import server/scenarios { CommandResult, run_command, start_command }
import ./jobs { Corners, Sample }

const closet = `{"outline": [[0, 0], [1000, 0], [1000, 300], [0, 300]]}`

const closet_plan: Str = embed "../test/closet.txt"
const alcove: Str = embed "../test/alcove.json"
const alcove_plan: Str = embed "../test/alcove.txt"
const sizes = "--tile 300x300 --grout 0 --kerf 2"

fn with_tool(scene: fn()) {
  scenarios.run(main, autostart: false, files: [("closet.json", closet)], scene)
}

test "the room comes from a file or from standard input" with scenarios {
  with_tool(() => {
    expect run_command("closet.json {sizes}") == CommandResult { stdout: closet_plan }
    expect run_command("- {sizes}", input: closet) == run_command("closet.json {sizes}")
  })
}

test "a room that's missing or wrong is reported" with scenarios {
  with_tool(() => {
    expect run_command("x {sizes}")
      == CommandResult { exit_code: 2, stderr: "tilenest: \"x\": no such file or folder\n" }
    expect run_command("- {sizes}", input: `{"outline": []}`) == CommandResult {
      exit_code: 1,
      stderr: "tilenest: bad room: the outline needs three corners that aren't in line\n",
    }

    expect run_command("- {sizes}", input: `{"outline": [[0]]}`).exit_code == 1
  })
}

test "the grid's angle and starting point may be negative" with scenarios {
  with_tool(() => {
    expect run_command("closet.json {sizes} --angle -90 --start -100,0").stdout
      .contains("(2 whole, 2 to cut)")
  })
}

test "pieces are only turned if --turns allows it" with scenarios {
  // This needs a 90 mm strip along the right wall, another along the top, and a small square.
  room = `{"outline": [[0, 0], [390, 0], [390, 390], [0, 390]]}`
  with_tool(() => {
    expect run_command("- {sizes}", input: room).stdout.contains("Tiles needed: 3")
    expect run_command("- {sizes} --turns 180", input: room).stdout.contains("Tiles needed: 3")
    expect run_command("- {sizes} --turns 90,180", input: room).stdout.contains("Tiles needed: 2")
  })
}

test "sizes are rounded to 0.001 mm before the grid is laid" with scenarios {
  // With a gap of just 1/16 inch, the last piece would begin at 9985.4.
  room = `{"outline": [[0, 0], [10000, 0], [10000, 25.4], [0, 25.4]]}`
  with_tool(() => {
    expect run_command("- --tile 25.4x25.4 --grout 1.5875 --kerf 2", input: room).stdout
      .contains("column 370, at (10000, 25.4) (9985.6, 25.4)")
  })
}

// Writes a sample out as an installer would give it.
fn room_file(sample: Sample) -> Text {
  rings = sample.job().rings
  covered = if sample.skirting is none {
    ""
  } else {
    ", \"covered\": {json.encode(sample.job().covered)}"
  }

  "\{\"outline\": {json.encode(rings[0])}, \"holes\": {json.encode(copy rings[1..])}{covered}}"
}

fn options_for(sample: Sample) -> Text {
  job = sample.job()
  turns = ["0"] + sample.rules.turns.map(turn => "{turn.degrees}")
  "--tile {job.width}x{job.height} --grout {job.grout} --kerf {F64(sample.rules.kerf) / 1000}"
    + " --angle {job.degrees} --start {job.start.0},{job.start.1} --turns {turns.join(",")}"
    + if sample.skirting is none { "" } else { " --joints factory --skirting {job.skirting}" }
}

test "the room and every option reach the plan as they were given" (
  seed: u64,
  corners: Corners,
  format: Format,
  order: Order,
) with scenarios {
  sample = each(jobs.sample(seed, corners), jobs.factory_sample(seed, corners))
  stdout = match format {
    :text => text_report.render(sample.plan(), order)
    :json => json_report.render(sample.plan())
    :svg => svg_report.render(sample.plan(), sample.room)
  }

  arguments = "- {options_for(sample)} --format {format.name} --order {order.name}"
  with_tool(() => {
    expect run_command(arguments, input: room_file(sample)) == CommandResult { stdout }
  })
}

test "a bad option is refused by name" with scenarios {
  (arguments, name) = each(
    ("--grout 0 --kerf 2 --tile 300", "--tile"),
    ("--grout 0 --kerf 2 --tile 0.3x0.3", "--tile"),
    ("--grout 0 --kerf 2 --tile 300x100001", "--tile"),
    ("--tile 300x300 --kerf 2", "--grout"),
    ("--tile 300x300 --kerf 2 --grout -1", "--grout"),
    ("--tile 300x300 --kerf 2 --grout nan", "--grout"),
    ("--tile 300x300 --grout 0", "--kerf"),
    ("--tile 300x300 --grout 0 --kerf -2", "--kerf"),
    ("{sizes} --angle inf", "--angle"),
    ("{sizes} --start 1e9,0", "--start"),
    ("{sizes} --turns 90,45", "--turns"),
    ("{sizes} --joints sawn", "--joints"),
    ("{sizes} --joints factory --skirting 100001", "--skirting"),
    ("{sizes} --joints any --skirting -1", "--skirting"),
    ("{sizes} --order size", "--order"),
  )
  with_tool(() => {
    refused = run_command("closet.json {arguments}")
    expect refused.exit_code == 2 and refused.stdout == "" and refused.stderr.contains(name)
  })
}

test "--format json prints the whole plan" with scenarios {
  with_tool(() => {
    expect run_command("closet.json {sizes} --format json").stdout
      == [
        `{"tile_count":4,"cut_tiles":[{"tile":1,"pieces":[{"piece":1,`,
        `"cuts":[{"path":[[100,0],[100,300]]}],`,
        `"on_tile":{"outline":[[100,300],[0,300],[0,0],[100,0]],"holes":[]},`,
        `"turn":0,"column":3,"row":0,`,
        `"on_floor":{"outline":[[1000,300],[900,300],[900,0],[1000,0]],"holes":[]}}]}],`,
        `"whole_tiles":[{"first_tile":2,"row":0,"first_column":0,"last_column":2}]}`,
        "\n",
      ].join("")
  })
}

test "the plan explains offcuts, turns, notches and holes" with scenarios {
  with_tool(() => {
    expect run_command("- --tile 300x300 --grout 3 --kerf 2 --turns 90", input: alcove)
      == CommandResult { stdout: alcove_plan }
  })
}

test "a sliver is planned, and its width isn't shown as 0" with scenarios {
  room = `{"outline": [[0, 0], [300.02, 0], [300.02, 300], [0, 300]]}`
  with_tool(() => {
    expect run_command("- {sizes}", input: room).stdout
      .contains("Piece 1, 0.02 x 300, from the new tile")
  })
}

test "the cut for a tiny chip off a corner has two different ends" with scenarios {
  room = `{"outline": [[0, 0], [300, 0], [300, 299.96], [299.96, 300], [0, 300]]}`
  with_tool(() => {
    printed = run_command("- {sizes}", input: room).stdout
    [cut] = printed.lines().filter_map(line => line.strip_prefix("    Saw ")) else panic("one cut")
    (start, end) = cut.cut_text(" to ")
    expect end is some(other) and other != start
  })
}

test "a hollow that isn't a simple notch is trimmed last" with scenarios {
  room = `{"outline": [[0,0], [300,0], [300,300], [200,300], [200,99], [99,99], [99,300], [0,300]]}`
  with_tool(() => {
    expect run_command("- {sizes}", input: room).stdout
      .contains("\n    Trim what's left to the mark\n")
  })
}

test "a reader that goes away ends the tool quietly" with scenarios {
  with_tool(() => {
    process = start_command("closet.json {sizes}")
    process.close_output()
    expect process.wait_for_exit(1m) == 141
  })
}

// Plans a room in 300 mm tile, with 3 mm of grout.
fn plan_for(outline: Str, options: Str) -> Text {
  room = "\{\"outline\": {outline}}"
  ran = run_command("- --tile 300x300 --grout 3 {options}", input: room)
  expect ran.exit_code == 0 and ran.stderr == ""
  ran.stdout
}

// The text of a plan that has no whole tiles.
fn plan_text(summary: Str, tiles: Str) -> Text {
  """
    {summary}

    CUT TILES
    Lengths are in mm. Hold each tile face up, with its pattern the way that a whole tile is laid, and
    mark all of its pieces from its lower left corner before you cut. As you go from the start of a
    line to its end, keep the blade on the right of it.

    {tiles}

    """
}

test "with a snap cutter, a notch is waste, so the next piece takes a new tile" with scenarios {
  outline = "[[0,0], [453,0], [453,100], [100,100], [100,300], [0,300]]"
  summary = """
    Tiles needed: 2 (0 whole, 2 to cut)
    Cut pieces: 2 (0 from offcuts)
    Tile laid: 0.07 m² of 0.18 m² bought
    """
  tiles = """
    Tile 1
      Piece 1, 300 x 300, from the new tile
        Mark (100, 100) (100, 300) (0, 300) (0, 0) (300, 0) (300, 100)
        Saw (300, 100) to (100, 300)
        Trim what's left to the mark
        Lay in row 0, column 0, at (100, 100) (100, 300) (0, 300) (0, 0) (300, 0) (300, 100)

    Tile 2
      Piece 2, 150 x 100, from the new tile
        Mark (150, 100) (0, 100) (0, 0) (150, 0)
        Saw (300, 100) to (0, 100)
        Saw (150, 0) to (150, 100)
        Lay in row 0, column 1, at (453, 100) (303, 100) (303, 0) (453, 0)
    """
  with_tool(() => {
    expect plan_for(outline, "--kerf 0") == plan_text(summary, tiles)
  })
}

test "with a snap cutter, what falls away across a notch's mouth is reused" with scenarios {
  outline = "[[0,0], [353,0], [353,100], [100,100], [100,300], [0,300]]"
  summary = """
    Tiles needed: 1 (0 whole, 1 to cut)
    Cut pieces: 2 (1 from offcuts)
    Tile laid: 0.06 m² of 0.09 m² bought
    """
  tiles = """
    Tile 1
      Piece 1, 300 x 300, from the new tile
        Mark (100, 100) (100, 300) (0, 300) (0, 0) (300, 0) (300, 100)
        Saw (300, 100) to (100, 300), and keep the offcut for piece 2
        Trim what's left to the mark
        Lay in row 0, column 0, at (100, 100) (100, 300) (0, 300) (0, 0) (300, 0) (300, 100)
      Piece 2, 50 x 100, from the offcut kept for it from piece 1
        Mark (300, 250) (250, 250) (250, 150) (300, 150)
        Saw (250, 300) to (250, 150)
        Saw (300, 250) to (250, 250)
        Saw (250, 150) to (300, 150)
        Lay in row 0, column 1, at (353, 100) (303, 100) (303, 0) (353, 0)
    """
  with_tool(() => {
    expect plan_for(outline, "--kerf 0") == plan_text(summary, tiles)
  })
}

test "a notch that's barely out of square is sawn short of its corner, and reused" with scenarios {
  outline = "[[0,0], [453,0], [453,102], [300,102], [100,100], [100,300], [0,300]]"
  summary = """
    Tiles needed: 1 (0 whole, 1 to cut)
    Cut pieces: 2 (1 from offcuts)
    Tile laid: 0.07 m² of 0.09 m² bought
    """
  tiles = """
    Tile 1
      Piece 1, 300 x 300, from the new tile
        Mark (100, 100) (100, 300) (0, 300) (0, 0) (300, 0) (300, 102)
        Notch (300, 102) to (100, 100) to (100, 300), stopping 0.1 short of the corner, and keep the offcut for piece 2
        Lay in row 0, column 0, at (100, 100) (100, 300) (0, 300) (0, 0) (300, 0) (300, 102)
      Piece 2, 150 x 102, from the offcut kept for it from piece 1
        Mark (300, 300) (150, 300) (150, 198) (300, 198)
        Saw (102, 198) to (300, 198)
        Saw (150, 300) to (150, 198)
        Lay in row 0, column 1, at (453, 102) (303, 102) (303, 0) (453, 0)
    """
  with_tool(() => {
    expect plan_for(outline, "--kerf 2") == plan_text(summary, tiles)
  })
}

test "the JSON gives the stop straight after the path" with scenarios {
  outline = "[[0,0], [453,0], [453,102], [300,102], [100,100], [100,300], [0,300]]"
  lines = [
    `{"tile_count":1,"cut_tiles":[{"tile":1,"pieces":[{"piece":1,`,
    `"cuts":[{"path":[[300,102],[100,100],[100,300]],"stop_short":0.1,"offcut_for":2}],`,
    `"on_tile":{"outline":[[100,100],[100,300],[0,300],[0,0],[300,0],[300,102]],"holes":[]},`,
    `"turn":0,"column":0,"row":0,`,
    `"on_floor":{"outline":[[100,100],[100,300],[0,300],[0,0],[300,0],[300,102]],"holes":[]}},`,
    `{"piece":2,"from_offcut_of":1,`,
    `"cuts":[{"path":[[102,198],[300,198]]},{"path":[[150,300],[150,198]]}],`,
    `"on_tile":{"outline":[[300,300],[150,300],[150,198],[300,198]],"holes":[]},`,
    `"turn":0,"column":1,"row":0,`,
    `"on_floor":{"outline":[[453,102],[303,102],[303,0],[453,0]],"holes":[]}}]}],`,
    `"whole_tiles":[]}`,
  ]
  with_tool(() => {
    expect plan_for(outline, "--kerf 2 --format json") == lines.join("") + "\n"
  })
}

test "a square notch has no stop" with scenarios {
  outline = "[[0,0], [453,0], [453,100], [100,100], [100,300], [0,300]]"
  lines = [
    `{"tile_count":1,"cut_tiles":[{"tile":1,"pieces":[{"piece":1,`,
    `"cuts":[{"path":[[300,100],[100,100],[100,300]],"offcut_for":2}],`,
    `"on_tile":{"outline":[[100,100],[100,300],[0,300],[0,0],[300,0],[300,100]],"holes":[]},`,
    `"turn":0,"column":0,"row":0,`,
    `"on_floor":{"outline":[[100,100],[100,300],[0,300],[0,0],[300,0],[300,100]],"holes":[]}},`,
    `{"piece":2,"from_offcut_of":1,`,
    `"cuts":[{"path":[[300,202],[102,202]]},{"path":[[252,102],[252,202]]}],`,
    `"on_tile":{"outline":[[252,202],[102,202],[102,102],[252,102]],"holes":[]},`,
    `"turn":0,"column":1,"row":0,`,
    `"on_floor":{"outline":[[453,100],[303,100],[303,0],[453,0]],"holes":[]}}]}],`,
    `"whole_tiles":[]}`,
  ]
  with_tool(() => {
    expect plan_for(outline, "--kerf 2 --format json") == lines.join("") + "\n"
  })
}

test "a stop of over 1 mm is followed by a trim" with scenarios {
  outline = "[[0,0], [300,0], [300,250], [100,100], [250,300], [0,300]]"
  summary = """
    Tiles needed: 1 (0 whole, 1 to cut)
    Cut pieces: 1 (0 from offcuts)
    Tile laid: 0.08 m² of 0.09 m² bought
    """
  tiles = """
    Tile 1
      Piece 1, 300 x 300, from the new tile
        Mark (100, 100) (250, 300) (0, 300) (0, 0) (300, 0) (300, 250)
        Notch (300, 250) to (100, 100) to (250, 300), stopping 6.9 short of the corner
        Trim what's left to the mark
        Lay in row 0, column 0, at (100, 100) (250, 300) (0, 300) (0, 0) (300, 0) (300, 250)
    """
  with_tool(() => {
    expect plan_for(outline, "--kerf 2") == plan_text(summary, tiles)
  })
}

test "a stop of under 1 mm needs no trim" with scenarios {
  outline = "[[0,0], [300,0], [300,150], [100,100], [100,300], [0,300]]"
  summary = """
    Tiles needed: 1 (0 whole, 1 to cut)
    Cut pieces: 1 (0 from offcuts)
    Tile laid: 0.06 m² of 0.09 m² bought
    """
  tiles = """
    Tile 1
      Piece 1, 300 x 300, from the new tile
        Mark (100, 100) (100, 300) (0, 300) (0, 0) (300, 0) (300, 150)
        Notch (300, 150) to (100, 100) to (100, 300), stopping 0.8 short of the corner
        Lay in row 0, column 0, at (100, 100) (100, 300) (0, 300) (0, 0) (300, 0) (300, 150)
    """
  with_tool(() => {
    expect plan_for(outline, "--kerf 3") == plan_text(summary, tiles)
  })
}

test "a notch is passed over if the stop leaves nothing to saw" with scenarios {
  outline = "[[0,0], [300,0], [300,299], [100,100], [299,300], [0,300]]"
  summary = """
    Tiles needed: 1 (0 whole, 1 to cut)
    Cut pieces: 1 (0 from offcuts)
    Tile laid: 0.09 m² of 0.09 m² bought
    """
  tiles = """
    Tile 1
      Piece 1, 300 x 300, from the new tile
        Mark (100, 100) (299, 300) (0, 300) (0, 0) (300, 0) (300, 299)
        Saw (301.3, 297.7) to (297.7, 301.3)
        Trim what's left to the mark
        Lay in row 0, column 0, at (100, 100) (299, 300) (0, 300) (0, 0) (300, 0) (300, 299)
    """
  with_tool(() => {
    expect plan_for(outline, "--kerf 2") == plan_text(summary, tiles)
  })
}

test "a trim is called for once, by a stop of over 1 mm or by another hollow" with scenarios {
  // The notch's tangent is 2, and the other hollow is a slot in the left side.
  notch = "[0,0], [300,0], [300,200], [100,100], [100,300], [0,300]"
  slot = ", [0,60], [20,60], [20,40], [0,40]"
  (outline, kerf, stop, trims) = each(
    ("[{notch}]", "2", "1", 0),
    ("[{notch}]", "2.001", "1.1", 1),
    ("[{notch}{slot}]", "2", "1", 1),
    ("[{notch}{slot}]", "2.001", "1.1", 1),
  )
  with_tool(() => {
    printed = plan_for(outline, "--kerf {kerf}")
    expect printed.contains("to (100, 300), stopping {stop} short of the corner\n")
    expect printed.count("Trim what's left to the mark") == trims
  })
}

test "a covered area that crosses itself makes a bad room" with scenarios {
  room = `{"outline": [[0,0], [353,0], [353,906], [0,906]], "covered": [`
    + `[[303,-50], [400,-50], [400,450], [303,450]], [[0,0], [200,200], [200,0], [0,200]]]}`
  with_tool(() => {
    expect run_command("- --tile 300x300 --grout 3 --kerf 2", input: room) == CommandResult {
      exit_code: 1,
      stderr: "tilenest: bad room: covered area 2 crosses or comes within 0.05 mm of itself, on the wall from (0, 0)\n",
    }
  })
}

// Plans a room in 300 mm tile, with 3 mm of grout and a 2 mm kerf.
fn expect_plan(room: Str, options: Str, stdout: Str) {
  with_tool(() => {
    expect run_command("- --tile 300x300 --grout 3 --kerf 2 {options}", input: room)
      == CommandResult { stdout }
  })
}

const turned_strips_plan: Str = embed "../test/joints/turned_strips.txt"

test "a tile gives two strips with a factory edge, if one may be turned" with scenarios {
  room = `{"outline": [[0,0], [353,0], [353,906], [0,906]]}`
  expect_plan(room, "--turns 180 --joints factory", turned_strips_plan)
}

const shared_edge_plan: Str = embed "../test/joints/shared_edge.txt"

test "two pieces can share one factory edge" with scenarios {
  room = `{"outline": [[0,0], [100,0], [100,353], [0,353]]}`
  expect_plan(room, "--joints factory", shared_edge_plan)
}

const diagonal_plan: Str = embed "../test/joints/diagonal.txt"

test "pieces on a diagonal grid are turned to get their factory edges" with scenarios {
  room = `{"outline": [[0,0], [400,0], [400,250], [0,250]]}`
  expect_plan(room, "--angle 45 --start 200,0 --turns 90,180,270 --joints factory", diagonal_plan)
}

const skirting_plan: Str = embed "../test/joints/skirting.txt"

test "a sawn edge may lie at a joint that the skirting hides, and is listed" with scenarios {
  room = `{"outline": [[0,0], [315,0], [315,603], [315.1,906], [0,906]]}`
  expect_plan(room, "--joints factory --skirting 12", skirting_plan)
}

const hatch_plan: Str = embed "../test/joints/hatch.txt"

test "the joints beside a hatch show, so they get factory edges" with scenarios {
  room = `{"outline": [[0,0], [1209,0], [1209,1512], [0,1512]],`
    + ` "holes": [[[313,303], [603,303], [603,1209], [313,1209]]]}`
  expect_plan(room, "--joints factory --skirting 12", hatch_plan)
}

const hatch_and_wall_plan: Str = embed "../test/joints/hatch_and_wall.txt"

test "skirting hides a strip's joint along the outline, but not beside a hatch" with scenarios {
  room = `{"outline": [[0,0], [1222,0], [1222,906], [0,906]],`
    + ` "holes": [[[313,303], [603,303], [603,603], [313,603]]]}`
  expect_plan(room, "--joints factory --skirting 12", hatch_and_wall_plan)
}

const covered_plan: Str = embed "../test/joints/covered.json"

test "a sawn edge may lie in a covered area, and the JSON lists it" with scenarios {
  room = `{"outline": [[0,0], [353,0], [353,906], [0,906]],`
    + ` "covered": [[[303,-50], [400,-50], [400,450], [303,450]]]}`
  expect_plan(room, "--joints factory --format json", covered_plan)
}

const notch_plan: Str = embed "../test/joints/notch.txt"

test "the plan with nothing covered is given if it needs fewer tiles" with scenarios {
  room = `{"outline": [[0,0], [453,0], [453,100], [100,100], [100,300], [0,300]],`
    + ` "covered": [[[0,0], [300,0], [300,300], [0,300]]]}`
  expect_plan(room, "--turns 180 --joints factory", notch_plan)
}

const ignored_plan: Str = embed "../test/joints/ignored.txt"

test "with --joints any, skirting and covered areas are ignored" with scenarios {
  room = `{"outline": [[0,0], [353,0], [353,906], [0,906]],`
    + ` "covered": [[[303,-50], [400,-50], [400,450], [303,450]]]}`
  expect_plan(room, "--joints any --skirting 12", ignored_plan)
}

const turned_rows_plan: Str = embed "../test/order/turned_rows.txt"

test "--order floor lists the pieces row by row, and names their tiles" with scenarios {
  room = `{"outline": [[0,0], [353,0], [353,906], [0,906]]}`
  expect_plan(room, "--turns 180 --joints factory --order floor", turned_rows_plan)
}

const both_ends_plan: Str = embed "../test/order/both_ends.txt"

test "a row's pieces share one heading, which may be negative" with scenarios {
  room = `{"outline": [[0,0], [583,0], [583,603], [0,603]]}`
  expect_plan(room, "--start 180,303 --order floor", both_ends_plan)
}

const skipped_row_plan: Str = embed "../test/order/skipped_row.txt"

test "a row with no cut pieces has no heading, and tiles keep their numbers" with scenarios {
  room = `{"outline": [[0,0],[503,0],[503,300],[300,300],[300,606],[383,606],[383,906],[0,906]],`
    + ` "holes": [[[100,700],[160,700],[160,760],[100,760]]]}`
  expect_plan(room, "--order floor", skipped_row_plan)
}

const also_marked_plan: Str = embed "../test/order/also_marked.txt"

test "a new tile's other pieces are all marked with its first" with scenarios {
  room = `{"outline": [[0,0], [315,0], [315,906], [0,906]]}`
  expect_plan(room, "--joints factory --skirting 12 --order floor", also_marked_plan)
}

const marked_hole_plan: Str = embed "../test/order/marked_hole.txt"

test "a later piece's hole is marked with the tile's first piece" with scenarios {
  room = `{"outline": [[-173,0], [120,0], [120,300], [-173,300]],`
    + ` "holes": [[[40,130], [80,130], [80,170], [40,170]]]}`
  expect_plan(room, "--order floor", marked_hole_plan)
}

const marked_holes_plan: Str = embed "../test/order/marked_holes.txt"

test "each hole is marked straight after its piece, in the order that it's cut out" with scenarios {
  room = `{"outline": [[0,0], [90,0], [90,906], [0,906]], "holes": [`
    + `[[30,400], [60,400], [60,430], [30,430]], [[30,500], [60,500], [60,530], [30,530]],`
    + ` [[30,100], [60,100], [60,130], [30,130]]]}`
  expect_plan(room, "--order floor", marked_holes_plan)
}

const marked_hole_early_plan: Str = embed "../test/order/marked_hole_early.txt"

test "a hole is marked with a first piece that's cut early" with scenarios {
  room = `{"outline": [[-123,0], [170,0], [170,300], [-123,300]],`
    + ` "holes": [[[-80,130], [-40,130], [-40,170], [-80,170]]]}`
  expect_plan(room, "--order floor", marked_hole_early_plan)
}

const all_whole_plan: Str = embed "../test/order/all_whole.txt"

test "with no cut pieces, --order floor has no section for them" with scenarios {
  room = `{"outline": [[0,0], [603,0], [603,300], [0,300]]}`
  expect_plan(room, "--order floor", all_whole_plan)
}

const unchanged_plan: Str = embed "../test/order/unchanged.json"

test "--order floor leaves the JSON as it is" with scenarios {
  room = `{"outline": [[0,0], [353,0], [353,603], [0,603]]}`
  expect_plan(room, "--format json --order floor", unchanged_plan)
}

const by_tile_plan: Str = embed "../test/order/by_tile.txt"

test "--order tile goes tile by tile" with scenarios {
  room = `{"outline": [[0,0], [353,0], [353,603], [0,603]]}`
  expect_plan(room, "--order tile", by_tile_plan)
}

const cut_early_plan: Str = embed "../test/order/cut_early.txt"

test "a piece is cut early if an earlier row needs its offcut" with scenarios {
  room = `{"outline": [[0,0], [100,0], [100,301], [177,301], [177,603], [0,603]]}`
  expect_plan(room, "--order floor", cut_early_plan)
}

const partition_plan: Str = embed "../test/numbers/partition.txt"

test "a split tile's pieces are numbered from left to right" with scenarios {
  room = `{"outline": [[0,0], [80,0], [80,500], [200,500], [200,0], [300,0], [300,603], [0,603]]}`
  expect_plan(room, "--order floor", partition_plan)
}

// A partition runs in from the left wall.
const two_stalls =
  `{"outline": [[0,0], [603,0], [603,300], [0,300], [0,180], [500,180], [500,80], [0,80]]}`

const turned_grid_plan: Str = embed "../test/numbers/turned_grid.txt"

test "left is the grid's, when it's turned" with scenarios {
  expect_plan(two_stalls, "--angle 90 --start 603,0", turned_grid_plan)
}

const equally_left_plan: Str = embed "../test/numbers/equally_left.txt"

test "of two pieces that are equally far left, the lower comes first" with scenarios {
  expect_plan(two_stalls, "", equally_left_plan)
}

test "--help gives --order and its choices" with scenarios {
  with_tool(() => {
    expect run_command("--help").stdout
      .lines()
      .any(line => line.contains("--order") and line.contains("tile, floor"))
  })
}
