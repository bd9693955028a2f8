// These tests run the real main on a simulated machine. They're grouped by subject, and each
// subject's plans are in a folder of test/plans/.
//
// To test that a room gives a plan, save the plan there, and compare `plan_for` with `saved_plan`.
// `run` is for a command that prints no plan.
import server/scenarios { CommandResult, run_command, start_command }
import ./testing/samples { Corners, Sample }

const usual_sizes = "--tile 300x300 --grout 3 --kerf 2"
const no_grout = "--tile 300x300 --grout 0 --kerf 2"
const closet = `{"outline": [[0, 0], [1000, 0], [1000, 300], [0, 300]]}`
const saved_plans = embed "../test/plans/"

fn run(arguments: Str, input: Str = "", files: [(Str, [u8])] = []) -> CommandResult {
  var ran = CommandResult {}
  scenarios.run(main, autostart: false, files: files, () => { ran = run_command(arguments, input) })
  ran
}

// Returns what the command prints for a room, and expects it to succeed with no message.
fn plan_for(room: Str, options: Str = "", sizes: Str = usual_sizes, file: Str = "-") -> Text {
  arguments = "{file} {sizes} {options}"
  ran = if file == "-" {
    run(arguments, input: room)
  } else {
    run(arguments, files: [(file, room)])
  }

  expect ran == CommandResult { stdout: ran.stdout }
  ran.stdout
}

fn saved_plan(name: Str) -> Text {
  saved = saved_plans.first_where(file => file.0 == name) else panic("test/plans/ has no {name}")
  saved.1.utf8() else panic("a plan is text")
}

// ---- The room: where it comes from, and when it's refused ----

test "the room comes from a file or from standard input" with scenarios {
  file = each("closet.json", "-")
  expect plan_for(closet, sizes: no_grout, file: file) == saved_plan("rooms/closet.txt")
}

test "a room in a named file is planned in oblong tile" with scenarios {
  room = `{"outline": [[0,0], [703,0], [703,383], [0,383]]}`
  expect plan_for(room, "--turns 90", "--tile 600x300 --grout 3 --kerf 2", "room.json")
    == saved_plan("rooms/oblong_tile.txt")
}

test "a missing file is reported by name" with scenarios {
  file = each("x", "missing.json")
  expect run("{file} {usual_sizes}")
    == CommandResult { exit_code: 2, stderr: "tilenest: \"{file}\": no such file or folder\n" }
}

test "an outline that's empty or malformed makes a bad room" with scenarios {
  expect run("- {no_grout}", input: `{"outline": []}`) == CommandResult {
    exit_code: 1,
    stderr: "tilenest: bad room: the outline needs three corners that aren't in line\n",
  }

  expect run("- {no_grout}", input: `{"outline": [[0]]}`).exit_code == 1
}

test "a hole outside the outline makes a bad room" with scenarios {
  room = `{"outline": [[0,0], [600,0], [600,600], [0,600]],`
    + ` "holes": [[[100,100], [150,100], [150,150]], [[700,100], [750,100], [750,150]]]}`
  expect run("- {usual_sizes}", input: room)
    == CommandResult { exit_code: 1, stderr: "tilenest: bad room: hole 2 is outside the outline\n" }
}

test "a covered area that crosses itself makes a bad room" with scenarios {
  room = `{"outline": [[0,0], [353,0], [353,906], [0,906]], "covered": [`
    + `[[303,-50], [400,-50], [400,450], [303,450]], [[0,0], [200,200], [200,0], [0,200]]]}`
  expect run("- {usual_sizes}", input: room) == CommandResult {
    exit_code: 1,
    stderr: "tilenest: bad room: covered area 2 crosses or comes within 0.05 mm of itself, on the wall from (0, 0)\n",
  }
}

// ---- The options ----

test "--help gives --order and its choices" with scenarios {
  expect run("--help").stdout
    .lines()
    .any(line => line.contains("--order") and line.contains("tile, floor"))
}

test "a bad option is refused by name" with scenarios {
  (arguments, name) = each(
    ("--grout 0 --kerf 2 --tile 300", "--tile"),
    ("--grout 0 --kerf 2 --tile 0.3x0.3", "--tile"),
    ("--grout 0 --kerf 2 --tile 300x100001", "--tile"),
    ("--tile 300x300 --kerf 2", "--grout"),
    ("--tile 300x300 --kerf 2 --grout -1", "--grout"),
    ("--tile 300x300 --kerf 2 --grout nan", "--grout"),
    ("--tile 300x300 --grout 0", "--kerf"),
    ("--tile 300x300 --grout 0 --kerf -2", "--kerf"),
    ("{no_grout} --angle inf", "--angle"),
    ("{no_grout} --start 1e9,0", "--start"),
    ("{no_grout} --turns 90,45", "--turns"),
    ("{no_grout} --joints sawn", "--joints"),
    ("{no_grout} --joints factory --skirting 100001", "--skirting"),
    ("{no_grout} --joints any --skirting -1", "--skirting"),
    ("{no_grout} --order size", "--order"),
  )
  refused = run("closet.json {arguments}", files: [("closet.json", closet)])
  expect refused.exit_code == 2 and refused.stdout == "" and refused.stderr.contains(name)
}

test "the grid's angle and starting point may be negative" with scenarios {
  expect plan_for(closet, "--angle -90 --start -100,0", no_grout).contains("(2 whole, 2 to cut)")
}

test "sizes are rounded to 0.001 mm before the grid is laid" with scenarios {
  // With a gap of just 1/16 inch, the last piece would begin at 9985.4.
  room = `{"outline": [[0, 0], [10000, 0], [10000, 25.4], [0, 25.4]]}`
  expect plan_for(room, sizes: "--tile 25.4x25.4 --grout 1.5875 --kerf 2")
    .contains("column 370, at (10000, 25.4) (9985.6, 25.4)")
}

// Writes a sample out as an installer would give it.
fn room_file(sample: Sample) -> Text {
  rings = sample.job().rings
  covered = if sample.skirting is none {
    ""
  } else {
    ", \"covered\": {json.encode(sample.job().covered)}"
  }

  "\{\"outline\": {json.encode(rings[0])}, \"holes\": {json.encode(copy rings[1..])}{covered}}"
}

fn sizes_for(sample: Sample) -> Text {
  job = sample.job()
  "--tile {job.width}x{job.height} --grout {job.grout} --kerf {F64(sample.rules.kerf) / 1000}"
}

fn options_for(sample: Sample) -> Text {
  job = sample.job()
  turns = ["0"] + sample.rules.turns.map(turn => "{turn.degrees}")
  "--angle {job.degrees} --start {job.start.0},{job.start.1} --turns {turns.join(",")}"
    + if sample.skirting is none { "" } else { " --joints factory --skirting {job.skirting}" }
}

test "the room and every option reach the plan as they were given" (
  seed: u64,
  corners: Corners,
  format: Format,
  order: Order,
) with scenarios {
  sample = each(samples.sample(seed, corners), samples.factory_sample(seed, corners))
  rendered = match format {
    :text => text_report.render(sample.plan(), order)
    :json => json_report.render(sample.plan())
    :svg => svg_report.render(sample.plan(), sample.room)
  }

  options = "{options_for(sample)} --format {format.name} --order {order.name}"
  expect plan_for(room_file(sample), options, sizes_for(sample)) == rendered
}

// ---- Cuts, offcuts and turns ----

test "the plan explains offcuts, turns, notches and holes" with scenarios {
  room = `{"outline": [[0,0], [700,0], [700,400], [450,400], [450,200], [0,200]],`
    + ` "holes": [[[50,50], [80,50], [50,80]]]}`
  expect plan_for(room, "--turns 90") == saved_plan("cuts/alcove.txt")
}

test "pieces are only turned if --turns allows it" with scenarios {
  // This needs a 90 mm strip along the right wall, another along the top, and a small square.
  room = `{"outline": [[0, 0], [390, 0], [390, 390], [0, 390]]}`
  expect plan_for(room, sizes: no_grout).contains("Tiles needed: 3")
  expect plan_for(room, "--turns 180", no_grout).contains("Tiles needed: 3")
  expect plan_for(room, "--turns 90,180", no_grout).contains("Tiles needed: 2")
}

test "a sliver is planned, and its width isn't shown as 0" with scenarios {
  room = `{"outline": [[0, 0], [300.02, 0], [300.02, 300], [0, 300]]}`
  expect plan_for(room, sizes: no_grout).contains("Piece 1, 0.02 x 300, from the new tile")
}

test "the cut for a tiny chip off a corner has two different ends" with scenarios {
  room = `{"outline": [[0, 0], [300, 0], [300, 299.96], [299.96, 300], [0, 300]]}`
  printed = plan_for(room, sizes: no_grout)
  [cut] = printed.lines().filter_map(line => line.strip_prefix("    Saw ")) else panic("one cut")
  (start, end) = cut.cut_text(" to ")
  expect end is some(other) and other != start
}

test "a hollow that isn't a simple notch is trimmed last" with scenarios {
  room = `{"outline": [[0,0], [300,0], [300,300], [200,300], [200,99], [99,99], [99,300], [0,300]]}`
  expect plan_for(room, sizes: no_grout).contains("\n    Trim what's left to the mark\n")
}

test "a sliver beside a U takes a new tile, since what's trimmed is waste" with scenarios {
  room = `{"outline": [[0,0], [303.02,0], [303.02,300], [200,300], [200,100], [100,100],`
    + ` [100,300], [0,300]]}`
  expect plan_for(room) == saved_plan("cuts/sliver_beside_u.txt")
}

// ---- Notches ----

test "a square notch has no stop" with scenarios {
  room = `{"outline": [[0,0], [453,0], [453,100], [100,100], [100,300], [0,300]]}`
  expect plan_for(room, "--format json") == saved_plan("notches/square.json")
}

test "a notch that's barely out of square is sawn short of its corner, and reused" with scenarios {
  room = `{"outline": [[0,0], [453,0], [453,102], [300,102], [100,100], [100,300], [0,300]]}`
  expect plan_for(room) == saved_plan("notches/out_of_square.txt")
}

test "the JSON gives the stop straight after the path" with scenarios {
  room = `{"outline": [[0,0], [453,0], [453,102], [300,102], [100,100], [100,300], [0,300]]}`
  expect plan_for(room, "--format json") == saved_plan("notches/out_of_square.json")
}

test "a stop of under 1 mm needs no trim" with scenarios {
  room = `{"outline": [[0,0], [300,0], [300,150], [100,100], [100,300], [0,300]]}`
  expect plan_for(room, sizes: "--tile 300x300 --grout 3 --kerf 3")
    == saved_plan("notches/short_stop.txt")
}

test "a stop of over 1 mm is followed by a trim" with scenarios {
  room = `{"outline": [[0,0], [300,0], [300,250], [100,100], [250,300], [0,300]]}`
  expect plan_for(room) == saved_plan("notches/long_stop.txt")
}

test "a trim is called for once, by a stop of over 1 mm or by another hollow" with scenarios {
  // The notch's tangent is 2, and the other hollow is a slot in the left side.
  notch = "[0,0], [300,0], [300,200], [100,100], [100,300], [0,300]"
  slot = ", [0,60], [20,60], [20,40], [0,40]"
  (outline, kerf, stop, trims) = each(
    ("[{notch}]", "2", "1", 0),
    ("[{notch}]", "2.001", "1.1", 1),
    ("[{notch}{slot}]", "2", "1", 1),
    ("[{notch}{slot}]", "2.001", "1.1", 1),
  )
  printed = plan_for("\{\"outline\": {outline}}", sizes: "--tile 300x300 --grout 3 --kerf {kerf}")
  expect printed.contains("to (100, 300), stopping {stop} short of the corner\n")
  expect printed.count("Trim what's left to the mark") == trims
}

test "a notch is passed over if the stop leaves nothing to saw" with scenarios {
  room = `{"outline": [[0,0], [300,0], [300,299], [100,100], [299,300], [0,300]]}`
  expect plan_for(room) == saved_plan("notches/passed_over.txt")
}

test "with a snap cutter, a notch is waste, so the next piece takes a new tile" with scenarios {
  room = `{"outline": [[0,0], [453,0], [453,100], [100,100], [100,300], [0,300]]}`
  expect plan_for(room, sizes: "--tile 300x300 --grout 3 --kerf 0")
    == saved_plan("notches/snap_waste.txt")
}

test "with a snap cutter, what falls away across a notch's mouth is reused" with scenarios {
  room = `{"outline": [[0,0], [353,0], [353,100], [100,100], [100,300], [0,300]]}`
  expect plan_for(room, sizes: "--tile 300x300 --grout 3 --kerf 0")
    == saved_plan("notches/snap_reuse.txt")
}

// ---- Joints that show, and what hides them ----

test "a tile gives two strips with a factory edge, if one may be turned" with scenarios {
  room = `{"outline": [[0,0], [353,0], [353,906], [0,906]]}`
  expect plan_for(room, "--turns 180 --joints factory") == saved_plan("joints/turned_strips.txt")
}

test "two pieces can share one factory edge" with scenarios {
  room = `{"outline": [[0,0], [100,0], [100,353], [0,353]]}`
  expect plan_for(room, "--joints factory") == saved_plan("joints/shared_edge.txt")
}

test "pieces on a diagonal grid are turned to get their factory edges" with scenarios {
  room = `{"outline": [[0,0], [400,0], [400,250], [0,250]]}`
  expect plan_for(room, "--angle 45 --start 200,0 --turns 90,180,270 --joints factory")
    == saved_plan("joints/diagonal.txt")
}

test "a sawn edge may lie at a joint that the skirting hides, and is listed" with scenarios {
  room = `{"outline": [[0,0], [315,0], [315,603], [315.1,906], [0,906]]}`
  expect plan_for(room, "--joints factory --skirting 12") == saved_plan("joints/skirting.txt")
}

test "the joints beside a hatch show, so they get factory edges" with scenarios {
  room = `{"outline": [[0,0], [1209,0], [1209,1512], [0,1512]],`
    + ` "holes": [[[313,303], [603,303], [603,1209], [313,1209]]]}`
  expect plan_for(room, "--joints factory --skirting 12") == saved_plan("joints/hatch.txt")
}

test "skirting hides a strip's joint along the outline, but not beside a hatch" with scenarios {
  room = `{"outline": [[0,0], [1222,0], [1222,906], [0,906]],`
    + ` "holes": [[[313,303], [603,303], [603,603], [313,603]]]}`
  expect plan_for(room, "--joints factory --skirting 12") == saved_plan("joints/hatch_and_wall.txt")
}

test "a sawn edge may lie in a covered area, and the JSON lists it" with scenarios {
  room = `{"outline": [[0,0], [353,0], [353,906], [0,906]],`
    + ` "covered": [[[303,-50], [400,-50], [400,450], [303,450]]]}`
  expect plan_for(room, "--joints factory --format json") == saved_plan("joints/covered.json")
}

test "a column's skirting hides a joint if it's drawn as a covered area" with scenarios {
  room = `{"outline": [[0,0], [906,0], [906,1209], [0,1209]],`
    + ` "holes": [[[313,303], [603,303], [603,906], [313,906]]],`
    + ` "covered": [[[301,291], [615,291], [615,918], [301,918]]]}`
  expect plan_for(room, "--joints factory") == saved_plan("joints/column.txt")
}

test "the plan with nothing covered is given if it needs fewer tiles" with scenarios {
  room = `{"outline": [[0,0], [453,0], [453,100], [100,100], [100,300], [0,300]],`
    + ` "covered": [[[0,0], [300,0], [300,300], [0,300]]]}`
  expect plan_for(room, "--turns 180 --joints factory") == saved_plan("joints/notch.txt")
}

test "with --joints any, skirting and covered areas are ignored" with scenarios {
  room = `{"outline": [[0,0], [353,0], [353,906], [0,906]],`
    + ` "covered": [[[303,-50], [400,-50], [400,450], [303,450]]]}`
  expect plan_for(room, "--joints any --skirting 12") == saved_plan("joints/ignored.txt")
}

// ---- The pieces' numbers ----

test "a split tile's pieces are numbered from left to right" with scenarios {
  room = `{"outline": [[0,0], [80,0], [80,500], [200,500], [200,0], [300,0], [300,603], [0,603]]}`
  expect plan_for(room, "--order floor") == saved_plan("numbers/partition.txt")
}

// A partition runs in from the left wall.
const two_stalls =
  `{"outline": [[0,0], [603,0], [603,300], [0,300], [0,180], [500,180], [500,80], [0,80]]}`

test "left is the grid's, when it's turned" with scenarios {
  expect plan_for(two_stalls, "--angle 90 --start 603,0") == saved_plan("numbers/turned_grid.txt")
}

test "of two pieces that are equally far left, the lower comes first" with scenarios {
  expect plan_for(two_stalls) == saved_plan("numbers/equally_left.txt")
}

test "on a slanting grid, rounding doesn't upset a tie for leftmost" with scenarios {
  room = `{"outline": [[17.321,10.0], [346.41,200.0], [196.41,459.808], [-132.679,269.808],`
    + ` [-72.679,165.885], [213.109,330.885], [263.109,244.282], [-22.679,79.282]]}`
  expect plan_for(room, "--angle 30") == saved_plan("numbers/slanting_tie.txt")
}

// ---- The order of the text ----

test "--order tile goes tile by tile" with scenarios {
  room = `{"outline": [[0,0], [353,0], [353,603], [0,603]]}`
  expect plan_for(room, "--order tile") == saved_plan("order/by_tile.txt")
}

test "--order floor lists the pieces row by row, and names their tiles" with scenarios {
  room = `{"outline": [[0,0], [353,0], [353,906], [0,906]]}`
  expect plan_for(room, "--turns 180 --joints factory --order floor")
    == saved_plan("order/turned_rows.txt")
}

test "a row's pieces share one heading, which may be negative" with scenarios {
  room = `{"outline": [[0,0], [583,0], [583,603], [0,603]]}`
  expect plan_for(room, "--start 180,303 --order floor") == saved_plan("order/both_ends.txt")
}

test "a row with no cut pieces has no heading, and tiles keep their numbers" with scenarios {
  room = `{"outline": [[0,0],[503,0],[503,300],[300,300],[300,606],[383,606],[383,906],[0,906]],`
    + ` "holes": [[[100,700],[160,700],[160,760],[100,760]]]}`
  expect plan_for(room, "--order floor") == saved_plan("order/skipped_row.txt")
}

test "with no cut pieces, --order floor has no section for them" with scenarios {
  room = `{"outline": [[0,0], [603,0], [603,300], [0,300]]}`
  expect plan_for(room, "--order floor") == saved_plan("order/all_whole.txt")
}

test "a piece is cut early if an earlier row needs its offcut" with scenarios {
  room = `{"outline": [[0,0], [100,0], [100,301], [177,301], [177,603], [0,603]]}`
  expect plan_for(room, "--order floor") == saved_plan("order/cut_early.txt")
}

test "a new tile's other pieces are all marked with its first" with scenarios {
  room = `{"outline": [[0,0], [315,0], [315,906], [0,906]]}`
  expect plan_for(room, "--joints factory --skirting 12 --order floor")
    == saved_plan("order/also_marked.txt")
}

test "a later piece's hole is marked with the tile's first piece" with scenarios {
  room = `{"outline": [[-173,0], [120,0], [120,300], [-173,300]],`
    + ` "holes": [[[40,130], [80,130], [80,170], [40,170]]]}`
  expect plan_for(room, "--order floor") == saved_plan("order/marked_hole.txt")
}

test "each hole is marked straight after its piece, in the order that it's cut out" with scenarios {
  room = `{"outline": [[0,0], [90,0], [90,906], [0,906]], "holes": [`
    + `[[30,400], [60,400], [60,430], [30,430]], [[30,500], [60,500], [60,530], [30,530]],`
    + ` [[30,100], [60,100], [60,130], [30,130]]]}`
  expect plan_for(room, "--order floor") == saved_plan("order/marked_holes.txt")
}

test "a hole is marked with a first piece that's cut early" with scenarios {
  room = `{"outline": [[-123,0], [170,0], [170,300], [-123,300]],`
    + ` "holes": [[[-80,130], [-40,130], [-40,170], [-80,170]]]}`
  expect plan_for(room, "--order floor") == saved_plan("order/marked_hole_early.txt")
}

test "--order floor leaves the JSON as it is" with scenarios {
  room = `{"outline": [[0,0], [353,0], [353,603], [0,603]]}`
  expect plan_for(room, "--format json --order floor") == saved_plan("order/same_json.json")
}

// ---- Formats and output ----

test "--format json prints the whole plan" with scenarios {
  expect plan_for(closet, "--format json", no_grout) == saved_plan("formats/closet.json")
}

test "the drawing shrinks a thin strip's number and turn mark, and gives them a rim"
    with scenarios {
  room = `{"outline": [[0,0], [423,0], [423,313], [0,313]],`
    + ` "holes": [[[343,130], [383,130], [383,170], [343,170]]]}`
  expect plan_for(room, "--turns 90 --format svg") == saved_plan("formats/strips.svg")
}

test "the drawing shows covered floor in gray, and sawn joints in red" with scenarios {
  room = `{"outline": [[0,0], [353,0], [353,603], [0,603]],`
    + ` "covered": [[[303,-50], [400,-50], [400,450], [303,450]]]}`
  expect plan_for(room, "--joints factory --format svg") == saved_plan("formats/covered.svg")
}

test "a reader that goes away ends the tool quietly" with scenarios {
  scenarios.run(main, autostart: false, files: [("closet.json", closet)], () => {
    process = start_command("closet.json {no_grout}")
    process.close_output()
    expect process.wait_for_exit(1m) == 141
  })
}
