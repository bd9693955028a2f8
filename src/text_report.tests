// Reads the text back, line by line, against the JSON plan, which whole_plan.tests judges.
import ./json_report { CutEntry, PieceEntry, Report, ShapeEntry }
import ./testing/job { Job }
import ./testing/model { Spot, offset_from_line, sides, signed_area }
import ./testing/printed { numbers_in, pieces_of, report_of }
import ./testing/samples { Corners, Sample }

// The text gives lengths to 0.1 mm, and areas to 0.01 m².
const length_rounding: F64 = 0.0501
const area_rounding: F64 = 0.0051

// How far README.md lets a straight cut in the text point from its true direction.
const most_degrees_off: F64 = 2

// The lines that haven't been read yet, last first, without blank lines or indentation.
type Reader { lines: List<Text> }

fn Reader.new(text: Str) -> Reader {
  var lines = List<Text>()
  for line in reverse text.lines() {
    if not line.is_blank() { lines.push(line.trim()) }
  }

  Reader { lines }
}

fn Reader.expect_line(edit self, line: Str) { expect @lines.pop() == line }

// Expects the next line to be the same as this one, but for the rounding of its numbers.
fn Reader.expect_about(edit self, line: Str, rounding: F64 = length_rounding) {
  (pattern, numbers) = numbers_in(@lines.pop() else panic("the text ends before '{line}'"))
  (exact_pattern, exact_numbers) = numbers_in(line)
  expect pattern == exact_pattern
  for index, number in numbers { expect (number - exact_numbers[index]).abs() <= rounding }
}

fn listed(spots: [Spot], separator: Str = " ") -> Text {
  spots.map(((x, y)) => "({x.to_fixed(3)}, {y.to_fixed(3)})").join(separator)
}

fn span(values: [F64]) -> Text {
  sorted = values.sorted()
  (sorted[sorted.size - 1] - sorted[0]).to_fixed(3)
}

// The saw leaves a convex piece, but for a notch. So any other hollow has still to be trimmed.
fn has_uncut_hollow(piece: PieceEntry) -> Bool {
  outline = piece.on_tile.outline
  var count = 0
  for index, (from, corner) in sides(outline) {
    if offset_from_line(outline[(index + 2) % outline.size], from, corner) < 0 { count += 1 }
  }

  count > piece.cuts.count(cut => cut.path.size == 3)
}

fn has_long_stop(cut: CutEntry) -> Bool { cut.stop_short is some(length) and length > 1 }

fn Reader.expect_piece(edit self, piece: PieceEntry, stock: Str, also_marked: [PieceEntry] = []) {
  outline = piece.on_tile.outline
  size = "{span(outline.map(p => p.0))} x {span(outline.map(p => p.1))}"
  @expect_about("Piece {piece.piece}, {size}, from {stock}")
  @expect_about("Mark {listed(outline)}")
  for other in also_marked {
    @expect_about("Also mark piece {other.piece} at {listed(other.on_tile.outline)}")
    for hole in other.on_tile.holes {
      @expect_about("Also mark a hole in piece {other.piece} at {listed(hole)}")
    }
  }

  for cut in piece.cuts {
    verb = if cut.path.size == 3 { "Notch" } else { "Saw" }
    keep = cut.offcut_for.map(next => ", and keep the offcut for piece {next}")
    stop = cut.stop_short.map(length => ", stopping {length} short of the corner")
    @expect_about("{verb} {listed(cut.path, " to ")}{stop else ""}{keep else ""}")
  }

  if has_uncut_hollow(piece) or piece.cuts.any(cut => has_long_stop(cut)) {
    @expect_line("Trim what's left to the mark")
  }

  for hole in piece.on_tile.holes { @expect_about("Cut out the hole {listed(hole)}") }
  for ends in piece.sawn_joints else [] {
    @expect_about("Sawn at a hidden joint {listed(ends, " to ")}")
  }

  @expect_about(how_to_lay(piece))
}

fn how_to_lay(piece: PieceEntry) -> Text {
  lay = if piece.turn == 0 { "Lay" } else { "Turn {piece.turn}° counterclockwise, and lay" }
  place = "row {piece.row}, column {piece.column}"
  "{lay} in {place}, at {listed(piece.on_floor.outline)}"
}

fn Reader.expect_tiles(edit self, report: Report) {
  for tile in report.cut_tiles {
    @expect_line("Tile {tile.tile}")
    for piece in tile.pieces {
      stock = piece.from_offcut_of.map(source => "the offcut kept for it from piece {source}")
      @expect_piece(piece, stock else "the new tile")
    }
  }
}

fn Reader.expect_rows(edit self, report: Report) {
  pieces = pieces_of(report).sorted_by(piece => piece.piece)
  expect pieces.map(piece => (piece.row, piece.column)).is_sorted()

  var sawn = Set<Int>()
  for row in pieces.chunks_by(piece => piece.row) {
    @expect_line("Row {row[0].row}")
    for piece in row {
      if sawn.has(piece.piece) {
        @expect_about("Fetch piece {piece.piece}, which is already cut. {how_to_lay(piece)}")
      } else {
        @expect_with_sources(report, piece.piece, edit sawn, is_early: false)
      }
    }
  }
}

// Expects whichever pieces have still to be cut to free this one's offcut, and then the piece.
fn Reader.expect_with_sources(
  edit self,
  report: Report,
  number: Int,
  edit sawn: Set<Int>,
  is_early: Bool,
) {
  tile = report.cut_tiles.first_where(entry => entry.pieces.any(other => other.piece == number))
    else panic("no such piece")
  piece = tile.pieces.first_where(other => other.piece == number) else panic("no such piece")
  if piece.from_offcut_of is some(source) and not sawn.has(source) {
    @expect_with_sources(report, source, edit sawn, is_early: true)
  }

  if is_early {
    @expect_line("Cut piece {number} early, for its offcut, and lay it when you reach it")
  }

  if piece.from_offcut_of is some(source) {
    @expect_piece(piece, "the offcut of tile {tile.tile} kept for it from piece {source}")
  } else {
    @expect_piece(piece, "new tile {tile.tile}", tile.pieces[1..].sorted_by(other => other.piece))
  }

  sawn.add(number)
}

fn area(shape: ShapeEntry) -> F64 {
  signed_area(shape.outline).abs() - shape.holes.sum(hole => signed_area(hole).abs())
}

fn Reader.expect_summary(edit self, job: Job, report: Report) {
  whole = report.whole_tiles.sum(run => run.last_column - run.first_column + 1)
  pieces = pieces_of(report)
  reused = pieces.count(piece => piece.from_offcut_of is not none)
  @expect_line("Tiles needed: {report.tile_count} ({whole} whole, {report.cut_tiles.size} to cut)")
  @expect_line("Cut pieces: {pieces.size} ({reused} from offcuts)")

  laid = (F64(whole) * job.width * job.height + pieces.sum(piece => area(piece.on_tile))) / 1e6
  bought = F64(report.tile_count) * job.width * job.height / 1e6
  @expect_about("Tile laid: {laid.to_fixed(6)} m² of {bought.to_fixed(6)} m² bought", area_rounding)
}

// Returns the JSON plan that the text was compared with, in both orders.
fn expect_same_plan(sample: Sample) -> Report {
  plan = sample.plan()
  report = report_of(plan)
  for order in Order.all { expect_text(render(plan, order), order, sample, report) }
  report
}

fn expect_text(text: Str, order: Order, sample: Sample, report: Report) {
  var reader = Reader(text)
  reader.expect_summary(sample.job(), report)
  if sample.skirting is not none {
    sawn = pieces_of(report).sum(piece => piece.sawn_joints?.size else 0)
    reader.expect_line(
      "Sawn edges at joints: " + if sawn > 0 { "{sawn}, all hidden" } else { "none" }
    )
  }

  if not report.cut_tiles.is_empty() {
    reader.expect_line(if order is :tile { "CUT TILES" } else { "CUT PIECES" })
    for line in how_to_read.lines() { reader.expect_line(line) }
  }

  match order {
    :tile => reader.expect_tiles(report)
    :floor => reader.expect_rows(report)
  }

  if not report.whole_tiles.is_empty() { reader.expect_line("WHOLE TILES") }
  for run in report.whole_tiles {
    (first, last) = (run.first_tile, run.first_tile + run.last_column - run.first_column)
    reader.expect_line(
      if first == last {
        "Tile {first}: row {run.row}, column {run.first_column}"
      } else {
        "Tiles {first} to {last}: row {run.row}, columns {run.first_column} to {run.last_column}"
      }
    )
  }

  expect reader.lines.is_empty()
}

test "the text says just what the JSON plan does" (seed: u64, corners: Corners) {
  _ = expect_same_plan(samples.sample(seed, corners))
  _ = expect_same_plan(samples.factory_sample(seed, corners))
}

test "the text matches the JSON for every turn, and for notches, hollows and several holes" {
  var pieces = List<PieceEntry>()
  for seed in 0..40 {
    pieces.append(pieces_of(expect_same_plan(samples.sample(u64(seed), :drilled))))
  }

  expect [0, 90, 180, 270].all(turn => pieces.any(piece => piece.turn == turn))
  expect pieces.any(piece => piece.on_tile.holes.size >= 2)
  expect pieces.any(piece => not piece.on_tile.holes.is_empty() and piece.turn != 0)
  expect pieces.any(piece => piece.cuts.any(cut => cut.path.size == 3 and cut.offcut_for != none))
  expect pieces.any(piece => has_uncut_hollow(piece))
  expect pieces.any(piece => piece.cuts.any(cut => has_long_stop(cut)))
}

test "the text matches the JSON for sawn joints on pieces that are turned, trimmed or drilled" {
  var pieces = List<PieceEntry>()
  for seed in 0..40 {
    pieces.append(pieces_of(expect_same_plan(samples.factory_sample(u64(seed), :drilled))))
  }

  pieces.retain(piece => piece.sawn_joints is not none)
  expect pieces.any(piece => piece.turn != 0)
  expect pieces.any(piece => has_uncut_hollow(piece))
  expect pieces.any(piece => not piece.on_tile.holes.is_empty())
}

test "the text matches the JSON for pieces that are cut early, even from an offcut and turned" {
  var pieces = List<PieceEntry>()
  for seed in 0..20 {
    pieces.append(pieces_of(expect_same_plan(samples.sample(u64(seed), :anywhere))))
  }

  pieces.retain(piece => piece.cuts.any(cut => cut.offcut_for is some(next) and next < piece.piece))
  expect pieces.any(piece => piece.from_offcut_of is some(source) and source > piece.piece)
  expect pieces.any(piece => piece.turn != 0)
}

// Marks are measured from the tile's corner, which may leave with the first piece that's laid. So
// every outline and hole has to come between taking the new tile and the next piece to lay.
fn expect_marked_in_time(sample: Sample) {
  plan = sample.plan()
  text = render(plan, :floor)
  for index, tile in plan.cut_tiles {
    rest = text.cut_text("from new tile {index + 1}\n").1 else panic("each tile is begun")
    while_whole = rest.cut_text("ay in row ").0
    for step in tile.steps {
      for ring in plan.shape_on_tile(step).rings() {
        expect while_whole.contains(" {points_text(ring)}\n")
      }
    }
  }
}

test "by row, all of a tile's marks come before any of it is laid" (seed: u64, corners: Corners) {
  expect_marked_in_time(each(samples.sample(seed, corners), samples.factory_sample(seed, corners)))
}

test "by row, a tile is marked before it's laid in a run of rooms with many holes" {
  for seed in 0..40 { expect_marked_in_time(samples.sample(u64(seed), :drilled)) }
}

// The blade's side is given by a line's direction, so rounding may not take that away.
fn expect_clear_directions(seed: u64, corners: Corners) {
  plan = samples.sample(seed, corners).plan()
  cuts = pieces_of(report_of(plan)).flat_map(piece => piece.cuts)
  text = render(plan, :tile)
  lines = text.lines().filter(line => line.contains("Saw (") or line.contains("Notch ("))
  expect lines.size == cuts.size
  for index, cut in cuts {
    numbers = numbers_in(lines[index]).1
    shown = List.filled_by(cut.path.size, at => (numbers[2 * at], numbers[2 * at + 1]))
    for at in 1..shown.size { expect shown[at - 1] != shown[at] }

    // A notch stops at the mark's corners, but a straight cut carries on the way that it points.
    if shown.size == 2 {
      error = bearing(shown[0], shown[1]) - bearing(cut.path[0], cut.path[1])
      expect error.cos() >= most_degrees_off.to_radians().cos()
    }
  }
}

fn bearing(from: Spot, to: Spot) -> F64 { (to.1 - from.1).atan2(to.0 - from.0) }

test "a cut in the text shows which way to saw" (seed: u64, corners: Corners) {
  expect_clear_directions(seed, corners)
}

test "a cut in the text shows which way to saw on chips, crumbs and mosaic tiles" {
  for seed in 0..40 {
    for corners in [Corners.nudged, :chipped, :mosaic] {
      expect_clear_directions(u64(seed), corners)
    }
  }
}
