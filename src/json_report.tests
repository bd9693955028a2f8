// Judges what the program prints, as an installer would find it: at the saw, and then on the floor.
import ./geometry
import ./room { Room }
import ./testing/cover_judge { Laid, expect_exact_cover, whole_tiles }
import ./testing/job { Job }
import ./testing/joint_judge { EdgeKind, are_near_one_side, kind_of, straight_walls }
import ./testing/model { Polygon, Spot, contains, is_near_border, sides, tolerance }
import ./testing/printed { last_digit, pieces_of, report_of, rings_of }
import ./testing/samples { Corners, Sample }
import ./text_report

// The model's own rounding. The kerf gets no more leeway than this.
const float_error: F64 = 1e-6

// A notch has no stop if the blade would bite less than this into the piece without one.
const least_bite: F64 = 0.004

fn expect_right_numbers(report: Report) {
  var tiles = report.cut_tiles.map(tile => tile.tile)
  for run in report.whole_tiles {
    for offset in 0..=run.last_column - run.first_column { tiles.push(run.first_tile + offset) }
  }

  expect tiles == List.filled_by(report.tile_count, index => index + 1)
  pieces = pieces_of(report).map(piece => piece.piece)
  expect pieces.sorted() == List.filled_by(pieces.size, index => index + 1)
}

// Returns a piece's leftmost corner on the grid, and the lowest of those that are within `blur`.
fn leftmost_corner(job: Job, piece: PieceEntry, blur: F64) -> Spot {
  corners = piece.on_floor.outline.map(p => job.on_grid(p)).sorted_by(p => p.0)
  heights = corners.filter(p => p.0 <= corners[0].0 + blur).map(p => p.1).sorted()
  (corners[0].0, heights[0])
}

// On a slanting grid, two corners that are under the tolerance apart may count as equally far left.
fn expect_numbered_in_order(job: Job, report: Report) {
  blur = if job.degrees % 90 == 0 { float_error } else { tolerance }
  pieces = pieces_of(report).sorted_by(piece => piece.piece)
  expect pieces.map(piece => (piece.row, piece.column)).is_sorted()
  for cell in pieces.chunks_by(piece => (piece.row, piece.column)) {
    for index in 1..cell.size {
      (before, after) = (cell[index - 1], cell[index])
      lead = leftmost_corner(job, after, 0).0 - leftmost_corner(job, before, 0).0
      expect lead >= -blur
      if lead <= float_error {
        expect leftmost_corner(job, before, blur).1
          <= leftmost_corner(job, after, float_error).1 + blur
      }
    }
  }
}

fn laid_out(job: Job, report: Report) -> List<Laid> {
  pieces = pieces_of(report).map(piece => {
    Laid { cell: (piece.column, piece.row), rings: rings_of(piece.on_floor) }
  })

  whole =
    report.whole_tiles.flat_map(run => whole_tiles(job, run.row, run.first_column, run.last_column))
  pieces + whole
}

// Turning the sawn piece as the plan says, face up, has to give the piece that the floor needs.
fn expect_turns_into_place(job: Job, piece: PieceEntry) {
  sawn = rings_of(piece.on_tile).flat_map(ring => ring)
  needed = rings_of(piece.on_floor).flat_map(ring => ring)
  expect sawn.size == needed.size
  for index, (x, y) in sawn {
    (dx, dy) = model.turned((x - sawn[0].0, y - sawn[0].1), job.degrees + F64(piece.turn))
    expect model.distance((needed[0].0 + dx, needed[0].1 + dy), needed[index]) < tolerance
  }
}

fn expect_clear(a: Polygon, b: Polygon, kerf: F64) {
  for p in a {
    expect not is_near_border([b], p, kerf - float_error)
    expect not contains([b], p) or is_near_border([b], p, float_error)
  }
}

// The blade destroys a strip as wide as the kerf, on the right of its way from start to end.
fn expect_blade_misses(outline: Polygon, start: Spot, end: Spot, kerf: F64) {
  (dx, dy) = model.turned((end.0 - start.0, end.1 - start.1), -90)
  var lost = model.left_part(outline, end, start, tolerance)
  lost = model.left_part(lost, start, end, tolerance - kerf)
  lost = model.left_part(lost, start, (start.0 + dx, start.1 + dy), tolerance)
  lost = model.left_part(lost, (end.0 + dx, end.1 + dy), end, tolerance)
  expect model.signed_area(lost) <= float_error
}

// Returns the stretches of its path that the blade runs along.
fn sawn_stretches(cut: CutEntry) -> List<(Spot, Spot)> {
  [start, corner, end] = cut.path else return [(cut.path[0], cut.path[1])]
  stops = [start, end].map(p => {
    model.between(corner, p, (cut.stop_short else 0) / model.distance(corner, p))
  })

  [(start, stops[0]), (stops[1], end)]
}

// The stop is the kerf divided by the tangent of the notch's angle, rounded up to 0.1 mm.
fn expect_right_stop(cut: CutEntry, kerf: F64) {
  [start, corner, end] = cut.path else panic("a notch has three points")
  bearings = [start, end].map(p => (p.1 - corner.1).atan2(p.0 - corner.0))
  angle = bearings[1] - bearings[0]
  if cut.stop_short is some(stop) {
    expect kerf * angle.cos() >= least_bite - float_error
    expect -float_error <= stop - kerf / angle.tan() < 0.1 + float_error
    expect stop == (stop * 10).round() / 10
  } else {
    expect kerf * angle.cos() < least_bite + float_error
  }

  for (from, to) in sawn_stretches(cut) { expect model.distance(from, to) >= 0.2 - float_error }
}

// A notch only comes out if its two slots run into each other. They mirror each other, so each
// one's end has to reach across the notch's middle.
fn expect_cuts_meet(cut: CutEntry, kerf: F64) {
  [(start, stop), (other_stop, _)] = sawn_stretches(cut) else panic("a notch has two cuts")
  if cut.stop_short is none { return }

  (dx, dy) = model.turned((stop.0 - start.0, stop.1 - start.1), -90)
  far = model.between(stop, (stop.0 + dx, stop.1 + dy), kerf / model.distance(start, stop))
  expect model.distance(far, other_stop) <= model.distance(far, stop) + float_error
}

// After the cuts, no stock is left beyond any line that touches two of the piece's corners and has
// the rest on its left, unless that's the mouth of a notch.
fn expect_freed(piece: PieceEntry, stock: Polygon) {
  outline = piece.on_tile.outline
  for a in outline {
    for b in outline {
      if a == b or outline.any(p => model.offset_from_line(p, a, b) < -float_error) { continue }
      if piece.cuts.any(cut => cut.path.size == 3 and has_same_line(cut.path, a, b)) { continue }

      // A needle that's thinner than the tolerance doesn't count.
      beyond = model.left_part(stock, b, a, tolerance)
      length = sides(beyond).sum(((from, to)) => model.distance(from, to)) / 2
      expect model.signed_area(beyond) <= tolerance * length + float_error
    }
  }
}

fn has_same_line(notch: [Spot], a: Spot, b: Spot) -> Bool {
  [notch[0], notch[2]].all(p => model.offset_from_line(p, a, b).abs() < float_error)
}

fn lies_on(outline: Polygon, stock: Polygon) -> Bool {
  outline.all(p => contains([stock], p) or is_near_border([stock], p, tolerance))
}

// Follows the plan with a model saw, which keeps only the offcuts that the plan says to keep.
fn expect_sawable(job: Job, tile: TileEntry, kerf: F64) {
  var shelf = Map<(Int?, Int), Polygon>()
  shelf[(none, tile.pieces[0].piece)] = job.new_tile()
  for at, piece in tile.pieces {
    var stock = shelf.swap_remove((piece.from_offcut_of, piece.piece)) else panic("no such offcut")
    for cut in piece.cuts {
      (start, end) = (cut.path[0], cut.path[cut.path.size - 1])

      // A cut follows the piece, and neither starts nor ends in the middle of the stock.
      expect piece.on_tile.outline.count(p => model.distance_to_side(p, start, end) < tolerance)
        >= 2
      expect [start, end].all(
        p => not contains([stock], p) or is_near_border([stock], p, tolerance)
      )

      // The blade has to miss this piece, and any later one that's still part of the same stock.
      expect lies_on(piece.on_tile.outline, stock)
      for other in tile.pieces[at..] {
        if not lies_on(other.on_tile.outline, stock) { continue }
        for (from, to) in sawn_stretches(cut) {
          expect_blade_misses(other.on_tile.outline, from, to, kerf)
        }
      }

      // A path's ends are rounded, which can move a needle's tip much farther along the needle.
      var offcut = copy stock
      for index in 1..cut.path.size {
        offcut = model.left_part(offcut, cut.path[index], cut.path[index - 1], kerf - last_digit)
      }

      if cut.offcut_for is some(next) { shelf[(piece.piece, next)] = offcut }
      if cut.path.size == 2 {
        expect cut.stop_short is none
        stock = model.left_part(stock, start, end, -last_digit)
      } else {
        // A snap cutter breaks the stock from edge to edge, so only a saw can stop at a corner.
        expect kerf > 0
        expect_right_stop(cut, kerf)
        expect_cuts_meet(cut, kerf)

        // A notch leaves stock that isn't convex, so it has to come last, and follow the outline.
        expect cut == piece.cuts[piece.cuts.size - 1]
        outline_sides = sides(piece.on_tile.outline)
        expect outline_sides.has((start, cut.path[1])) and outline_sides.has((cut.path[1], end))
      }
    }

    expect lies_on(piece.on_tile.outline, stock)
    expect_freed(piece, stock)
  }

  expect shelf.is_empty()
}

fn expect_good_plan(sample: Sample) {
  (job, kerf) = (sample.job(), F64(sample.rules.kerf) / 1000)
  report = report_of(sample.plan())
  expect_right_numbers(report)
  expect_numbered_in_order(job, report)
  expect_exact_cover(job, laid_out(job, report))
  for tile in report.cut_tiles {
    expect_sawable(job, tile, kerf)
    for piece in tile.pieces {
      expect piece.turn == 0 or sample.rules.turns.any(turn => turn.degrees == piece.turn)
      expect_turns_into_place(job, piece)
      for other in tile.pieces {
        if other.piece != piece.piece {
          expect_clear(piece.on_tile.outline, other.on_tile.outline, kerf)
        }
      }
    }
  }
}

test "any plan can be sawn as printed, and then covers the floor" (seed: u64, corners: Corners) {
  expect_good_plan(samples.sample(seed, corners))
}

test "plans with needle tips and crumbs can be sawn too" {
  expect_good_plan(samples.sample(each(26, 49_999), :nudged))
}

test "a few hundred plans in a row are good" {
  for seed in 0..100 {
    for corners in Corners.all { expect_good_plan(samples.sample(u64(seed), corners)) }
  }
}

test "plans are good for blades so thin that a stop's rounding matters" {
  kerf = each(4, 30, 70, 100)
  for seed in 0..20 {
    var sample = samples.sample(u64(seed), :anywhere)
    sample.rules.kerf = kerf
    expect_good_plan(sample)
  }
}

// Gives the model saw each tile's pieces in the order that the text has them.
fn expect_sawable_by_row(sample: Sample) {
  text = text_report.render(sample.plan(), :floor)
  listed = text.lines().filter_map(line => (try line.strip_prefix("  Piece ")).cut(',').0.to_int())
  for tile in report_of(sample.plan()).cut_tiles {
    pieces = tile.pieces.sorted_by(piece => listed.find(piece.piece) else panic("it isn't listed"))
    expect_sawable(sample.job(), TileEntry { ..tile, pieces }, F64(sample.rules.kerf) / 1000)
  }
}

test "any plan can be sawn as --order floor lists it" (seed: u64, corners: Corners) {
  expect_sawable_by_row(each(samples.sample(seed, corners), samples.factory_sample(seed, corners)))
}

// README.md takes an edge that's this near its tile's own for a factory edge.
const factory_reach: F64 = 0.0035

// The model judges each edge twice, a rounding error to either side of the tolerance. Where the
// answers differ, the plan may go by either.
fn expect_sawn_joints_hidden(job: Job, report: Report) {
  (walls, joined_walls) = (straight_walls(job, 0), straight_walls(job, 2 * last_digit))
  for piece in pieces_of(report) {
    cell = (piece.column, piece.row)
    on_floor = sides(piece.on_floor.outline)
    var unmatched = (piece.sawn_joints else []).reversed()
    expect piece.sawn_joints is none or not unmatched.is_empty()
    for index, (from, to) in sides(piece.on_tile.outline) {
      if are_near_one_side([from, to], sides(job.new_tile()), factory_reach) { continue }

      (a, b) = on_floor[index]
      strict = kind_of(job, cell, a, b, walls, tolerance - 2 * last_digit)
      lenient = kind_of(job, cell, a, b, joined_walls, tolerance + 2 * last_digit)
      expect lenient != :shows
      if unmatched.last() is some(listed) and listed == [from, to] {
        expect strict != :no_joint
        _ = unmatched.pop()
      } else {
        expect lenient == :no_joint
      }
    }

    expect unmatched.is_empty()
  }
}

// Returns each piece's place and shape on the floor, in the order of their numbers.
fn places(report: Report) -> List<(Int, Int, ShapeEntry)> {
  pieces_of(report)
    .sorted_by(piece => piece.piece)
    .map(piece => (piece.column, piece.row, piece.on_floor))
}

// Returns how many tiles the skirting and the covered areas save.
fn expect_good_factory_plan(sample: Sample) -> Int {
  expect_good_plan(sample)
  report = report_of(sample.plan())
  expect_sawn_joints_hidden(sample.job(), report)
  expect places(report) == places(report_of(Sample { ..sample, skirting: none }.plan()))

  floor = sample.room.floor
  bare = report_of(Sample { ..sample, room: Room(floor.outline, floor.holes), skirting: 0 }.plan())
  expect report.tile_count <= bare.tile_count
  bare.tile_count - report.tile_count
}

test "with --joints factory, the plan is as good, and each sawn joint is hidden and listed" (
  seed: u64,
  corners: Corners,
) {
  _ = expect_good_factory_plan(samples.factory_sample(seed, corners))
}

test "that holds for a run of plans, in some of which hidden joints save tiles" {
  var saved = 0
  for seed in 0..30 {
    for corners in Corners.all {
      saved += expect_good_factory_plan(samples.factory_sample(u64(seed), corners))
    }
  }

  expect saved > 0
}

// The plan can't show an edge that was taken to show when it's hidden, since that only wastes tile.
fn expect_model_agrees(sample: Sample) {
  (job, plan) = (sample.job(), sample.plan())
  (walls, joined_walls) = (straight_walls(job, 0), straight_walls(job, 2 * last_digit))
  by_piece = plan.joints else panic("the sample asks for factory edges")
  for index, piece in plan.layout.pieces {
    for side in geometry.edges(piece.shape.outline) {
      found: EdgeKind = match by_piece[index].first_where(joint => joint.edge == side) {
        some(joint) => if joint.shows { :shows } else { :hidden }
        none => :no_joint
      }

      cell = (piece.cell.column, piece.cell.row)
      laid = plan.grid.edge_in_room(piece.cell, side)
      (a, b) = (samples.spot(laid.from), samples.spot(laid.to))
      strict = kind_of(job, cell, a, b, walls, tolerance - 2 * last_digit)
      lenient = kind_of(job, cell, a, b, joined_walls, tolerance + 2 * last_digit)
      expect Int(lenient) <= Int(found) <= Int(strict)
    }
  }
}

test "just the edges that the model says are joints, and just those show" (
  seed: u64,
  corners: Corners,
) {
  expect_model_agrees(samples.factory_sample(seed, corners))
}

test "the model agrees on a run of rooms" {
  corners = each(Corners.all)
  for seed in 0..30 {
    expect_model_agrees(samples.factory_sample(u64(seed), corners))
  }
}
