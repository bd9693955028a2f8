// Judges the whole plan, as an installer would find it: at the saw, and then on the floor. It's
// read from the JSON, and the text's and the drawing's own tests compare them with that.
import ./json_report { PieceEntry, Report, ShapeEntry, TileEntry }
import ./room { Room }
import ./testing/cover_judge { Laid, expect_exact_cover, whole_tiles }
import ./testing/job { Job }
import ./testing/joint_judge { expect_sawn_joints_hidden }
import ./testing/model { Polygon, contains, float_error, is_near_border, tolerance }
import ./testing/numbering_judge { expect_numbered_in_order, expect_right_numbers }
import ./testing/printed { pieces_of, report_of, rings_of }
import ./testing/samples { Corners, Sample }
import ./testing/saw_judge { expect_sawable }
import ./text_report

fn laid_out(job: Job, report: Report) -> List<Laid> {
  pieces = pieces_of(report).map(piece => {
    Laid { cell: (piece.column, piece.row), rings: rings_of(piece.on_floor) }
  })

  whole =
    report.whole_tiles.flat_map(run => whole_tiles(job, run.row, run.first_column, run.last_column))
  pieces + whole
}

// Turning the sawn piece as the plan says, face up, has to give the piece that the floor needs.
fn expect_turns_into_place(job: Job, piece: PieceEntry) {
  sawn = rings_of(piece.on_tile).flat_map(ring => ring)
  needed = rings_of(piece.on_floor).flat_map(ring => ring)
  expect sawn.size == needed.size
  for index, (x, y) in sawn {
    (dx, dy) = model.turned((x - sawn[0].0, y - sawn[0].1), job.degrees + F64(piece.turn))
    expect model.distance((needed[0].0 + dx, needed[0].1 + dy), needed[index]) < tolerance
  }
}

fn expect_clear(a: Polygon, b: Polygon, kerf: F64) {
  for p in a {
    expect not is_near_border([b], p, kerf - float_error)
    expect not contains([b], p) or is_near_border([b], p, float_error)
  }
}

fn expect_good_plan(sample: Sample) {
  (job, kerf) = (sample.job(), F64(sample.rules.kerf) / 1000)
  report = report_of(sample.plan())
  expect_right_numbers(report)
  expect_numbered_in_order(job, report)
  expect_exact_cover(job, laid_out(job, report))
  for tile in report.cut_tiles {
    expect_sawable(job, tile, kerf)
    for piece in tile.pieces {
      expect piece.turn == 0 or sample.rules.turns.any(turn => turn.degrees == piece.turn)
      expect_turns_into_place(job, piece)
      for other in tile.pieces {
        if other.piece != piece.piece {
          expect_clear(piece.on_tile.outline, other.on_tile.outline, kerf)
        }
      }
    }
  }
}

test "any plan can be sawn as printed, and then covers the floor" (seed: u64, corners: Corners) {
  expect_good_plan(samples.sample(seed, corners))
}

test "plans with needle tips and crumbs can be sawn too" {
  expect_good_plan(samples.sample(each(26, 49_999), :nudged))
}

test "a few hundred plans in a row are good" {
  for seed in 0..100 {
    for corners in Corners.all { expect_good_plan(samples.sample(u64(seed), corners)) }
  }
}

test "plans are good for blades so thin that a stop's rounding matters" {
  kerf = each(4, 30, 70, 100)
  for seed in 0..20 {
    var sample = samples.sample(u64(seed), :anywhere)
    sample.rules.kerf = kerf
    expect_good_plan(sample)
  }
}

// Gives the model saw each tile's pieces in the order that the text has them.
fn expect_sawable_by_row(sample: Sample) {
  text = text_report.render(sample.plan(), :floor)
  listed = text.lines().filter_map(line => (try line.strip_prefix("  Piece ")).cut(',').0.to_int())
  for tile in report_of(sample.plan()).cut_tiles {
    pieces = tile.pieces.sorted_by(piece => listed.find(piece.piece) else panic("it isn't listed"))
    expect_sawable(sample.job(), TileEntry { ..tile, pieces }, F64(sample.rules.kerf) / 1000)
  }
}

test "any plan can be sawn as --order floor lists it" (seed: u64, corners: Corners) {
  expect_sawable_by_row(each(samples.sample(seed, corners), samples.factory_sample(seed, corners)))
}

// Returns each piece's place and shape on the floor, in the order of their numbers.
fn places(report: Report) -> List<(Int, Int, ShapeEntry)> {
  pieces_of(report)
    .sorted_by(piece => piece.piece)
    .map(piece => (piece.column, piece.row, piece.on_floor))
}

// Returns how many tiles the skirting and the covered areas save.
fn expect_good_factory_plan(sample: Sample) -> Int {
  expect_good_plan(sample)
  report = report_of(sample.plan())
  expect_sawn_joints_hidden(sample.job(), report)
  expect places(report) == places(report_of(Sample { ..sample, skirting: none }.plan()))

  floor = sample.room.floor
  bare = report_of(Sample { ..sample, room: Room(floor.outline, floor.holes), skirting: 0 }.plan())
  expect report.tile_count <= bare.tile_count
  bare.tile_count - report.tile_count
}

test "with --joints factory, the plan is as good, and each sawn joint is hidden and listed" (
  seed: u64,
  corners: Corners,
) {
  _ = expect_good_factory_plan(samples.factory_sample(seed, corners))
}

test "a run of plans with --joints factory is good, and hidden joints save tiles in some" {
  var saved = 0
  for seed in 0..30 {
    for corners in Corners.all {
      saved += expect_good_factory_plan(samples.factory_sample(u64(seed), corners))
    }
  }

  expect saved > 0
}
