import ./geometry { bounds_of, point }
import ./testing/cover_judge { Laid, expect_exact_cover, whole_tiles }
import ./testing/samples { Corners, spot }
import ./testing/shapes { box_mm, ring, ring_mm }

fn runs(rows: [(Int, Int, Int)]) -> List<Run> {
  rows.map(((row, first_column, last_column)) => Run { row, first_column, last_column })
}

const squares = Grid { width: 300_000, height: 300_000 }

test "a room that matches the grid needs no cuts" {
  grid = Grid { ..squares, grout: 3000, degrees: each(0.0, 360.0, -720.0) }

  // The room may end at a tile's edge, in the grout, or where the next tile would begin.
  room = Room(box_mm(0, 0, each(906, 907, 909), 603), [])
  expect lay_out(room, grid) == Layout { runs: runs([(0, 0, 2), (1, 0, 2)]) }
}

test "a skewed room needs no cuts if the grid is turned to match" {
  grid = Grid { ..squares, degrees: 30 }
  room = Room(ring([(0, 0), (779_423, 450_000), (479_423, 969_615), (-300_000, 519_615)]), [])
  expect lay_out(room, grid) == Layout { runs: runs([(0, 0, 2), (1, 0, 2)]) }
}

test "the starting point moves the cuts" {
  layout = lay_out(Room(box_mm(0, 0, 600, 300), []), Grid { ..squares, start: point(100_000, 0) })
  expect layout.runs == runs([(0, 0, 0)])
  expect layout.pieces.map(piece => (piece.cell.column, bounds_of(piece.shape.outline)))
    == [(-1, bounds_of(box_mm(200, 0, 300, 300))), (1, bounds_of(box_mm(0, 0, 200, 300)))]
}

test "a large hole interrupts a run" {
  layout = lay_out(Room(box_mm(0, 0, 1800, 900), [box_mm(600, 300, 1500, 600)]), squares)
  expect layout == Layout { runs: runs([(0, 0, 5), (1, 0, 1), (1, 5, 5), (2, 0, 5)]) }
}

test "a floor that lies within a grout joint needs no tile" {
  expect lay_out(Room(box_mm(301, 0, 309, 900), []), Grid { ..squares, grout: 10_000 }) == Layout {}
}

test "a crumb is planned like any other piece" {
  // The room reaches this many micrometres past its one whole tile, both ways.
  extra = each(3, 50, 1000)
  layout = lay_out(Room(rectangle(point(300_000 + extra, 300_000 + extra)), []), squares)
  expect layout.runs == runs([(0, 0, 0)])
  expect layout.pieces.map(piece => bounds_of(piece.shape.outline).size())
    == [point(extra, 300_000), point(300_000, extra), point(extra, extra)]
}

type WholeDegrees = Int where -360 <= it <= 360
type LeftWall = Int where 0 <= it <= 200_000

test "turning the room with the grid keeps the order of pieces that start at one wall" (
  degrees: WholeDegrees,
  left: LeftWall,
) {
  // Two partitions run in from the left wall, which leaves three stalls in the first cell.
  partitions = [(210_000, 190_000), (110_000, 90_000)].flat_map(((top, bottom)) => {
    ring([(left, top), (400_000, top), (400_000, bottom), (left, bottom)])
  })

  outline = ring([(left, 0), (500_000, 0), (500_000, 300_000), (left, 300_000)]) + partitions
  grid = Grid { ..squares, degrees: F64(degrees), start: point(7001, -90_002) }
  room = Room(outline.map(p => grid.to_room(Cell { column: 0, row: 0 }, p)), [])
  stalls = lay_out(room, grid).pieces.filter(piece => piece.cell.column == 0)
  expect stalls.map(piece => (bounds_of(piece.shape.outline).low.y + 500) / 1000) == [0, 110, 210]
}

test "the largest room and tile fit the arithmetic" {
  room = Room(ring_mm([(-10_000_000, -10_000_000), (10_000_000, -10_000_000), (0, 10_000_000)]), [])
  start = point(10_000_000_000, 10_000_000_000)
  layout = lay_out(room, Grid { width: 100_000_000, height: 100_000_000, degrees: 37, start })
  tiles =
    F64(layout.pieces.sum(piece => piece.shape.twice_area())) / 2e16 + F64(layout.whole_count())
  expect (tiles - 20_000).abs() < 0.0001
}

test "the pieces cover any floor exactly, apart from grout" (seed: u64, corners: Corners) {
  sample = samples.sample(seed, corners)
  job = sample.job()
  layout = lay_out(sample.room, sample.grid)
  pieces = layout.pieces.map(piece => Laid {
    cell: (piece.cell.column, piece.cell.row),
    rings: piece.shape.rings().map(corners_here => {
      corners_here.map(p => spot(sample.grid.to_room(piece.cell, p)))
    }),
  })

  whole = layout.runs.flat_map(run => whole_tiles(job, run.row, run.first_column, run.last_column))
  expect_exact_cover(job, pieces + whole)
}
