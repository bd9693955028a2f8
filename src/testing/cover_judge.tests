// Judges whether the pieces and whole tiles cover the floor exactly, apart from grout.
import ./job { Job }
import ./model {
  Polygon, Spot, between, contains, is_near_border, shared_area, shared_part, signed_area,
  spots_in_every_region, tolerance,
}

// A whole tile or a piece where it lies in the room, with its outline first and then its holes.
pub data Laid { cell: (Int, Int), rings: List<Polygon> }

pub fn whole_tiles(job: Job, row: Int, first_column: Int, last_column: Int) -> List<Laid> {
  var laid = List<Laid>()
  for column in first_column..=last_column {
    laid.push(Laid { cell: (column, row), rings: [job.tile_at((column, row))] })
  }

  laid
}

// Expects each cell to hold as much tile as it has floor, and sample points all over each cell to
// be covered once if they are floor and not grout, and otherwise not at all.
pub fn expect_exact_cover(job: Job, laid: [Laid]) {
  cells = job.rings[0].map(p => job.cell_at(p))
  (columns, rows) = (cells.map(cell => cell.0).sorted(), cells.map(cell => cell.1).sorted())
  var seen = 0
  for column in columns[0]..=columns[columns.size - 1] {
    for row in rows[0]..=rows[rows.size - 1] {
      here = laid.filter(piece => piece.cell == (column, row))
      seen += here.size
      expect_cover_of(job, job.tile_at((column, row)), here)
    }
  }

  expect seen == laid.size
}

fn expect_cover_of(job: Job, tile: Polygon, laid: [Laid]) {
  floor_area = shared_area(job.rings[0], tile) - job.rings[1..].sum(hole => shared_area(hole, tile))
  laid_area = laid.sum(piece => piece.rings.sum(ring => signed_area(ring)))
  expect (laid_area - floor_area).abs() <= tolerance * 2 * (job.width + job.height)

  for piece in laid {
    for corner in piece.rings.flat_map(ring => ring) {
      expect contains([tile], corner) or is_near_border([tile], corner, tolerance)
      expect contains(job.rings, corner) or is_near_border(job.rings, corner, tolerance)
    }
  }

  expect badly_covered_spot(job, tile, laid) is none
}

// A sum of areas would hide a crumb in the rounding of a long edge. So this also looks into each
// region between the walls and the pieces' edges.
fn badly_covered_spot(job: Job, tile: Polygon, laid: [Laid]) -> Spot? {
  var spots = spots_in_every_region(
    [tile] + job.rings.map(ring => shared_part(ring, tile)) + laid.flat_map(piece => piece.rings)
  ).filter(p => contains([tile], p) and not is_near_border([tile], p, tolerance))
  for across in [0.03, 0.37, 0.71, 0.98] {
    for up in [0.02, 0.29, 0.61, 0.97] {
      spots.push(between(between(tile[0], tile[1], across), between(tile[3], tile[2], across), up))
    }
  }

  for p in spots {
    layers = if contains(job.rings, p) { 1 } else { 0 }
    if laid.count(piece => contains(piece.rings, p)) != layers
        and not is_near_border(job.rings, p, tolerance) {
      return p
    }
  }

  none
}

test "the model notices a crumb that's missing, or laid twice, beside a large piece" {
  // A partition leaves a strip on the left, and a triangle of 0.005 mm² in the upper right corner.
  job = Job {
    rings: [
      [(-900, -900), (900, -900), (900, 900), (-900, 900)],
      [(100, -50), (649.9, -50), (249.9, 350), (100, 350)],
    ],
    width: 300,
    height: 300,
    grout: 0,
    degrees: 0,
    start: (0, 0),
  }

  strip = Laid { cell: (0, 0), rings: [[(0, 0), (100, 0), (100, 300), (0, 300)]] }
  crumb = Laid { cell: (0, 0), rings: [[(300, 299.9), (300, 300), (299.9, 300)]] }
  tile = job.tile_at((0, 0))
  expect badly_covered_spot(job, tile, [strip, crumb]) is none
  expect badly_covered_spot(job, tile, [strip]) is not none
  expect badly_covered_spot(job, tile, [strip, crumb, crumb]) is not none
}
