import random
import ./testing/job { Job }
import ./testing/model { tolerance }
import ./testing/samples { spot }

// The random rooms are small, so they would hide an angle that's slightly off.
test "a tile is in its true place even 10 km from the starting point" (seed: u64) {
  var rng = random.new(seed)
  degrees = rng.float() * 720 - 360
  grid = Grid { width: 600_000, height: 300_000, grout: 3000, degrees, start: point(500, -700) }
  job = Job { rings: [], width: 600, height: 300, grout: 3, degrees, start: (0.5, -0.7) }

  cell = Cell { column: rng.between(-17_000, 17_000), row: rng.between(-33_000, 33_000) }
  corner = grid.to_room(cell, point(0, 0))
  expect model.distance(spot(corner), job.tile_at((cell.column, cell.row))[0]) < tolerance
  expect grid.from_room(corner) == grid.corner_of(cell)
}

test "whole turns make no difference, however many there are" {
  far = point(10_000_000_000, 0)
  expect rotated(far, 90 + 360 * each(-1.0, 1e12)) == point(0, 10_000_000_000)
}
