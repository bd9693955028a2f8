import ./room { Room }
import ./testing/shapes { box_mm, ring, ring_mm }

// Clips a room to the tile from (0, 0) to (10, 10). Each ring starts at its lowest left corner.
fn clipped(outline: Ring, holes: [Ring] = []) -> List<Shape>? {
  walls = walls_of(Room(outline, holes).floor)
  tiles = Grid { width: 10_000, height: 10_000 }
  pieces =
    try pieces_in(tiles, Cell { column: 0, row: 0 }, walls, List.filled_by(walls.size, i => i))
  pieces
    .map(piece => Shape { outline: tidy(piece.outline), holes: piece.holes.map(h => tidy(h)) })
    .sorted_by(piece => (piece.outline[0].x, piece.outline[0].y))
}

fn tidy(corners: [Point]) -> Ring {
  first = corners.find_min_by(p => (p.x, p.y)) else panic("a ring has corners")
  corners[first..] + corners[..first]
}

fn solid(outlines: [Ring]) -> List<Shape> { outlines.map(outline => Shape { outline }) }

fn hall() -> Ring { box_mm(-50, -50, 50, 50) }

test "walls along the border or through a corner don't enter the tile" {
  expect clipped(box_mm(0, 0, 10, 10)) is none
  expect clipped(ring_mm([(-5, 5), (5, -5), (-5, -5)])) is none
}

test "a straight wall cuts a strip or a triangle" {
  expect clipped(box_mm(-5, -5, 4, 20)) == solid([box_mm(0, 0, 4, 10)])
  expect clipped(ring_mm([(-5, -5), (20, -5), (20, 20)]))
    == solid([ring_mm([(0, 0), (10, 0), (10, 10)])])
}

test "an outside corner leaves an L" {
  expect clipped(hall(), [box_mm(4, 6, 20, 20)])
    == solid([ring_mm([(0, 0), (10, 0), (10, 6), (4, 6), (4, 10), (0, 10)])])
}

test "a partition splits a tile in two" {
  expect clipped(hall(), [box_mm(4, -5, 6, 20)])
    == solid([box_mm(0, 0, 4, 10), box_mm(6, 0, 10, 10)])
}

test "a corner that reaches the far edge splits a tile in two" {
  expect clipped(hall(), [ring_mm([(5, 10), (2, -5), (8, -5)])]) == solid([
    ring_mm([(0, 0), (3, 0), (5, 10), (0, 10)]),
    ring_mm([(5, 10), (7, 0), (10, 0), (10, 10)]),
  ])
}

test "a column that touches all four edges leaves four pieces" {
  pieces = clipped(hall(), [ring_mm([(5, 0), (10, 5), (5, 10), (0, 5)])]) else panic("it enters")
  expect pieces.map(piece => Int(piece.twice_area())) == List.filled(4, 25_000_000)
}

test "a pipe becomes a hole in the piece that surrounds it" {
  pipe = ring_mm([(7, 2), (7, 4), (9, 2)])
  expect clipped(hall(), [pipe]) == [Shape { outline: box_mm(0, 0, 10, 10), holes: [pipe] }]
  expect clipped(hall(), [box_mm(4, -5, 6, 20), pipe]) == [
    Shape { outline: box_mm(0, 0, 4, 10) },
    Shape { outline: box_mm(6, 0, 10, 10), holes: [pipe] },
  ]
}

test "a room may be smaller than a tile" {
  pipe = ring_mm([(3, 3), (3, 4), (4, 3)])
  expect clipped(box_mm(1, 1, 9, 9), [pipe])
    == [Shape { outline: box_mm(1, 1, 9, 9), holes: [pipe] }]
}

test "a wall that misses a corner by a rounding error leaves no crumb" {
  expect clipped(ring([(-5000, 5001), (5001, -5000), (-5000, -5000)])) == solid([])
}
