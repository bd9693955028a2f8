import ./testing/shapes { are_crossed, ring }

fn segment(x0: Int, y0: Int, x1: Int, y1: Int) -> Segment {
  Segment { from: point(x0, y0), to: point(x1, y1) }
}

test "an area is signed by the ring's direction, and holes subtract" {
  square = rectangle(point(10, 10))
  expect twice_area(square) == 200
  expect twice_area(square.reversed()) == -200
  expect Shape { outline: square, holes: [ring([(2, 2), (2, 4), (4, 2)])] }.twice_area() == 196
}

test "segments that only touch don't cross" {
  expect are_crossed(segment(0, 0, 4, 4), segment(0, 4, 4, 0))
  expect not are_crossed(segment(0, 0, 4, 4), segment(2, 2, 4, 0))
  expect not are_crossed(segment(0, 0, 4, 4), segment(1, 1, 6, 6))
}

test "nearness is exact beside a segment and past its ends" {
  slope = segment(0, 0, 40, 30)
  p = each(point(17, 19), point(-3, -4), point(45, 30))  // Each is 5 away.
  expect not slope.is_near_point(p, 5)
  expect slope.is_near_point(p, 6)
}

test "nearness holds up over kilometres" {
  wall = segment(-10_000_000_000, -10_000_000_000, 10_000_000_000, 10_000_000_000)
  expect not wall.is_near_point(point(10_000_000_000, -10_000_000_000), 50)
  expect wall.is_near_point(point(0, 70), 50) and not wall.is_near_point(point(0, 71), 50)
  expect wall.is_near(segment(0, 70, -10_000_000_000, 10_000_000_000), 50)
  expect not wall.is_near(segment(0, 71, -10_000_000_000, 10_000_000_000), 50)
  expect not wall.is_near(segment(0, 10_000_000_000, -10_000_000_000, 10_000_000_000), 50)
}

test "two segments are near just if they cross, or an end of one is near the other" {
  points = List.filled_by(16, index => point(index % 4 * 2, index / 4 * 3))
  segments = points
    .flat_map(from => points.map(to => Segment { from, to }))
    .filter(line => line.from != line.to)
  distance = each(0, 1, 2, 5)
  for a in segments {
    for b in segments {
      has_near_end = [b.from, b.to].any(p => a.is_near_point(p, distance))
        or [a.from, a.to].any(p => b.is_near_point(p, distance))
      expect a.is_near(b, distance) == (are_crossed(a, b) or has_near_end)
    }
  }
}

test "a point level with a corner is judged like any other" {
  notched = ring([(0, 0), (10, 0), (10, 10), (5, 5), (0, 10)])
  expect encloses(notched, point(2, 5)) and encloses(notched, point(8, 5))
  expect not encloses(notched, point(5, 8)) and not encloses(notched, point(-1, 5))
}

test "simplifying drops repeats, straight corners and spikes" {
  messy = ring([(5, 0), (10, 0), (10, 0), (10, 15), (10, 10), (0, 10), (0, 0)])
  expect simplified(messy) == ring([(10, 0), (10, 10), (0, 10), (0, 0)])
  expect simplified(ring([(0, 0), (5, 0), (5, 5), (5, 0)])).size < 3
}

type Small = Int where 0 <= it <= 3

test "simplifying keeps the area, and leaves only real corners" (corners: List<(Small, Small)>) {
  original = corners.map(((x, y)) => point(x, y))
  kept = simplified(original)
  expect twice_area(kept) == twice_area(original)
  if kept.size < 3 { return }
  for index, side in edges(kept) {
    expect bend(side.from, side.to, kept[(index + 2) % kept.size]) != 0
  }
}

test "a hull bridges a notch, and has no straight corners" {
  expect convex_hull(ring([(0, 0), (5, 0), (10, 0), (10, 6), (4, 6), (4, 10), (0, 10)]))
    == ring([(0, 0), (10, 0), (10, 6), (4, 10), (0, 10)])
}
