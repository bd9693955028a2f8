import ./factory_edge { is_factory_edge }
import ./geometry { bounds_of, edge, point }
import ./offcut { new_tile }
import ./testing/shapes { box_mm, ring, ring_mm }

fn cuts_for(outline: [Point]) -> List<Cut> {
  cut_out(new_tile(point(300_000, 300_000)), outline, 3000)
}

test "a strip takes one cut, and the kerf comes out of the leftover" {
  [cut] = cuts_for(box_mm(0, 0, 100, 300)) else panic("one cut")
  expect cut.path == ring_mm([(100, 0), (100, 300)])
  expect cut.leftover.sketch.bounds() == bounds_of(box_mm(103, 0, 300, 300))
}

test "the cut that frees more comes first, and the next one is shorter for it" {
  cuts = cuts_for(box_mm(0, 0, 200, 50))
  expect cuts.map(cut => cut.path)
    == [ring_mm([(300, 50), (0, 50)]), ring_mm([(200, 0), (200, 50)])]
  expect cuts.map(cut => cut.leftover.sketch.bounds())
    == [bounds_of(box_mm(0, 53, 300, 300)), bounds_of(box_mm(203, 0, 300, 50))]
}

test "a trim that's thinner than the blade leaves nothing" {
  [cut] = cuts_for(box_mm(0, 0, 298, 300)) else panic("one cut")
  expect cut.leftover.sketch.corners.is_empty()
}

test "a piece that fills the stock takes no cut" {
  expect cuts_for(box_mm(0, 0, 300, 300)).is_empty()
}

test "an L's notch comes out whole, after the straight cuts" {
  cuts = cuts_for(ring_mm([(0, 0), (250, 0), (250, 50), (40, 50), (40, 300), (0, 300)]))
  expect cuts.map(cut => cut.path)
    == [ring_mm([(250, 0), (250, 300)]), ring_mm([(250, 50), (40, 50), (40, 300)])]
  expect cuts[1].leftover.sketch.bounds() == bounds_of(box_mm(43, 53, 250, 300))
}

test "a small notch is passed over if a straight cut frees more" {
  cuts = cuts_for(ring_mm([(0, 0), (50, 0), (50, 40), (40, 40), (40, 50), (0, 50)]))
  expect cuts[0].path == ring_mm([(90, 0), (0, 90)])
  expect cuts.all(cut => cut.path.size == 2)
}

// Returns the stop of a notch with this path, in a piece that fills the rest of a tile's corner, or
// none if the notch is passed over.
fn stop_of(path: [(Int, Int)], kerf: Gap) -> Int? {
  outline = ring_mm([(0, 300), (0, 0), (300, 0)]) + ring(path)
  cuts = cut_out(new_tile(point(300_000, 300_000)), outline, kerf)
  cuts.first_where(cut => cut.path.size == 3)?.stop_short
}

test "the cuts stop short of a corner that's sharper than a right angle" {
  (sharp, square) = (
    ring_mm([(0, 0), (300, 0), (300, 300), (150, 149), (0, 300)]),
    ring_mm([(0, 0), (300, 0), (300, 300), (150, 150), (0, 300)]),
  )
  expect cuts_for(sharp).map(cut => (cut.path.size, cut.stop_short)) == [(3, 100)]
  expect cuts_for(square).map(cut => (cut.path.size, cut.stop_short)) == [(3, 0)]
}

test "the stop is rounded up, unless it's a whole number of tenths" {
  // The tangent is 2.
  path = [(300_000, 200_000), (100_000, 100_000), (100_000, 300_000)]
  expect stop_of(path, kerf: 2000) == 1000
  expect stop_of(path, kerf: 2001) == 1100
}

test "a corner that the blade would bite by under 0.004 mm has no stop" {
  expect stop_of([(300_000, 100_400), (100_000, 100_000), (100_000, 300_000)], kerf: 2000) == 0
  expect stop_of([(300_000, 100_401), (100_000, 100_000), (100_000, 300_000)], kerf: 2000) == 100
}

test "a sharp notch is passed over if the blade is so thin that its cuts wouldn't meet" {
  // At 0.1 mm from this corner, it's 0.0618 mm from either side to the middle.
  path = [(300_000, 200_000), (100_000, 100_000), (100_000, 300_000)]
  expect stop_of(path, kerf: 61) is none
  expect stop_of(path, kerf: 62) == 100
}

test "a snap cutter goes straight across a notch's mouth, whatever its angle" {
  corner = each(40, 50, 60)
  outline = ring_mm([(0, 0), (300, 0), (300, 50), (corner, corner), (50, 300), (0, 300)])
  expect cut_out(new_tile(point(300_000, 300_000)), outline, 0).map(cut => cut.path)
    == [ring_mm([(300, 50), (50, 300)])]
}

test "a notch is taken if an edge passes behind its corner, but not if one passes in front" {
  chamfer = each(80, 120)
  cuts = cuts_for(ring_mm([
    (300, 0),
    (300, 50),
    (50, 50),
    (50, 300),
    (0, 300),
    (0, chamfer),
    (chamfer, 0),
  ]))
  expect cuts.any(cut => cut.path.size == 3) == (chamfer == 80)
}

test "a cut across a tip is drawn out as far as the blade cuts" {
  [cut] = cuts_for([point(0, 0), point(400, 0), point(0, 300)]) else panic("one cut")
  expect cut.path == [point(3600, -2400), point(-1800, 1650)]
}

test "a cut that's shorter than 5 mm is drawn out at both ends" {
  cuts = cut_out(new_tile(point(300_000, 1000)), box_mm(0, 0, 100, 1), each(0, 3000))
  expect cuts.map(cut => cut.path) == [ring_mm([(100, -2), (100, 3)])]
}

test "a notch is passed over if one of its sides is too short to mark" {
  depth = each(199, 200)
  notch: List<Point> = [point(300_000, 300_000 - depth), point(9000, 300_000 - depth)]
  outline = ring_mm([(9, 300), (0, 300), (0, 0), (300, 0)]) + notch
  cuts = cut_out(new_tile(point(300_000, 300_000)), outline, 1)
  expect cuts.any(cut => cut.path.size == 3) == (depth == 200)
}

test "an edge near the tile's own is a factory edge just if no cut is made along it" {
  gap = each(0..8)
  outline = ring([(gap, 0), (300_000, 0), (300_000, 300_000), (gap, 300_000)])
  expect is_factory_edge(edge(outline, 3), point(300_000, 300_000)) == cuts_for(outline).is_empty()
}
