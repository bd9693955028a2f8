import ./testing/shapes { box_mm, ring_mm }

fn tile() -> Offcut { new_tile(point(300_000, 300_000)) }

// The half of a tile that's above its rising diagonal.
fn upper_half() -> Offcut {
  tile().behind(left_of(Segment { from: point(0, 0), to: point(300_000, 300_000) }))
}

test "a small piece can go in any corner of a new tile" {
  expect tile().placements(box_mm(10, 10, 110, 60), [:straight]).map(placement => placement.shift)
    == ring_mm([(-10, -10), (190, -10), (190, 240), (-10, 240)])
}

test "a piece fits with nothing to spare, but not with a micrometre too little" {
  expect tile().placements(rectangle(point(300_000, 300_000)), [:straight]).size == 1
  expect tile().placements(rectangle(point(300_001, 1000)), Turn.all).is_empty()
  expect upper_half().placements(rectangle(point(150_000, 150_000)), [:straight]).size == 1
  expect upper_half().placements(rectangle(point(150_001, 150_000)), [:straight]).is_empty()
}

test "a piece that only fits when it's turned needs that turn to be allowed" {
  lower_half = ring_mm([(0, 0), (300, 0), (300, 300)])
  expect upper_half().placements(lower_half, [:straight, :quarter, :three_quarters]).is_empty()
  expect upper_half().placements(lower_half, Turn.all)
    == [Placement { turn: :half, shift: point(300_000, 300_000) }]
}

test "a piece doesn't fit on its mirror image" {
  wedge = tile().behind(left_of(Segment { from: point(300_000, 0), to: point(0, 100_000) }))
  expect wedge.placements(ring_mm([(0, 0), (300, 0), (0, 100)]), Turn.all).size == 1
  expect wedge.placements(ring_mm([(0, 0), (300, 0), (300, 100)]), Turn.all).is_empty()
}
