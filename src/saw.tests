import ./geometry { bounds_of, point }
import ./offcut { new_tile }
import ./samples { box_mm, ring_mm }

fn cuts_for(outline: [Point]) -> List<Cut> {
  cut_out(new_tile(point(300_000, 300_000)), outline, 3000)
}

test "a strip takes one cut, and the kerf comes out of the leftover" {
  [cut] = cuts_for(box_mm(0, 0, 100, 300)) else panic("one cut")
  expect cut.path == ring_mm([(100, 0), (100, 300)])
  expect cut.leftover.sketch.bounds() == bounds_of(box_mm(103, 0, 300, 300))
}

test "the cut that frees more comes first, and the next one is shorter for it" {
  cuts = cuts_for(box_mm(0, 0, 200, 50))
  expect cuts.map(cut => cut.path)
    == [ring_mm([(300, 50), (0, 50)]), ring_mm([(200, 0), (200, 50)])]
  expect cuts.map(cut => cut.leftover.sketch.bounds())
    == [bounds_of(box_mm(0, 53, 300, 300)), bounds_of(box_mm(203, 0, 300, 50))]
}

test "a trim that's thinner than the blade leaves nothing" {
  [cut] = cuts_for(box_mm(0, 0, 298, 300)) else panic("one cut")
  expect cut.leftover.sketch.corners.is_empty()
}

test "a piece that fills the stock takes no cut" {
  expect cuts_for(box_mm(0, 0, 300, 300)).is_empty()
}
