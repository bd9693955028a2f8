import ./convex { nearest_point }
import ./geometry { encloses }
import ./testing/shapes { box_mm, ring, ring_mm }

// A label of 40 by 20 mm.
fn fit_on(piece: Shape) -> Fit { fit(piece, vec2(40_000, 20_000)) }

test "a label keeps its size where there's room, and shrinks to a strip's width or height" {
  (right, top, scale) = each((300, 300, 1.0), (10, 300, 0.25), (300, 10, 0.5))
  expect fit_on(Shape { outline: box_mm(0, 0, right, top) })
    == Fit { center: vec2(F64(right) * 500, F64(top) * 500), scale }
}

test "a slanting strip leaves room for the label's corners" {
  outline = ring_mm([(0, 0), (30, 0), (330, 300), (300, 300)])
  expect fit_on(Shape { outline }).scale == 0.5
}

test "a label is put on its piece, and not in a notch or a hole" {
  l_shape = ring_mm([(0, 0), (300, 0), (300, 20), (20, 20), (20, 300), (0, 300)])
  expect encloses(l_shape, nearest_point(fit_on(Shape { outline: l_shape }).center))

  hole = box_mm(20, 20, 280, 280).reversed()
  frame = Shape { outline: box_mm(0, 0, 300, 300), holes: [hole] }
  expect not encloses(hole, nearest_point(fit_on(frame).center))
}

test "a label goes on the wider arm of a thin L" {
  outline = ring_mm([(0, 0), (300, 0), (300, 10), (1, 10), (1, 300), (0, 300)])
  expect fit_on(Shape { outline }) == Fit { center: vec2(150_000, 5000), scale: 0.5 }
}

test "a crumb that's been rounded flat has no room" {
  outline = each(ring([(5, 5), (5, 5), (5, 5)]), ring([(5, 5), (5, 5), (6, 7)]))
  expect fit_on(Shape { outline }) == Fit { center: vec2(5, 5), scale: 0 }
}
