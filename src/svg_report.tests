import ./geometry { encloses }
import ./grid { Grid }
import ./layout { lay_out }
import ./nest { nest }
import ./plan { Rules }
import ./room { Room }
import ./samples { box_mm, ring_mm }

test "a number is put on its piece, and not in a notch or a hole" {
  l_shape = ring_mm([(0, 0), (300, 0), (300, 20), (20, 20), (20, 300), (0, 300)])
  expect encloses(l_shape, label_point(Shape { outline: l_shape }))

  hole = box_mm(20, 20, 280, 280).reversed()
  expect not encloses(hole, label_point(Shape { outline: box_mm(0, 0, 300, 300), holes: [hole] }))
}

test "the page shows y running up, so that no piece is drawn mirrored" {
  view = fitted(bounds_of(box_mm(0, 0, 100, 50)), top: 0, width: 200, height: 200)
  triangle = Shape { outline: ring_mm([(0, 0), (100, 0), (0, 50)]) }
  expect shape(view, triangle, "red", 1).text().contains("M20.00 100.00L220.00 100.00L20.00 0.00Z")
}

test "each piece is drawn and numbered on the floor, and again on its tile" {
  room = Room(box_mm(0, 0, 390, 390), [])
  grid = Grid { width: 300_000, height: 300_000 }
  svg = render(nest(grid, lay_out(room, grid), Rules { kerf: 2000 }), room.floor)
  expect ["1", "2", "3"].all(number => svg.count(">{number}</text>") == 2)

  // That's the floor, one whole tile, two cut tiles, and three pieces twice.
  expect svg.count("<path") == 10
}

test "a piece that has to be turned says so on its tile" {
  room = Room(box_mm(0, 0, 390, 390), [])
  grid = Grid { width: 300_000, height: 300_000 }
  plan = nest(grid, lay_out(room, grid), Rules { kerf: 2000, turns: [:quarter] })
  expect render(plan, room.floor).count(">↺90°</text>") == 1
}
