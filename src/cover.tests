import random
import ./geometry { Ring, rectangle }
import ./layout { Piece, Run, lay_out }
import ./testing/samples { Corners }
import ./testing/shapes { box_mm, ring_mm }

const squares = Grid { width: 300_000, height: 300_000, grout: 3000 }

fn piece(column: Int, outline: Ring, holes: List<Ring> = []) -> Piece {
  Piece { cell: Cell { column, row: 0 }, shape: Shape { outline, holes } }
}

fn run(first_column: Int, last_column: Int, row: Int = 0) -> Run {
  Run { row, first_column, last_column }
}

test "whole tiles have to lie on the floor, once each" {
  room = Room(box_mm(0, 0, 906, 300), [])
  expect is_exact(room, squares, Layout { runs: [run(0, 2)] })
  expect is_exact(room, squares, Layout { runs: [run(2, 2), run(0, 1)] })

  wrong: List<List<Run>> = [
    [],
    [run(0, 1)],
    [run(1, 3)],
    [run(0, 0), run(2, 2)],
    [run(0, 1), run(1, 2)],
    [run(0, 2, row: 1)],
    [run(0, 4), run(5, 2)],
  ]
  expect not wrong.any(runs => is_exact(room, squares, Layout { runs }))
}

test "a piece has to have the floor's shape, and not just its area" {
  room = Room(ring_mm([(0, 0), (200, 0), (0, 100)]), [])
  expect is_exact(room, squares, Layout { pieces: [piece(0, room.floor.outline)] })

  outline = each(ring_mm([(0, 0), (200, 0), (200, 100)]), ring_mm([(1, 0), (201, 0), (1, 100)]))
  expect not is_exact(room, squares, Layout { pieces: [piece(0, outline)] })
}

test "a piece may not reach into the grout, or make up for another" {
  room = Room(box_mm(0, 0, 302, 300), [])
  whole = box_mm(0, 0, 300, 300)
  expect is_exact(room, squares, Layout { pieces: [piece(0, whole)] })
  expect not is_exact(room, squares, Layout { pieces: [piece(0, room.floor.outline)] })

  pieces: List<Piece> = [piece(0, whole), piece(0, whole), piece(0, whole.reversed())]
  expect not is_exact(room, squares, Layout { pieces })
}

test "a hole has to be cut from the piece that surrounds it" {
  pipe = box_mm(20, 20, 40, 40).reversed()
  room = Room(box_mm(0, -50, 300, 303), [box_mm(100, -2, 200, 302), pipe])
  (left, right) = (box_mm(0, 0, 100, 300), box_mm(200, 0, 300, 300))
  below = Piece {
    cell: Cell { column: 0, row: -1 },
    shape: Shape { outline: box_mm(0, 253, 300, 300) },
  }

  expect is_exact(room, squares, Layout {
    pieces: [below, piece(0, left, [pipe]), piece(0, right)],
  })

  expect not is_exact(room, squares, Layout {
    pieces: [below, piece(0, left), piece(0, right, [pipe])],
  })

  expect not is_exact(room, squares, Layout { pieces: [below, piece(0, left), piece(0, right)] })
}

test "a crumb of 3 micrometres is missed" {
  room = Room(rectangle(point(303_003, 303_003)), [])
  var layout = lay_out(room, squares)
  expect layout.pieces.pop()?.shape.outline.has(point(3, 3)) == true
  expect not is_exact(room, squares, layout)
}

type Slip = drop_piece | repeat_piece | move_piece | move_corner | drop_hole | drop_tile

test "any one slip in a layout is noticed" (seed: u64, corners: Corners, slip: Slip) {
  var rng = random.new(seed +% 1)
  sample = samples.sample(seed, corners)
  good = lay_out(sample.room, sample.grid)
  if good.pieces.is_empty() { return }

  var layout = copy good
  at = rng.below(layout.pieces.size)
  match slip {
    :drop_piece => _ = layout.pieces.remove(at)
    :repeat_piece => layout.pieces.push(good.pieces[at])
    :move_piece => layout.pieces[at].cell.row += 1
    :move_corner => {
      edit outline = layout.pieces[at].shape.outline
      outline[rng.below(outline.size)].x += 1
    }
    :drop_hole => for edit changed in layout.pieces { _ = changed.shape.holes.pop() }
    :drop_tile => if edit layout.runs.last() is some(last) { last.last_column -= 1 }
  }

  expect is_exact(sample.room, sample.grid, layout) == (layout == good)
}
