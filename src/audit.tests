import random { Rng }
import ./geometry { Shape, point }
import ./grid { Cell, Grid }
import ./joints { Joint }
import ./layout { Layout, Piece }
import ./placement { Placement, Turn }
import ./plan { Rules }
import ./room { Room }
import ./testing/model { Polygon, contains, offset_from_line, sides }
import ./testing/samples { spot }
import ./testing/shapes { box_mm, ring, ring_mm }

// A step that puts a piece's corner this many micrometres from the tile's.
fn step(piece: Int, x: Int, y: Int, turn: Turn = :straight) -> Step {
  Step { piece, source: none, placement: Placement { turn, shift: point(x, y) }, cuts: [] }
}

// Audits a plan for two 100 mm squares, on 300 mm tiles, with a 3 mm kerf and half turns.
fn passes(tiles: [List<Step>], joints: List<List<Joint>>? = none) -> Bool {
  square = Piece {
    cell: Cell { column: 0, row: 0 },
    shape: Shape { outline: box_mm(0, 0, 100, 100) },
  }

  is_sound(Plan {
    grid: Grid { width: 300_000, height: 300_000 },
    rules: Rules { kerf: 3000, turns: [:half] },
    layout: Layout { pieces: [square, square] },
    joints,
    cut_tiles: tiles.map(steps => CutTile { steps }),
  })
}

test "each piece has to be cut exactly once" {
  expect passes([[step(1, 0, 0)], [step(0, 0, 0)]])
  expect not passes([[step(0, 0, 0)]])
  expect not passes([[step(0, 0, 0)], [step(0, 0, 0)]])
  expect not passes([[step(0, 0, 0)], [step(1, 0, 0)], [step(2, 0, 0)]])
}

test "a piece may not overhang its tile" {
  expect passes([[step(0, 0, 0), step(1, 200_000, 200_000)]])
  (x, y) = each((-1, 0), (0, -1), (200_001, 0), (0, 200_001))
  expect not passes([[step(0, 0, 0)], [step(1, x, y)]])
}

test "a piece may not lie inside another, however far from its edges" {
  expect not are_clear(box_mm(0, 0, 100, 100), box_mm(40, 40, 60, 60), 3000)
  expect not are_clear(box_mm(40, 40, 60, 60), box_mm(0, 0, 100, 100), 3000)
}

test "a turn has to be allowed" {
  expect passes([[step(0, 0, 0), step(1, 300_000, 300_000, :half)]])
  expect not passes([[step(0, 0, 0), step(1, 200_000, 300_000, :quarter)]])
}

test "a joint edge that shows has to be along an edge of its tile" {
  left = Segment { from: point(0, 100_000), to: point(0, 0) }
  (shown, hidden) = (Joint { edge: left }, Joint { edge: left, shows: false })
  expect passes([[step(0, 3, 50_000), step(1, 300_000, 300_000, :half)]], [[shown], [shown]])
  expect not passes([[step(0, 4, 0)], [step(1, 0, 0)]], [[hidden, shown], []])
  expect not passes([[step(0, 0, 0), step(1, 200_000, 0)]], [[], [shown]])
  expect passes([[step(0, 0, 0), step(1, 200_000, 0)]], [[shown], [hidden]])
}

test "the whole kerf has to fit, between edges and between corners" {
  expect passes([[step(0, 0, 0), step(1, 103_000, 0)]])
  expect not passes([[step(0, 0, 0), step(1, 102_999, 0)]])
  expect passes([[step(0, 0, 0), step(1, 101_800, 102_400)]])
  expect not passes([[step(0, 0, 0), step(1, 101_800, 102_399)]])
}

test "with no kerf, pieces may touch but not overlap" {
  square = box_mm(0, 0, 10, 10)
  touching = [box_mm(10, 0, 20, 10), box_mm(10, 3, 20, 5), box_mm(10, 10, 20, 20)]
  overlapping = [
    square,
    box_mm(9, 0, 20, 10),
    box_mm(9, 9, 20, 20),
    box_mm(2, 2, 4, 4),
    ring_mm([(5, 0), (10, 5), (5, 10), (0, 5)]),
    ring_mm([(0, 0), (15, -5), (10, 10)]),
  ]
  expect touching.all(other => are_clear(square, other, 0) and are_clear(other, square, 0))
  expect not overlapping.any(other => are_clear(square, other, 0) or are_clear(other, square, 0))
}

type Small = Int where 0 <= it <= 4

test "two boxes are clear just if they are apart along an axis" (
  x: Small,
  y: Small,
  w: Small,
  h: Small,
) {
  box = ring([(x, y), (x + w + 1, y), (x + w + 1, y + h + 1), (x, y + h + 1)])
  is_apart = x >= 4 or y >= 4 or x + w + 1 <= 2 or y + h + 1 <= 2
  expect are_clear(box, ring([(2, 2), (4, 2), (4, 4), (2, 4)]), 0) == is_apart
}

// With so few places for corners, two outlines often touch or share part of an edge.
fn small_outline(edit rng: Rng) -> Ring {
  loop {
    (left, count) = (rng.between(0, 2), rng.between(3, 6))
    corners = List.filled_by(count, _ => (left + rng.between(0, 3), rng.between(0, 3)))
    room = Room(ring_mm(corners), []) catch _ { continue }
    return room.floor.outline
  }
}

fn overlap(a: Polygon, b: Polygon) -> Bool {
  for (p, q) in sides(a) {
    for (r, s) in sides(b) {
      if offset_from_line(r, p, q) * offset_from_line(s, p, q) < 0
          and offset_from_line(p, r, s) * offset_from_line(q, r, s) < 0 {
        return true
      }
    }
  }

  model.spots_in_every_region([a, b]).any(p => contains([a], p) and contains([b], p))
}

test "with no kerf, any two outlines are clear just if they share no material" (seed: u64) {
  var rng = random.new(seed)
  for _ in 0..50 {
    (a, b) = (small_outline(edit rng), small_outline(edit rng))
    expect are_clear(a, b, 0) == not overlap(a.map(p => spot(p)), b.map(p => spot(p)))
  }
}
