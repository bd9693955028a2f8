// How a piece is moved between its place on the floor and the tile that it's cut from. A placement
// can only turn and slide, so there's no way to write a flip.
import ./geometry { Point, Segment, handedness, point, squared_distance }

// How far a piece is turned counterclockwise after it's cut, to lay it.
pub table Turn   | degrees: Int {
  straight       | 0
  quarter        | 90
  half           | 180
  three_quarters | 270
}

// Goes from the floor back to the tile, so it turns clockwise.
pub fn Turn.undo(self, p: Point) -> Point {
  match self {
    :straight => p
    :quarter => point(p.y, -p.x)
    :half => point(-p.x, -p.y)
    :three_quarters => point(-p.y, p.x)
  }
}

pub data Placement { turn: Turn, shift: Point }

// Returns where a point of a piece, measured from its cell's corner, lies on the tile.
pub fn Placement.on_tile(self, p: Point) -> Point { @turn.undo(p).plus(@shift) }

pub fn Placement.edge_on_tile(self, side: Segment) -> Segment {
  Segment { from: @on_tile(side.from), to: @on_tile(side.to) }
}

pub proof fn never_flips_or_stretches(placement: Placement, a: Point, b: Point, c: Point) {
  claim squared_distance(placement.on_tile(a), placement.on_tile(b)) == squared_distance(a, b)
  claim handedness(placement.on_tile(a), placement.on_tile(b), placement.on_tile(c))
    == handedness(a, b, c)
}

// Returns true if turning the step (x, y) counterclockwise by 0, 90, 180 or 270 degrees gives `to`.
spec fn turns_to(x: Int, y: Int, degrees: Int, to: Point) -> Bool {
  cos = if degrees == 0 { 1 } else if degrees == 180 { -1 } else { 0 }
  sin = if degrees == 90 { 1 } else if degrees == 270 { -1 } else { 0 }
  to.x == x * cos - y * sin and to.y == x * sin + y * cos
}

// The degrees that a plan prints are those that turn the sawn piece back to fit its cell.
pub proof fn degrees_turn_it_back(placement: Placement, a: Point, b: Point) {
  claim turns_to(
    placement.on_tile(b).x - placement.on_tile(a).x,
    placement.on_tile(b).y - placement.on_tile(a).y,
    placement.turn.degrees,
    b.minus(a),
  )
}

test "what points right on the tile points up after a quarter turn" {
  expect Turn.all.map(turn => turn.undo(point(0, 1)))
    == [point(0, 1), point(1, 0), point(0, -1), point(-1, 0)]
}
