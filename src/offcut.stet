// A convex piece of stock, which is a new tile or what's left of one, and where a piece fits on it.
// Coordinates are measured from the tile's lower left corner, with its finished face up.
import ./convex { Side, Sketch, is_behind, left_of, nearest_point, reach, sketch_of }
import ./geometry { Bounds, Point, Segment, bounds_of, edges, point, rectangle }
import ./grid { Gap }
import ./placement { Placement, Turn }

// The material is what lies behind all of the sides.
pub type Offcut { sides: List<Side>, pub readonly sketch: Sketch }

pub spec fn is_on(offcut: Offcut, p: Point) -> Bool {
  every side in offcut.sides { is_behind(side, p) }
}

pub fn new_tile(size: Point) -> Offcut {
  Offcut {
    sides: edges(rectangle(size)).map(border => left_of(border)),
    sketch: sketch_of(Bounds { low: point(0, 0), high: size }),
  }
}

// Returns ways to put an outline on the offcut, each pushed into one of its corners. It may miss a
// fit that has less than a micrometre to spare.
pub fn Offcut.placements(self, outline: [Point], turns: [Turn]) -> List<Placement> {
  claim every placement in result { turns.has(placement.turn) }
  claim every placement in result {
    every p in outline { is_on(self, placement.on_tile(p)) }
  }

  var found = List<Placement>()
  for turn in turns {
    for shift in @shifts(outline.map(p => turn.undo(p))) { found.push(Placement { turn, shift }) }
  }

  found
}

// The shifts that keep the points on the offcut make a convex region of their own. It has the same
// sides, each pulled in by how far the points reach toward it.
fn Offcut.shifts(self, points: [Point]) -> List<Point> {
  claim every shift in result {
    every p in points { is_on(self, p.plus(shift)) }
  }

  (stock, piece) = (@sketch.bounds(), bounds_of(points))
  window = Bounds { low: stock.low.minus(piece.low), high: stock.high.minus(piece.high) }
  if window.size().x < 0 or window.size().y < 0 { return [] }

  limits = @sides.map(side => Side { ..side, limit: side.limit - reach(points, side.normal) })
  var region = sketch_of(window)
  for limit in limits { region = region.clipped(limit) }

  var shifts = List<Point>()
  for corner in region.corners {
    if allowed_point_near(nearest_point(corner), limits) is some(shift) {
      shifts.push_unique(shift)
    }
  }

  shifts
}

// Rounding may have put a corner just outside its region, so this tries its neighbors too.
fn allowed_point_near(guess: Point, limits: [Side]) -> Point? {
  claim if result is some(p) {
    every limit in limits { is_behind(limit, p) }
  }

  for dx in [0, -1, 1] {
    for dy in [0, -1, 1] {
      p = guess.plus(point(dx, dy))
      if limits.all(limit => limit.holds(p)) { return p }
    }
  }

  none
}

// Returns the part that's behind a side.
pub fn Offcut.behind(self, side: Side) -> Offcut {
  claim every p: Point { is_on(result, p) == (is_on(self, p) and is_behind(side, p)) }

  Offcut { sides: @sides + [side], sketch: @sketch.clipped(side) }
}

// Returns about how much falls away if the blade runs along the right of a line.
pub fn Offcut.freed_area(self, line: Segment, kerf: Gap) -> F64 {
  @sketch.clipped(left_of(line).across_kerf(kerf)).area()
}
