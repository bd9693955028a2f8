// Convex regions. A Side is exact, and decides what fits. A Sketch is in floating point, and only
// suggests where to look.
import vectors { Vec2, vec2 }
import ./geometry {
  Bounds, Point, Segment, bounds_of, handedness, point, rectangle, squared_distance, step_spans_gap,
}
import ./grid { Gap }

// A line and all that's behind it. The normal points outward, and can have any length but 0.
pub data Side { normal: Point, limit: i128 }

// Normals are stretched to about this length, so that rounding one's length up to a whole number
// doesn't widen the kerf beside a short edge.
const normal_length = 100_000_000

// Returns the side that's to the left of a segment.
pub fn left_of(segment: Segment) -> Side {
  claim every p: Point {
    is_behind(result, p) == (handedness(segment.from, segment.to, p) >= 0)
  }

  along = segment.direction()
  stretch = normal_length.ceil_div(max(along.x.abs(), along.y.abs()))
  normal = point(along.y * stretch, -along.x * stretch)
  Side { normal, limit: normal.dot(segment.from) }
}

pub spec fn is_behind(side: Side, p: Point) -> Bool {
  side.normal.x * p.x + side.normal.y * p.y <= side.limit
}

pub fn Side.holds(self, p: Point) -> Bool {
  claim result == is_behind(self, p)

  @normal.dot(p) <= @limit
}

pub fn Side.opposite(self) -> Side {
  Side { normal: point(-@normal.x, -@normal.y), limit: -@limit }
}

// Returns the lowest limit at which a side with this normal holds all the points.
pub fn reach(points: [Point], normal: Point) -> i128 {
  claim every p in points { normal.x * p.x + normal.y * p.y <= result }

  var farthest = normal.dot(points[0])
  for p in points { farthest = max(farthest, normal.dot(p)) }
  farthest
}

// Returns what's left on the far side of the blade, when it runs just outside this side's line.
pub fn Side.across_kerf(self, kerf: Gap) -> Side {
  require @normal != point(0, 0)

  claim every p: Point {
    every q: Point {
      if is_behind(self, p) and is_behind(result, q) { squared_distance(p, q) >= kerf * kerf }
    }
  }

  length = root_rounded_up(Int(@normal.dot(@normal)))
  far = Side { normal: point(-@normal.x, -@normal.y), limit: -@limit - i128(kerf) * length }
  prove every p: Point {
    every q: Point {
      if is_behind(self, p) and is_behind(far, q) { squared_distance(p, q) >= kerf * kerf }
    }
  } by {
    if is_behind(self, p) and is_behind(far, q) {
      step_spans_gap(@normal.x, @normal.y, q.x - p.x, q.y - p.y, 1, kerf * length, kerf)
    }
  }

  far
}

fn root_rounded_up(square: Int) -> Int {
  claim result >= 0 and result * result >= square

  root = square.isqrt()
  if root * root == square { root } else { root + 1 }
}

pub type Spot = Vec2<F64>

pub fn spot(p: Point) -> Spot { vec2(F64(p.x), F64(p.y)) }

pub fn nearest_point(at: Spot) -> Point {
  point(
    at.x.round().to_int() else panic("a sketch is on a tile"),
    at.y.round().to_int() else panic("a sketch is on a tile"),
  )
}

// Returns how far a spot is outside the side, which is negative if it's inside.
pub fn Side.overshoot(self, at: Spot) -> F64 {
  (spot(@normal).dot(at) - F64(@limit)) / spot(@normal).length()
}

// Clipping leaves this many micrometres extra, so that a region with no width survives it.
const slack: F64 = 0.001

// The corners of a convex region, counterclockwise. An empty region has none.
pub data Sketch { corners: List<Spot> }

pub fn sketch_of(bounds: Bounds) -> Sketch {
  Sketch { corners: rectangle(bounds.size()).map(p => spot(p.plus(bounds.low))) }
}

pub fn Sketch.clipped(self, side: Side) -> Sketch {
  normal = spot(side.normal)
  limit = F64(side.limit) + slack * normal.length()
  var corners = List<Spot>()
  for index, from in @corners {
    to = @corners[(index + 1) % @corners.size]
    (from_excess, to_excess) = (normal.dot(from) - limit, normal.dot(to) - limit)
    if from_excess <= 0 { corners.push(from) }
    if (from_excess <= 0) != (to_excess <= 0) {
      corners.push(from + (to - from) * (from_excess / (from_excess - to_excess)))
    }
  }

  Sketch { corners }
}

pub fn Sketch.area(self) -> F64 {
  var total = 0.0
  for index in 2..@corners.size {
    total += (@corners[index - 1] - @corners[0]).cross(@corners[index] - @corners[0])
  }

  total / 2
}

pub fn Sketch.bounds(self) -> Bounds { bounds_of(@corners.map(corner => nearest_point(corner))) }

test "the kerf is measured square to the cut, and rounded up" {
  upright = left_of(Segment { from: point(100, 0), to: point(100, 70) }).across_kerf(3)
  expect upright.holds(point(103, 0)) and not upright.holds(point(102, 0))

  diagonal = left_of(Segment { from: point(0, 0), to: each(point(1, 1), point(1000, 1000)) })
    .across_kerf(100)
  expect diagonal.holds(point(142, 0)) and not diagonal.holds(point(141, 0))
}

test "clipping keeps a region that has no width" {
  square = sketch_of(Bounds { low: point(0, 0), high: point(10, 10) })
  expect square.clipped(Side { normal: point(1, 1), limit: 10 }).area().round() == 50
  expect not square.clipped(Side { normal: point(1, 0), limit: 0 }).corners.is_empty()
  expect square.clipped(Side { normal: point(1, 0), limit: -1 }).corners.is_empty()
}
