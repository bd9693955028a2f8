// Exact plane geometry. Lengths are whole micrometres, x runs right and y runs up.
part proofs/distance, proofs/hull

pub data Point { x: Int, y: Int }

pub fn point(x: Int, y: Int) -> Point { Point { x, y } }

pub fn Point.plus(self, other: Point) -> Point { point(@x + other.x, @y + other.y) }

pub fn Point.minus(self, other: Point) -> Point { point(@x - other.x, @y - other.y) }

pub fn Point.dot(self, other: Point) -> i128 { i128(@x) * other.x + i128(@y) * other.y }

// This is positive if `other` points to the left of this vector.
pub fn Point.cross(self, other: Point) -> i128 { i128(@x) * other.y - i128(@y) * other.x }

// This is positive if the path from a through b to c bends left, and 0 if they are in line.
pub fn bend(a: Point, b: Point, c: Point) -> i128 {
  claim result == handedness(a, b, c)

  b.minus(a).cross(c.minus(a))
}

// A mirror image would negate this.
pub spec fn handedness(a: Point, b: Point, c: Point) -> Int {
  (b.x - a.x) * (c.y - a.y) - (b.y - a.y) * (c.x - a.x)
}

pub spec fn squared_distance(a: Point, b: Point) -> Int {
  (a.x - b.x) * (a.x - b.x) + (a.y - b.y) * (a.y - b.y)
}

pub data Bounds { low: Point, high: Point }

pub spec fn is_in(bounds: Bounds, p: Point) -> Bool {
  bounds.low.x <= p.x <= bounds.high.x and bounds.low.y <= p.y <= bounds.high.y
}

pub fn bounds_of(points: [Point]) -> Bounds {
  require not points.is_empty()

  claim every p in points { is_in(result, p) }

  var low = points[0], high = points[0]
  for p in points {
    low = point(min(low.x, p.x), min(low.y, p.y))
    high = point(max(high.x, p.x), max(high.y, p.y))
  }

  Bounds { low, high }
}

pub fn Bounds.size(self) -> Point { @high.minus(@low) }

// Returns true if the gap between the boxes is at most `reach` along each axis.
pub fn Bounds.is_within_reach(self, other: Bounds, reach: Int) -> Bool {
  @low.x - reach <= other.high.x
    and other.low.x - reach <= @high.x
    and @low.y - reach <= other.high.y
    and other.low.y - reach <= @high.y
}

pub data Segment { from: Point, to: Point }

// A place on a segment, which is `part` out of `whole` of the way along it. Claims use this to
// cover the places that lie between whole micrometres too.
pub spec data Share { part: Int, whole: Int } where 0 <= part <= whole and whole > 0

// Given some measure's values at a segment's ends, returns its value at this place, times `whole`.
pub spec fn Share.between(self, at_start: Int, at_end: Int) -> Int {
  (@whole - @part) * at_start + @part * at_end
}

pub fn Segment.direction(self) -> Point { @to.minus(@from) }

pub fn Segment.bounds(self) -> Bounds { bounds_of([@from, @to]) }

// Returns where the segment's line reaches a height, rounded down.
pub fn Segment.x_at(self, y: Int) -> Int {
  require @from.y != @to.y

  @from.x + Int((i128(y - @from.y) * @direction().x).floor_div(@direction().y))
}

// Returns true if the segment runs along a side of the rectangle from the origin to `size`, or at
// most `slack` from it.
pub fn Segment.follows_border(self, size: Point, slack: Int) -> Bool {
  [0, size.x].any(x => (@from.x - x).abs() <= slack and (@to.x - x).abs() <= slack)
    or [0, size.y].any(y => (@from.y - y).abs() <= slack and (@to.y - y).abs() <= slack)
}

// Returns true if some point of the segment is less than `distance` from p.
pub fn Segment.is_near_point(self, p: Point, distance: Int) -> Bool {
  limit = i128(distance) * distance
  along = @direction()
  from_start = p.minus(@from)
  from_end = p.minus(@to)
  if from_start.dot(along) <= 0 { return from_start.dot(from_start) < limit }
  if from_end.dot(along) >= 0 { return from_end.dot(from_end) < limit }

  // A square that's too large for an i128 is more than any i128 that it's compared with.
  across = along.cross(from_start)
  across.checked_mul(across) is some(square) and square < limit * along.dot(along)
}

// Every place on one segment is at least `distance` from every place on the other.
pub spec fn keep_distance(a: Segment, b: Segment, distance: Int) -> Bool {
  every s: Share {
    every t: Share { places_keep_distance(a, s, b, t, distance) }
  }
}

// Lengths here are multiplied by both wholes.
spec fn places_keep_distance(a: Segment, s: Share, b: Segment, t: Share, distance: Int) -> Bool {
  dx = s.whole * t.between(b.from.x, b.to.x) - t.whole * s.between(a.from.x, a.to.x)
  dy = s.whole * t.between(b.from.y, b.to.y) - t.whole * s.between(a.from.y, a.to.y)
  least = s.whole * t.whole * distance
  dx * dx + dy * dy >= least * least
}

// Returns true if the segments cross, or come less than `distance` apart.
pub fn Segment.is_near(self, other: Segment, distance: Int) -> Bool {
  claim if not result { keep_distance(self, other, distance) }

  // The shortest way from one to the other is square to one of them, or else joins two ends.
  (a, b) = (@direction(), other.direction())
  axes = [
    point(a.y, -a.x),
    point(-a.y, a.x),
    point(b.y, -b.x),
    point(-b.y, b.x),
    other.from.minus(@from),
    other.from.minus(@to),
    other.to.minus(@from),
    other.to.minus(@to),
  ]
  not axes.any(axis => @has_gap_to(other, axis, distance))
}

// Returns true if the other segment begins at least `distance` after this one ends, along an axis.
fn Segment.has_gap_to(self, other: Segment, axis: Point, distance: Int) -> Bool {
  claim if result { keep_distance(self, other, distance) }

  end = max(axis.dot(@from), axis.dot(@to))
  start = min(axis.dot(other.from), axis.dot(other.to))
  gap = start - end
  if gap < 0 or axis == point(0, 0) { return false }
  needed = i128(distance) * distance * axis.dot(axis)
  if gap.checked_mul(gap) is some(square) and square < needed { return false }

  proof gap_keeps_distance(self, other, axis, end, start, distance)
  true
}

// A ring lists a polygon's corners in order, without repeating the first.
pub type Ring = List<Point>

pub spec fn edge_of(ring: [Point], index: Int) -> Segment {
  require 0 <= index < ring.size

  Segment { from: ring[index], to: ring[(index + 1) % ring.size] }
}

pub spec fn rings_keep_distance(a: [Point], b: [Point], distance: Int) -> Bool {
  every i in 0..a.size {
    every j in 0..b.size { keep_distance(edge_of(a, i), edge_of(b, j), distance) }
  }
}

// Returns the edge that starts at corner `index`.
pub fn edge(ring: [Point], index: Int) -> Segment {
  Segment { from: ring[index], to: ring[(index + 1) % ring.size] }
}

pub fn edges(ring: [Point]) -> List<Segment> {
  claim result.size == ring.size and every i in 0..ring.size { result[i] == edge_of(ring, i) }

  List.filled_by(ring.size, index => edge(ring, index))
}

// This is positive for a ring that runs counterclockwise.
pub fn twice_area(ring: [Point]) -> i128 {
  var total = i128(0)
  for index in 2..ring.size { total += bend(ring[0], ring[index - 1], ring[index]) }
  total
}

// Returns true if p is inside the ring. A point on the ring itself may get either answer.
pub fn encloses(ring: [Point], p: Point) -> Bool {
  var is_inside = false
  for index in 0..ring.size {
    side = edge(ring, index)
    rises = side.to.y > p.y
    if rises != (side.from.y > p.y) and rises == (bend(side.from, side.to, p) > 0) {
      is_inside = not is_inside
    }
  }

  is_inside
}

// Drops repeated corners, corners on a straight edge, and spikes that have no width. A ring with no
// area ends up with fewer than three corners.
pub fn simplified(ring: [Point]) -> Ring {
  var kept = Deque<Point>()
  for p in ring {
    while kept.size >= 2 and bend(kept[kept.size - 2], kept[kept.size - 1], p) == 0 {
      _ = kept.pop_back()
    }

    kept.push_back(p)
  }

  // The same has to hold where the end meets the start.
  while kept.size >= 3 {
    if bend(kept[kept.size - 2], kept[kept.size - 1], kept[0]) == 0 {
      _ = kept.pop_back()
    } else if bend(kept[kept.size - 1], kept[0], kept[1]) == 0 {
      _ = kept.pop_front()
    } else {
      break
    }
  }

  kept.map(p => p)
}

// None of the points is to the right of the line from a through b.
pub spec fn keeps_on_left(a: Point, b: Point, points: [Point]) -> Bool {
  every p in points { handedness(a, b, p) >= 0 }
}

// Returns the smallest convex ring around the points, counterclockwise.
pub fn convex_hull(points: [Point]) -> Ring {
  claim every i in 0..result.size {
    keeps_on_left(result[i], result[(i + 1) % result.size], points)
  }

  sorted = points.sorted_by(p => (p.x, p.y))
  lower = half_hull(sorted, rightward: proof_only(true))
  upper = half_hull(sorted.reversed(), rightward: proof_only(false))

  lower + upper
}

// Leaves out the last point, where the other half begins.
fn half_hull(sorted: [Point], rightward: ProofOnly<Bool>) -> List<Point> {
  proved require is_sweep(sorted, rightward)
  claim result.is_empty() == (sorted.size < 2)
  claim every i in 1..result.size { keeps_on_left(result[i - 1], result[i], sorted) }
  claim if sorted.size >= 2 {
    result[0] == sorted[0]
      and keeps_on_left(result[result.size - 1], sorted[sorted.size - 1], sorted)
  }

  var chain = List<Point>()
  for at, p in sorted {
    // The chain wraps the points so far, and ends at the last of them.
    invariant if at == 0 {
      chain.is_empty()
    } else {
      wraps(chain, sorted[..at], rightward) and chain[chain.size - 1] == sorted[at - 1]
    }

    while chain.size >= 2 and bend(chain[chain.size - 2], chain[chain.size - 1], p) <= 0 {
      // Dropping a corner leaves no point outside, once the chain goes on to p.
      invariant wraps(chain, sorted[..at], rightward) or at == 0
      invariant at == 0 or reaches(chain[chain.size - 1], p, sorted[..at], rightward)

      proof dropping_keeps_reach(chain, sorted[..at], p, rightward)
      _ = chain.pop()
    }

    proof if at > 0 { adding_keeps_wrap(chain, sorted[..at], p, rightward) }
    chain.push(p)
  }

  _ = chain.pop()
  chain
}

// A polygon with holes. Its outline runs counterclockwise and its holes clockwise, so its material
// is always to the left of an edge.
pub data Shape { outline: Ring, holes: List<Ring> = [] }

pub fn Shape.rings(self) -> List<Ring> { [@outline] + @holes }

pub fn Shape.twice_area(self) -> i128 {
  twice_area(@outline) + @holes.sum(hole => twice_area(hole))
}

pub fn Shape.mapped(self, move: fn(Point) -> Point) -> Shape {
  Shape { outline: @outline.map(p => move(p)), holes: @holes.map(hole => hole.map(p => move(p))) }
}

// Returns the rectangle from the origin to `size`.
pub fn rectangle(size: Point) -> Ring { [point(0, 0), point(size.x, 0), size, point(0, size.y)] }
