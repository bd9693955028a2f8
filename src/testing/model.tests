// Slow, plain geometry in floating-point millimetres, to judge the program by. It's written from
// the spec, and shares no code with the program. job.tests and the judges are built on it.

pub type Spot = (F64, F64)
pub type Polygon = List<Spot>

// How far README.md lets a piece's edge be from its true place.
pub const tolerance: F64 = 0.01

// The model's own rounding. The kerf gets no more leeway than this.
pub const float_error: F64 = 1e-6

pub fn sides(polygon: [Spot]) -> List<(Spot, Spot)> {
  List.filled_by(polygon.size, i => (polygon[i], polygon[(i + 1) % polygon.size]))
}

pub fn signed_area(polygon: [Spot]) -> F64 {
  sides(polygon).sum(((a, b)) => a.0 * b.1 - a.1 * b.0) / 2
}

pub fn distance(a: Spot, b: Spot) -> F64 { ((a.0 - b.0).powi(2) + (a.1 - b.1).powi(2)).sqrt() }

pub fn distance_to_side(p: Spot, a: Spot, b: Spot) -> F64 {
  if a == b { return distance(p, a) }
  share = ((p.0 - a.0) * (b.0 - a.0) + (p.1 - a.1) * (b.1 - a.1)) / distance(a, b).powi(2)
  distance(p, between(a, b, share.clamp(0, 1)))
}

pub fn between(a: Spot, b: Spot, share: F64) -> Spot {
  (a.0 + (b.0 - a.0) * share, a.1 + (b.1 - a.1) * share)
}

pub fn is_near_border(rings: [Polygon], p: Spot, reach: F64) -> Bool {
  rings.any(ring => sides(ring).any(((a, b)) => distance_to_side(p, a, b) < reach))
}

pub fn contains(rings: [Polygon], p: Spot) -> Bool {
  crossed = rings.sum(ring => sides(ring).count(((a, b)) => {
    (a.1 > p.1) != (b.1 > p.1) and between(a, b, (p.1 - a.1) / (b.1 - a.1)).0 > p.0
  }))

  crossed % 2 == 1
}

pub fn turned(p: Spot, degrees: F64) -> Spot {
  angle = degrees.to_radians()
  (p.0 * angle.cos() - p.1 * angle.sin(), p.0 * angle.sin() + p.1 * angle.cos())
}

// This is positive if p is to the left of the line from a to b.
pub fn offset_from_line(p: Spot, a: Spot, b: Spot) -> F64 {
  ((b.0 - a.0) * (p.1 - a.1) - (b.1 - a.1) * (p.0 - a.0)) / distance(a, b)
}

// Returns the part that's at least `margin` to the left of the line from a to b, by Sutherland and
// Hodgman's method.
pub fn left_part(polygon: Polygon, a: Spot, b: Spot, margin: F64) -> Polygon {
  var kept = Polygon()
  for (p, q) in sides(polygon) {
    (p_offset, q_offset) = (offset_from_line(p, a, b) - margin, offset_from_line(q, a, b) - margin)
    if p_offset >= 0 { kept.push(p) }
    if (p_offset >= 0) != (q_offset >= 0) {
      kept.push(between(p, q, p_offset / (p_offset - q_offset)))
    }
  }

  kept
}

// The window has to be convex.
pub fn shared_part(polygon: Polygon, window: Polygon) -> Polygon {
  var kept = copy polygon
  for (a, b) in sides(window) { kept = left_part(kept, a, b, 0) }
  kept
}

pub fn shared_area(polygon: Polygon, window: Polygon) -> F64 {
  signed_area(shared_part(polygon, window)).abs()
}

// Returns a spot in each region that the polygons' sides mark off, however small it is. It slices
// between each two corners' heights, and takes the middle between each two sides that it meets.
pub fn spots_in_every_region(polygons: [Polygon]) -> List<Spot> {
  all_sides = polygons.flat_map(polygon => sides(polygon))
  middles(all_sides.map(((a, _)) => a.1)).flat_map(y => {
    crossings = all_sides
      .filter(((a, b)) => (a.1 > y) != (b.1 > y))
      .map(((a, b)) => between(a, b, (y - a.1) / (b.1 - a.1)).0)
    middles(crossings).map(x => (x, y))
  })
}

// Values that differ by only a rounding error have nothing between them.
fn middles(values: [F64]) -> List<F64> {
  sorted = values.sorted()
  var found = List<F64>()
  for index in 1..sorted.size {
    (low, high) = (sorted[index - 1], sorted[index])
    if high - low > tolerance / 5 { found.push((low + high) / 2) }
  }

  found
}
