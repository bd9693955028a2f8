// Slow, plain geometry in floating-point millimetres, to judge the program by. It's written from
// the spec, and shares no code with the program.

pub type Spot = (F64, F64)
pub type Polygon = List<Spot>

// How far README.md lets a piece's edge be from its true place.
pub const tolerance: F64 = 0.01

// What the installer asks for. The first ring is the outline, and the rest are holes.
pub data Job {
  rings: List<Polygon>,
  width: F64,
  height: F64,
  grout: F64,
  degrees: F64,
  start: Spot,
  skirting: F64 = 0,
  covered: List<Polygon> = [],
}

pub fn sides(polygon: [Spot]) -> List<(Spot, Spot)> {
  List.filled_by(polygon.size, i => (polygon[i], polygon[(i + 1) % polygon.size]))
}

pub fn signed_area(polygon: [Spot]) -> F64 {
  sides(polygon).sum(((a, b)) => a.0 * b.1 - a.1 * b.0) / 2
}

pub fn distance(a: Spot, b: Spot) -> F64 { ((a.0 - b.0).powi(2) + (a.1 - b.1).powi(2)).sqrt() }

pub fn distance_to_side(p: Spot, a: Spot, b: Spot) -> F64 {
  if a == b { return distance(p, a) }
  share = ((p.0 - a.0) * (b.0 - a.0) + (p.1 - a.1) * (b.1 - a.1)) / distance(a, b).powi(2)
  distance(p, between(a, b, share.clamp(0, 1)))
}

pub fn between(a: Spot, b: Spot, share: F64) -> Spot {
  (a.0 + (b.0 - a.0) * share, a.1 + (b.1 - a.1) * share)
}

pub fn is_near_border(rings: [Polygon], p: Spot, reach: F64) -> Bool {
  rings.any(ring => sides(ring).any(((a, b)) => distance_to_side(p, a, b) < reach))
}

pub fn contains(rings: [Polygon], p: Spot) -> Bool {
  crossed = rings.sum(ring => sides(ring).count(((a, b)) => {
    (a.1 > p.1) != (b.1 > p.1) and between(a, b, (p.1 - a.1) / (b.1 - a.1)).0 > p.0
  }))

  crossed % 2 == 1
}

pub fn turned(p: Spot, degrees: F64) -> Spot {
  angle = degrees.to_radians()
  (p.0 * angle.cos() - p.1 * angle.sin(), p.0 * angle.sin() + p.1 * angle.cos())
}

pub fn Job.on_grid(self, p: Spot) -> Spot { turned((p.0 - @start.0, p.1 - @start.1), -@degrees) }

pub fn Job.cell_at(self, p: Spot) -> (Int, Int) {
  (x, y) = @on_grid(p)
  (floor(x / (@width + @grout)), floor(y / (@height + @grout)))
}

fn floor(x: F64) -> Int { x.floor().to_int() else panic("rooms are small") }

// Returns the corners in the room of the whole tile in a column and a row.
pub fn Job.tile_at(self, cell: (Int, Int)) -> Polygon {
  (left, bottom) = (F64(cell.0) * (@width + @grout), F64(cell.1) * (@height + @grout))
  [
    (left, bottom),
    (left + @width, bottom),
    (left + @width, bottom + @height),
    (left, bottom + @height),
  ]
    .map(p => turned(p, @degrees))
    .map(((x, y)) => (x + @start.0, y + @start.1))
}

// This is positive if p is to the left of the line from a to b.
pub fn offset_from_line(p: Spot, a: Spot, b: Spot) -> F64 {
  ((b.0 - a.0) * (p.1 - a.1) - (b.1 - a.1) * (p.0 - a.0)) / distance(a, b)
}

// Returns the part that's at least `margin` to the left of the line from a to b, by Sutherland and
// Hodgman's method.
pub fn left_part(polygon: Polygon, a: Spot, b: Spot, margin: F64) -> Polygon {
  var kept = Polygon()
  for (p, q) in sides(polygon) {
    (p_offset, q_offset) = (offset_from_line(p, a, b) - margin, offset_from_line(q, a, b) - margin)
    if p_offset >= 0 { kept.push(p) }
    if (p_offset >= 0) != (q_offset >= 0) {
      kept.push(between(p, q, p_offset / (p_offset - q_offset)))
    }
  }

  kept
}

// The window has to be convex.
fn shared_part(polygon: Polygon, window: Polygon) -> Polygon {
  var kept = copy polygon
  for (a, b) in sides(window) { kept = left_part(kept, a, b, 0) }
  kept
}

pub fn shared_area(polygon: Polygon, window: Polygon) -> F64 {
  signed_area(shared_part(polygon, window)).abs()
}

// Returns a spot in each region that the polygons' sides mark off, however small it is. It slices
// between each two corners' heights, and takes the middle between each two sides that it meets.
pub fn spots_in_every_region(polygons: [Polygon]) -> List<Spot> {
  all_sides = polygons.flat_map(polygon => sides(polygon))
  middles(all_sides.map(((a, _)) => a.1)).flat_map(y => {
    crossings = all_sides
      .filter(((a, b)) => (a.1 > y) != (b.1 > y))
      .map(((a, b)) => between(a, b, (y - a.1) / (b.1 - a.1)).0)
    middles(crossings).map(x => (x, y))
  })
}

// Values that differ by only a rounding error have nothing between them.
fn middles(values: [F64]) -> List<F64> {
  sorted = values.sorted()
  var found = List<F64>()
  for index in 1..sorted.size {
    (low, high) = (sorted[index - 1], sorted[index])
    if high - low > tolerance / 5 { found.push((low + high) / 2) }
  }

  found
}

// A whole tile or a piece where it lies in the room, with its outline first and then its holes.
pub data Laid { cell: (Int, Int), rings: List<Polygon> }

// Expects each cell to hold as much tile as it has floor, and sample points all over each cell to
// be covered once if they are floor and not grout, and otherwise not at all.
pub fn Job.expect_exact_cover(self, laid: [Laid]) {
  cells = @rings[0].map(p => @cell_at(p))
  (columns, rows) = (cells.map(cell => cell.0).sorted(), cells.map(cell => cell.1).sorted())
  var seen = 0
  for column in columns[0]..=columns[columns.size - 1] {
    for row in rows[0]..=rows[rows.size - 1] {
      here = laid.filter(piece => piece.cell == (column, row))
      seen += here.size
      @expect_cover_of(@tile_at((column, row)), here)
    }
  }

  expect seen == laid.size
}

fn Job.expect_cover_of(self, tile: Polygon, laid: [Laid]) {
  floor_area = shared_area(@rings[0], tile) - @rings[1..].sum(hole => shared_area(hole, tile))
  laid_area = laid.sum(piece => piece.rings.sum(ring => signed_area(ring)))
  expect (laid_area - floor_area).abs() <= tolerance * 2 * (@width + @height)

  for piece in laid {
    for corner in piece.rings.flat_map(ring => ring) {
      expect contains([tile], corner) or is_near_border([tile], corner, tolerance)
      expect contains(@rings, corner) or is_near_border(@rings, corner, tolerance)
    }
  }

  expect @badly_covered_spot(tile, laid) is none
}

// A sum of areas would hide a crumb in the rounding of a long edge. So this also looks into each
// region between the walls and the pieces' edges.
fn Job.badly_covered_spot(self, tile: Polygon, laid: [Laid]) -> Spot? {
  var spots = spots_in_every_region(
    [tile] + @rings.map(ring => shared_part(ring, tile)) + laid.flat_map(piece => piece.rings)
  ).filter(p => contains([tile], p) and not is_near_border([tile], p, tolerance))
  for across in [0.03, 0.37, 0.71, 0.98] {
    for up in [0.02, 0.29, 0.61, 0.97] {
      spots.push(between(between(tile[0], tile[1], across), between(tile[3], tile[2], across), up))
    }
  }

  for p in spots {
    layers = if contains(@rings, p) { 1 } else { 0 }
    if laid.count(piece => contains(piece.rings, p)) != layers
        and not is_near_border(@rings, p, tolerance) {
      return p
    }
  }

  none
}

pub fn are_near_one_side(ends: [Spot], of: [(Spot, Spot)], reach: F64) -> Bool {
  of.any(((a, b)) => ends.all(p => distance_to_side(p, a, b) <= reach))
}

// Returns true if all of the edge from a to b is in the area, or within reach of one of the lines.
// It's halved until that's plain.
fn lies_within(a: Spot, b: Spot, area: Polygon, lines: [(Spot, Spot)], reach: F64) -> Bool {
  if [a, b].any(p => not contains([area], p) and not are_near_one_side([p], lines, reach)) {
    return false
  }

  (middle, length) = (between(a, b, 0.5), distance(a, b))
  length < tolerance / 20
    or are_near_one_side([a, b], lines, reach)
    or (contains([area], middle) and not is_near_border([area], middle, length))
    or (lies_within(a, middle, area, lines, reach) and lies_within(middle, b, area, lines, reach))
}

// Skirting runs along the outline only, never round a hole.
pub data Walls { all: List<(Spot, Spot)>, skirted: List<(Spot, Spot)> }

// Returns the walls, and each longer one that they make up, with corners under `wobble` from it.
pub fn Job.straight_walls(self, wobble: F64) -> Walls {
  by_ring = @rings.map(ring => straight_walls_of(ring, wobble))
  Walls { all: by_ring.join([]), skirted: by_ring[0] }
}

fn straight_walls_of(ring: Polygon, wobble: F64) -> List<(Spot, Spot)> {
  around = ring + ring
  var walls = List<(Spot, Spot)>()
  for first in 0..ring.size {
    for last in first + 1..first + ring.size {
      (a, b) = (around[first], around[last])
      if around[first + 1..last].all(p => distance_to_side(p, a, b) < wobble) { walls.push((a, b)) }
    }
  }

  walls
}

// More leeway can only move an edge toward the start of this list.
pub type EdgeKind = no_joint | hidden | shows

// Says what an edge of a piece is, if it may miss any limit by `leeway`.
pub fn Job.kind_of(
  self,
  cell: (Int, Int),
  a: Spot,
  b: Spot,
  walls: Walls,
  leeway: F64,
) -> EdgeKind {
  if not are_near_one_side([a, b], sides(@tile_at(cell)), tolerance) { return :no_joint }
  if lies_within(a, b, [], walls.all, leeway) { return :no_joint }
  if are_near_one_side([a, b], walls.skirted, @skirting + leeway) { return :hidden }
  if @covered.any(area => lies_within(a, b, area, sides(area), leeway)) { :hidden } else { :shows }
}

test "the model notices a crumb that's missing, or laid twice, beside a large piece" {
  // A partition leaves a strip on the left, and a triangle of 0.005 mm² in the upper right corner.
  job = Job {
    rings: [
      [(-900, -900), (900, -900), (900, 900), (-900, 900)],
      [(100, -50), (649.9, -50), (249.9, 350), (100, 350)],
    ],
    width: 300,
    height: 300,
    grout: 0,
    degrees: 0,
    start: (0, 0),
  }

  strip = Laid { cell: (0, 0), rings: [[(0, 0), (100, 0), (100, 300), (0, 300)]] }
  crumb = Laid { cell: (0, 0), rings: [[(300, 299.9), (300, 300), (299.9, 300)]] }
  tile = job.tile_at((0, 0))
  expect job.badly_covered_spot(tile, [strip, crumb]) is none
  expect job.badly_covered_spot(tile, [strip]) is not none
  expect job.badly_covered_spot(tile, [strip, crumb, crumb]) is not none
}
