// Judges which edges of the pieces are joints, and which of those show.
import ./job { Job }
import ./model {
  Polygon, Spot, between, contains, distance, distance_to_side, is_near_border, sides, tolerance,
}

pub fn are_near_one_side(ends: [Spot], of: [(Spot, Spot)], reach: F64) -> Bool {
  of.any(((a, b)) => ends.all(p => distance_to_side(p, a, b) <= reach))
}

// Returns true if all of the edge from a to b is in the area, or within reach of one of the lines.
// It's halved until that's plain.
fn lies_within(a: Spot, b: Spot, area: Polygon, lines: [(Spot, Spot)], reach: F64) -> Bool {
  if [a, b].any(p => not contains([area], p) and not are_near_one_side([p], lines, reach)) {
    return false
  }

  (middle, length) = (between(a, b, 0.5), distance(a, b))
  length < tolerance / 20
    or are_near_one_side([a, b], lines, reach)
    or (contains([area], middle) and not is_near_border([area], middle, length))
    or (lies_within(a, middle, area, lines, reach) and lies_within(middle, b, area, lines, reach))
}

// Skirting runs along the outline only, never round a hole.
pub data Walls { all: List<(Spot, Spot)>, skirted: List<(Spot, Spot)> }

// Returns the walls, and each longer one that they make up, with corners under `wobble` from it.
pub fn straight_walls(job: Job, wobble: F64) -> Walls {
  by_ring = job.rings.map(ring => straight_walls_of(ring, wobble))
  Walls { all: by_ring.join([]), skirted: by_ring[0] }
}

fn straight_walls_of(ring: Polygon, wobble: F64) -> List<(Spot, Spot)> {
  around = ring + ring
  var walls = List<(Spot, Spot)>()
  for first in 0..ring.size {
    for last in first + 1..first + ring.size {
      (a, b) = (around[first], around[last])
      if around[first + 1..last].all(p => distance_to_side(p, a, b) < wobble) { walls.push((a, b)) }
    }
  }

  walls
}

// More leeway can only move an edge toward the start of this list.
pub type EdgeKind = no_joint | hidden | shows

// Says what an edge of a piece is, if it may miss any limit by `leeway`.
pub fn kind_of(
  job: Job,
  cell: (Int, Int),
  a: Spot,
  b: Spot,
  walls: Walls,
  leeway: F64,
) -> EdgeKind {
  if not are_near_one_side([a, b], sides(job.tile_at(cell)), tolerance) { return :no_joint }
  if lies_within(a, b, [], walls.all, leeway) { return :no_joint }
  if are_near_one_side([a, b], walls.skirted, job.skirting + leeway) { return :hidden }
  if job.covered.any(area => lies_within(a, b, area, sides(area), leeway)) {
    :hidden
  } else {
    :shows
  }
}
