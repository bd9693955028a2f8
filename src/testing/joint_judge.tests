// Judges which edges of the pieces are joints, and which of those show.
import ../json_report { Report }
import ./job { Job }
import ./model {
  Polygon, Spot, between, contains, distance, distance_to_side, is_near_border, sides, tolerance,
}
import ./printed { last_digit, pieces_of }

// README.md takes an edge that's this near its tile's own for a factory edge.
const factory_reach: F64 = 0.0035

fn are_near_one_side(ends: [Spot], of: [(Spot, Spot)], reach: F64) -> Bool {
  of.any(((a, b)) => ends.all(p => distance_to_side(p, a, b) <= reach))
}

// Returns true if all of the edge from a to b is in the area, or within reach of one of the lines.
// It's halved until that's plain.
fn lies_within(a: Spot, b: Spot, area: Polygon, lines: [(Spot, Spot)], reach: F64) -> Bool {
  if [a, b].any(p => not contains([area], p) and not are_near_one_side([p], lines, reach)) {
    return false
  }

  (middle, length) = (between(a, b, 0.5), distance(a, b))
  length < tolerance / 20
    or are_near_one_side([a, b], lines, reach)
    or (contains([area], middle) and not is_near_border([area], middle, length))
    or (lies_within(a, middle, area, lines, reach) and lies_within(middle, b, area, lines, reach))
}

// Skirting runs along the outline only, never round a hole.
data Walls { all: List<(Spot, Spot)>, skirted: List<(Spot, Spot)> }

// Returns the walls, and each longer one that they make up, with corners under `wobble` from it.
fn straight_walls(job: Job, wobble: F64) -> Walls {
  by_ring = job.rings.map(ring => straight_walls_of(ring, wobble))
  Walls { all: by_ring.join([]), skirted: by_ring[0] }
}

fn straight_walls_of(ring: Polygon, wobble: F64) -> List<(Spot, Spot)> {
  around = ring + ring
  var walls = List<(Spot, Spot)>()
  for first in 0..ring.size {
    for last in first + 1..first + ring.size {
      (a, b) = (around[first], around[last])
      if around[first + 1..last].all(p => distance_to_side(p, a, b) < wobble) { walls.push((a, b)) }
    }
  }

  walls
}

// More leeway can only move an edge toward the start of this list.
pub type EdgeKind = no_joint | hidden | shows

// Says what an edge of a piece is, if it may miss any limit by `leeway`.
fn kind_of(job: Job, cell: (Int, Int), a: Spot, b: Spot, walls: Walls, leeway: F64) -> EdgeKind {
  if not are_near_one_side([a, b], sides(job.tile_at(cell)), tolerance) { return :no_joint }
  if lies_within(a, b, [], walls.all, leeway) { return :no_joint }
  if are_near_one_side([a, b], walls.skirted, job.skirting + leeway) { return :hidden }
  if job.covered.any(area => lies_within(a, b, area, sides(area), leeway)) {
    :hidden
  } else {
    :shows
  }
}

// Each edge is judged twice, a rounding error to either side of the tolerance. Where the answers
// differ, the plan may go by either.
pub data Verdict { strict: EdgeKind, lenient: EdgeKind }

pub fn Verdict.allows(self, kind: EdgeKind) -> Bool { Int(@lenient) <= Int(kind) <= Int(@strict) }

const rounding: F64 = 2 * last_digit

pub type JointJudge { job: Job, walls: Walls, joined_walls: Walls }

pub fn JointJudge.new(job: Job) -> JointJudge {
  JointJudge { job, walls: straight_walls(job, 0), joined_walls: straight_walls(job, rounding) }
}

// The edge runs from a to b in the room.
pub fn JointJudge.verdict(self, cell: (Int, Int), a: Spot, b: Spot) -> Verdict {
  Verdict {
    strict: kind_of(@job, cell, a, b, @walls, tolerance - rounding),
    lenient: kind_of(@job, cell, a, b, @joined_walls, tolerance + rounding),
  }
}

// Expects each piece to list just its joint edges that are sawn, and none of those to show.
pub fn expect_sawn_joints_hidden(job: Job, report: Report) {
  judge = JointJudge(job)
  for piece in pieces_of(report) {
    cell = (piece.column, piece.row)
    on_floor = sides(piece.on_floor.outline)
    var unmatched = (piece.sawn_joints else []).reversed()
    expect piece.sawn_joints is none or not unmatched.is_empty()
    for index, (from, to) in sides(piece.on_tile.outline) {
      if are_near_one_side([from, to], sides(job.new_tile()), factory_reach) { continue }

      (a, b) = on_floor[index]
      verdict = judge.verdict(cell, a, b)
      expect verdict.lenient != :shows
      if unmatched.last() is some(listed) and listed == [from, to] {
        expect verdict.strict != :no_joint
        _ = unmatched.pop()
      } else {
        expect verdict.lenient == :no_joint
      }
    }

    expect unmatched.is_empty()
  }
}
