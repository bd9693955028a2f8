// Reads a room's file, and makes sure that it describes a real floor.
import json { Json }
import ./geometry {
  Point, Ring, Segment, Shape, bounds_of, edges, encloses, simplified, twice_area,
}
import ./units

// Walls have to stay this many micrometres apart, except where they share a corner. Moving a room
// onto the grid shifts each corner by less than a tenth of that, so it can't make two walls meet.
const clearance = 50

data RoomFile is Json {
  outline: List<(F64, F64)>,
  holes: List<List<(F64, F64)>> = [],
  covered: List<List<(F64, F64)>> = [],
}

// The outline is ring 0, and the holes count from 1. So do the covered areas, each of which is
// checked as an outline of its own.
pub type RoomError =
  | too_far(ring: Int)
  | no_area(ring: Int)
  | walls_meet(ring: Int, other_ring: Int, near: Point)
  | hole_outside(ring: Int)
  | hole_in_hole(ring: Int, outer_ring: Int)
  | bad_covered_area(number: Int, problem: RoomError)

fn ring_name(ring: Int, outline: Str) -> Text {
  if ring == 0 { outline } else { "hole {ring}" }
}

// `outline` is what to call ring 0.
pub fn RoomError.message(self, outline: Str = "the outline") -> Text {
  match self {
    :too_far(ring) =>
      "{ring_name(ring, outline)} has a corner more than 10 km from (0, 0) along an axis"
    :no_area(ring) => "{ring_name(ring, outline)} needs three corners that aren't in line"
    :walls_meet(ring, other_ring, near) => {
      other = if ring == other_ring { "itself" } else { ring_name(other_ring, outline) }
      "{ring_name(ring, outline)} crosses or comes within 0.05 mm of {other}, on the wall from {units.point_text(near)}"
    }
    :hole_outside(ring) => "{ring_name(ring, outline)} is outside the outline"
    :hole_in_hole(ring, outer_ring) =>
      "{ring_name(ring, outline)} is inside {ring_name(outer_ring, outline)}"
    :bad_covered_area(number, problem) => problem.message("covered area {number}")
  }
}

// A floor whose walls keep clear of each other, and whose holes lie inside it. The covered areas,
// where it ends up under units or a bath, may overlap anything.
pub type Room { pub readonly floor: Shape, pub readonly covered: List<Ring> = [] }

pub fn parse(text: [u8]) -> Room {
  file = json.decode_strict<RoomFile>(text)
  var rings = List<Ring>()
  for index, corners in [file.outline] + file.holes { rings.push(read_ring(index, corners)) }

  var room = Room.new(rings[0], rings[1..])
  for index, corners in file.covered {
    room.cover(read_ring(0, corners)) catch problem {
      fail RoomError.bad_covered_area(index + 1, problem)
    }
  }

  room
}

fn read_ring(ring: Int, corners: [(F64, F64)]) -> Ring {
  corners.map(((x, y)) => units.point_from_millimetres(x, y) else fail RoomError.too_far(ring))
}

// The rings may run in either direction, and may end by repeating their first corner.
pub fn Room.new(outline: [Point], holes: [Ring]) -> Room {
  var rings: List<Ring> = [without_repeats(outline)] + holes.map(hole => without_repeats(hole))
  if rings.find_where(ring => is_flat(ring)) is some(index) { fail RoomError.no_area(index) }
  check_walls(rings)
  check_holes(rings)

  for index, edit ring in rings {
    ring = simplified(ring)
    if (twice_area(ring) > 0) != (index == 0) { ring.reverse() }
  }

  Room { floor: Shape { outline: rings[0], holes: rings[1..] } }
}

// Adds a covered area, which has to be as sound as a room's outline.
pub fn Room.cover(edit self, area: [Point]) { @covered.push(Room.new(area, []).floor.outline) }

fn without_repeats(ring: [Point]) -> Ring {
  edges(ring).filter(side => side.from != side.to).map(side => side.from)
}

fn is_flat(ring: [Point]) -> Bool { simplified(ring).size < 3 }

data Wall { ring: Int, index: Int, segment: Segment }

// Sweeps from left to right, so that each wall is only compared with those that share its span.
fn check_walls(rings: [Ring]) {
  var walls = List<Wall>()
  for ring, corners in rings {
    for index, segment in edges(corners) { walls.push(Wall { ring, index, segment }) }
  }

  walls.sort_by_int(wall => wall.segment.bounds().low.x)
  boxes = walls.map(wall => wall.segment.bounds())
  for at, wall in walls {
    for later in at + 1..walls.size {
      if boxes[later].low.x > boxes[at].high.x + clearance { break }
      other = walls[later]
      if boxes[at].is_within_reach(boxes[later], clearance)
          and are_too_close(wall, other, rings[wall.ring].size) {
        shown = if other.ring > wall.ring { other } else { wall }
        fail RoomError.walls_meet(shown.ring, min(wall.ring, other.ring), shown.segment.from)
      }
    }
  }
}

fn are_too_close(a: Wall, b: Wall, ring_size: Int) -> Bool {
  if a.ring == b.ring {
    if (a.index + 1) % ring_size == b.index { return folds_back(a.segment, b.segment) }
    if (b.index + 1) % ring_size == a.index { return folds_back(b.segment, a.segment) }
  }

  a.segment.is_near(b.segment, clearance)
}

// `second` starts where `first` ends, so only their far ends can show that they run together.
fn folds_back(first: Segment, second: Segment) -> Bool {
  first.is_near_point(second.to, clearance) or second.is_near_point(first.from, clearance)
}

// No walls meet, so one corner tells where a whole hole is.
fn check_holes(rings: [Ring]) {
  boxes = rings.map(ring => bounds_of(ring))
  for hole in 1..rings.size {
    corner = rings[hole][0]
    if not encloses(rings[0], corner) { fail RoomError.hole_outside(hole) }
    for other in 1..rings.size {
      if other != hole
          and boxes[hole].is_within_reach(boxes[other], 0)
          and encloses(rings[other], corner) {
        fail RoomError.hole_in_hole(hole, other)
      }
    }
  }
}
