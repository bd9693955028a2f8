// Makes up awkward rooms and grids for the tests. A Sample is in the program's own terms, and its
// `job` is the same in the model's.
import random { Rng }
import ../geometry { Point, Ring, edge, point }
import ../grid { Grid }
import ../joints
import ../layout { lay_out }
import ../nest { nest }
import ../placement { Turn }
import ../plan { Plan, Rules }
import ../room { Room }
import ./job { Job }
import ./model { Spot }
import ./shapes { are_crossed }

// Corners on a coarse lattice often fall exactly on the tiles' edges and corners. Nudged ones miss
// them by about the size of a rounding error, and chipped ones by enough to leave crumbs and
// slivers. A mosaic's tiles are near the smallest that's allowed, where rounding counts for most.
// A drilled room's holes are small, so that a piece often has several.
pub table Corners | step: Int | jitter: Int | hole_step: Int {
  on_lattice      | 50_000    | 0           | 50_000
  nudged          | 50_000    | 4           | 50_000
  chipped         | 50_000    | 500         | 50_000
  anywhere        | 50_000    | 25_000      | 50_000
  mosaic          | 400       | 4           | 400
  drilled         | 50_000    | 500         | 5000
}

// A sample has a `skirting`, even if it's 0, just if the joints that show need factory edges.
pub data Sample { room: Room, grid: Grid, rules: Rules, skirting: Int? = none }

pub fn sample(seed: u64, corners: Corners) -> Sample {
  var rng = random.new(seed)
  grout = pick(edit rng, [0, 0, 1, if corners is :mosaic { 3 } else { 3000 }, corners.step])
  grid = Grid {
    width: pick(edit rng, [4, 6, 12]) * corners.step - grout,
    height: pick(edit rng, [4, 6]) * corners.step - grout,
    grout,
    degrees: if rng.chance(0.6) {
      pick(edit rng, [0.0, 0.0, 45.0, 90.0])
    } else {
      rng.float() * 720 - 360
    },
    start: corner(edit rng, corners.step, corners.jitter, point(0, 0), 3),
  }

  Sample { room: random_room(edit rng, corners), grid, rules: random_rules(seed +% 1) }
}

fn random_rules(seed: u64) -> Rules {
  var rng = random.new(seed)
  turns = [Turn.quarter, Turn.half, Turn.three_quarters].filter(_ => rng.chance(0.5))
  Rules { kerf: pick(edit rng, [0, 1, 2200, 3000, 50_000]), turns }
}

// The same job with `--joints factory`, and usually with skirting and covered areas.
pub fn factory_sample(seed: u64, corners: Corners) -> Sample {
  var rng = random.new(seed +% 2), found = sample(seed, corners)
  found.skirting = pick(edit rng, [0, found.grid.grout, corners.step / 4, corners.step])
  for _ in 0..rng.below(6) {
    center = corner(edit rng, corners.step, 0, point(0, 0), 6)
    (steps, count) = (rng.between(2, 10), rng.between(3, 9))
    area = random_ring(edit rng, corners.step, corners.jitter, center, steps, count)
    found.room.cover(area) catch _ { continue }
  }

  found
}

pub fn Sample.plan(self) -> Plan {
  layout = lay_out(@room, @grid)
  nest(@grid, layout, @rules, @skirting.map(reach => joints.find(@room, @grid, layout, reach)))
}

fn pick<T: Copy>(edit rng: Rng, choices: [T]) -> T { choices[rng.below(choices.size)] }

// Returns a point near one that's at most `steps` from `center` along each axis.
fn corner(edit rng: Rng, step: Int, jitter: Int, center: Point, steps: Int) -> Point {
  point(
    center.x + rng.between(-steps, steps) * step + rng.between(-jitter, jitter),
    center.y + rng.between(-steps, steps) * step + rng.between(-jitter, jitter),
  )
}

// Joins random corners, and then undoes each place where the edges cross.
fn random_ring(
  edit rng: Rng,
  step: Int,
  jitter: Int,
  center: Point,
  steps: Int,
  count: Int,
) -> Ring {
  var ring = List.filled_by(count, _ => corner(edit rng, step, jitter, center, steps))
  var is_tangled = true
  while is_tangled {
    is_tangled = false
    for a in 0..count {
      for b in a + 1..count {
        if are_crossed(edge(ring, a), edge(ring, b)) {
          ring[a + 1..b + 1].reverse()
          is_tangled = true
        }
      }
    }
  }

  ring
}

// Rings that don't make a valid room are drawn again or left out.
fn random_room(edit rng: Rng, corners: Corners) -> Room {
  loop {
    (steps, count) = (rng.between(2, 16), rng.between(3, 14))
    outline = random_ring(edit rng, corners.step, corners.jitter, point(0, 0), steps, count)
    var room = Room(outline, []) catch _ { continue }

    for _ in 0..12 {
      center = corner(edit rng, corners.step, 0, point(0, 0), steps)
      (hole_steps, hole_count) = (rng.between(1, 4), rng.between(3, 5))
      hole =
        random_ring(edit rng, corners.hole_step, corners.jitter, center, hole_steps, hole_count)
      room = Room(room.floor.outline, room.floor.holes + [hole]) catch _ { continue }
    }

    return room
  }
}

pub fn spot(p: Point) -> Spot { (F64(p.x) / 1000, F64(p.y) / 1000) }

// Restates the sample in the model's terms.
pub fn Sample.job(self) -> Job {
  Job {
    rings: @room.floor.rings().map(ring => ring.map(p => spot(p))),
    width: F64(@grid.width) / 1000,
    height: F64(@grid.height) / 1000,
    grout: F64(@grid.grout) / 1000,
    degrees: @grid.degrees,
    start: spot(@grid.start),
    skirting: F64(@skirting else 0) / 1000,
    covered: @room.covered.map(ring => ring.map(p => spot(p))),
  }
}
