// Finds the notch to take out of a piece whole, by two cuts that stop at its corner, or just short
// of a sharp one. A snap cutter takes out no notch.
part proofs/blade

import ./convex { Side, left_of }
import ./course { Course, leftness, spares_outline }
import ./geometry { Point, Segment, bend, edge, squared_distance }
import ./grid { Gap }
import ./offcut { Offcut }
import ./units { least_trim }

// A tile is marked to 0.1 mm. Sides of this many micrometres still keep a notch's three points
// apart.
const least_notch_side = 200

// A stop is rounded up to this many micrometres, so that the text can give it exactly.
const stop_step = 100

// A hollow with one corner, as in an L. Its mouth is an edge of the hull, and `area` is about what
// it would free.
pub data Notch { mouth: Segment, corner: Point, stop_short: Int = 0, area: F64 = 0 }

pub fn Notch.course(self) -> Course {
  Course {
    first: Segment { from: @mouth.from, to: @corner },
    second: Segment { from: @corner, to: @mouth.to },
  }
}

pub fn Notch.far_sides(self, kerf: Gap) -> (Side, Side) {
  (left_of(@course().first).across_kerf(kerf), left_of(@course().second).across_kerf(kerf))
}

// Returns the notch that frees the most, of those that beat a straight cut across their mouths.
pub fn best_notch(stock: Offcut, outline: [Point], hull: [Point], kerf: Gap) -> Notch? {
  claim if result is some(notch) { kerf > 0 and spares_outline(notch.course(), outline) }
  claim if result is some(notch) { blade_stays_out(notch.course(), notch.stop_short, kerf) }

  // No kerf means a snap cutter, which can't stop at a corner.
  if kerf == 0 { return none }

  var notches = List<Notch>()
  for index, from in outline {
    invariant every notch in notches { spares_outline(notch.course(), outline) }
    invariant every notch in notches { blade_stays_out(notch.course(), notch.stop_short, kerf) }

    (corner, to) = (outline[(index + 1) % outline.size], outline[(index + 2) % outline.size])
    if bend(from, corner, to) >= 0 { continue }
    at = hull.find(from) else continue
    if edge(hull, at).to != to { continue }
    (a, b) = (from.minus(corner), to.minus(corner))
    stop_short = stop_for(a, b, kerf) else continue
    notch = Notch { mouth: Segment { from, to }, corner, stop_short }
    proof stop_keeps_blade_out(notch.course(), a, b, stop_short, kerf)

    // The cuts on either side of the mouth will have been made first.
    (before, after) =
      (edge(hull, (at + hull.size - 1) % hull.size), edge(hull, (at + 1) % hull.size))
    (first, second) = notch.far_sides(kerf)
    rest = stock.sketch.clipped(left_of(before)).clipped(left_of(after))
    area = rest.clipped(first).clipped(second).area()
    if area > stock.freed_area(notch.mouth, kerf) and notch.course().avoids(outline) {
      notches.push(Notch { ..notch, area })
    }
  }

  notches.max_by(notch => notch.area)
}

// Returns how far short of the corner both cuts have to stop, or none if they can't take the notch
// out. The sides `a` and `b` point away from the corner, with the waste to the left of `a`.
fn stop_for(a: Point, b: Point, kerf: Gap) -> Int? {
  require a.cross(b) > 0

  claim if result is some(stop) { is_enough(a.x, a.y, b.x, b.y, stop, kerf) }

  stop = if would_bite(a, b, kerf) { clear_stop(a, b, kerf) } else { 0 }
  shorter_side = Int(min(a.dot(a), b.dot(b))).isqrt()
  if shorter_side - stop < least_notch_side { return none }
  if stop > 0 and not cuts_meet(a, b, kerf, Int(stop)) { return none }
  Int(stop)
}

// If the corner is sharper than a right angle, a blade that runs up to it along one side bites into
// the piece on the other, by the kerf times the angle's cosine. The tolerance allows a tiny bite.
fn would_bite(a: Point, b: Point, kerf: Gap) -> Bool {
  bite = kerf * a.dot(b)
  if bite <= 0 { return false }

  // A square that's too large for an i128 is more than any i128 that it's compared with.
  square = bite.checked_mul(bite) else return true
  square >= least_trim * least_trim * a.dot(a) * b.dot(b)
}

// Returns the kerf divided by the angle's tangent, rounded up. From there on, the blade fits.
fn clear_stop(a: Point, b: Point, kerf: Gap) -> i128 {
  steps = -(-kerf * a.dot(b)).floor_div(a.cross(b) * stop_step)
  steps * stop_step
}

// The offcut's tip is the kerf divided by the tangent of half the angle from the corner, along each
// side. A blade that's thinner than `stop_step` may stop before that, and not free the offcut.
fn cuts_meet(a: Point, b: Point, kerf: Gap, stop: Int) -> Bool {
  angle = F64(a.cross(b)).atan2(F64(a.dot(b)))
  F64(stop) * (angle / 2).tan() < F64(kerf)
}
