// Plans the cuts that free a piece from an offcut.
//
// A tile saw cuts in straight lines. So each cut follows an edge of the piece's convex hull right
// across what remains of the stock, and what falls away is convex again. One notch may then be
// taken out whole, by two cuts that stop at its corner, or just short of a sharp one. Other hollows
// and holes are shaped last, when the blade can't reach anything that will be used. A snap cutter
// takes out no notch.
part proofs/blade

import ./convex { Side, is_behind, left_of }
import ./cut_path { path_across }
import ./geometry {
  Point, Segment, Share, bend, convex_hull, edge, edges, handedness, keeps_on_left,
  squared_distance,
}
import ./grid { Gap }
import ./offcut { Offcut, is_on }
import ./units { least_trim }

// A tile is marked to 0.1 mm. Sides of this many micrometres still keep a notch's three points
// apart.
const least_notch_side = 200

// A stop is rounded up to this many micrometres, so that the text can give it exactly.
const stop_step = 100

// The blade runs along the right of the path, and the piece is on its left. A notch's path has
// three points, and any other has two. The path is rounded, and `course` is the same in exact form.
// Both of a notch's cuts end `stop_short` before its corner, measured along their sides.
pub data Cut { path: List<Point>, stop_short: Int = 0, course: ProofOnly<Course>, leftover: Offcut }

// A cut takes off what's to the right of both of these lines. A straight cut's are the same.
pub data Course { first: Segment, second: Segment }

pub spec fn is_straight(cut: Cut) -> Bool {
  cut.path.size == 2 and cut.course.first == cut.course.second
}

pub spec fn is_safe_notch(cut: Cut, kerf: Int) -> Bool {
  cut.path == [cut.course.first.from, cut.course.first.to, cut.course.second.to]
    and cut.course.first.to == cut.course.second.from
    and blade_stays_out(cut.course, cut.stop_short, kerf)
}

pub spec fn leftness(line: Segment, p: Point) -> Int { handedness(line.from, line.to, p) }

pub spec fn spares_point(course: Course, p: Point) -> Bool {
  leftness(course.first, p) >= 0 or leftness(course.second, p) >= 0
}

pub spec fn spares_edge(course: Course, from: Point, to: Point) -> Bool {
  every share: Share {
    share.between(leftness(course.first, from), leftness(course.first, to)) >= 0
      or share.between(leftness(course.second, from), leftness(course.second, to)) >= 0
  }
}

pub spec fn spares_outline(course: Course, outline: [Point]) -> Bool {
  every i in 0..outline.size {
    spares_point(course, outline[i])
      and spares_edge(course, outline[i], outline[(i + 1) % outline.size])
  }
}

// The whole kerf lies between the leftover and anything that the cut spares.
pub spec fn leaves_kerf(course: Course, leftover: Offcut, kerf: Int) -> Bool {
  every p: Point {
    every q: Point {
      if spares_point(course, p) and is_on(leftover, q) { squared_distance(p, q) >= kerf * kerf }
    }
  }
}

pub spec fn is_part_of(part: Offcut, whole: Offcut) -> Bool {
  every p: Point {
    if is_on(part, p) { is_on(whole, p) }
  }
}

pub spec fn are_apart(a: Offcut, b: Offcut, kerf: Int) -> Bool {
  every p: Point {
    every q: Point {
      if is_on(a, p) and is_on(b, q) { squared_distance(p, q) >= kerf * kerf }
    }
  }
}

// Returns the cuts in the order to make them. The outline is where the piece lies on the tile.
pub fn cut_out(stock: Offcut, outline: [Point], kerf: Gap) -> List<Cut> {
  claim every cut in result { is_part_of(cut.leftover, stock) }
  claim every i in 0..result.size {
    every j in 0..i { are_apart(result[i].leftover, result[j].leftover, kerf) }
  }

  // No cut runs through the piece, and the kerf comes out of the waste.
  claim every cut in result {
    spares_outline(cut.course, outline) and leaves_kerf(cut.course, cut.leftover, kerf)
  }

  // So nothing that's cut from a leftover comes within a kerf of the piece's corners.
  claim every cut in result {
    every corner in outline {
      every q: Point {
        if is_on(cut.leftover, q) { squared_distance(corner, q) >= kerf * kerf }
      }
    }
  }

  // A snap cutter can only break the stock along one straight line.
  claim every cut in result { kerf > 0 or is_straight(cut) }

  // A notch's path is its exact course, and the blade's full width stays out of the piece at its
  // corner.
  claim every cut in result { is_straight(cut) or is_safe_notch(cut, kerf) }

  hull = convex_hull(outline)
  notch = best_notch(stock, outline, hull, kerf)

  // The first cut keeps its leftover at full length, so it should be the one that frees the most.
  lines = edges(hull)
    .filter(line => line != notch?.mouth)
    .sorted_by(line => -freed_area(stock, line, kerf))
  var rest = copy stock, cuts = List<Cut>()
  for line in lines {
    invariant is_part_of(rest, stock)
    invariant every cut in cuts {
      is_part_of(cut.leftover, stock) and are_apart(rest, cut.leftover, kerf)
    }

    invariant every i in 0..cuts.size {
      every j in 0..i { are_apart(cuts[i].leftover, cuts[j].leftover, kerf) }
    }

    invariant every cut in cuts {
      spares_outline(cut.course, outline) and leaves_kerf(cut.course, cut.leftover, kerf)
    }

    side = left_of(line)
    if rest.sketch.corners.all(corner => side.overshoot(corner) < F64(least_trim)) { continue }
    (kept, leftover) = split(rest, side, kerf)
    spec course = Course { first: line, second: line }
    proof straight_cut_spares(line, outline)
    cuts.push(Cut {
      path: path_across(rest.sketch, line, kerf),
      course: proof_only(course),
      leftover,
    })

    rest = kept
  }

  if notch is some(found) {
    path: List<Point> = [found.mouth.from, found.corner, found.mouth.to]
    (first, second) = found.far_sides(kerf)
    leftover = rest.behind(first).behind(second)
    prove leaves_kerf(found.course(), leftover, kerf)
    cuts.push(Cut {
      path,
      stop_short: found.stop_short,
      course: proof_only(found.course()),
      leftover,
    })
  }

  cuts
}

proof fn straight_cut_spares(line: Segment, outline: [Point]) {
  require keeps_on_left(line.from, line.to, outline)

  claim spares_outline(Course { first: line, second: line }, outline)
}

// Returns what's on each side of the blade, with the side that's given first.
fn split(stock: Offcut, side: Side, kerf: Gap) -> (Offcut, Offcut) {
  claim is_part_of(result.0, stock) and is_part_of(result.1, stock)
  claim are_apart(result.0, result.1, kerf) and are_apart(result.1, result.0, kerf)
  claim every p: Point {
    every q: Point {
      if is_behind(side, p) and is_on(result.1, q) { squared_distance(p, q) >= kerf * kerf }
    }
  }

  (stock.behind(side), stock.behind(side.across_kerf(kerf)))
}

// Returns the area of the largest leftover that cutting out the piece can free.
pub fn largest_leftover(stock: Offcut, outline: [Point], kerf: Gap) -> F64 {
  hull = convex_hull(outline)
  var largest = best_notch(stock, outline, hull, kerf)?.area else 0
  for line in edges(hull) { largest = max(largest, freed_area(stock, line, kerf)) }
  largest
}

// A hollow with one corner, as in an L. Its mouth is an edge of the hull, and `area` is about what
// it would free.
data Notch { mouth: Segment, corner: Point, stop_short: Int = 0, area: F64 = 0 }

fn Notch.course(self) -> Course {
  Course {
    first: Segment { from: @mouth.from, to: @corner },
    second: Segment { from: @corner, to: @mouth.to },
  }
}

fn Notch.far_sides(self, kerf: Gap) -> (Side, Side) {
  (left_of(@course().first).across_kerf(kerf), left_of(@course().second).across_kerf(kerf))
}

// Returns how far short of the corner both cuts have to stop, or none if they can't take the notch
// out. The sides `a` and `b` point away from the corner, with the waste to the left of `a`.
fn stop_for(a: Point, b: Point, kerf: Gap) -> Int? {
  require a.cross(b) > 0

  claim if result is some(stop) { is_enough(a.x, a.y, b.x, b.y, stop, kerf) }

  stop = if would_bite(a, b, kerf) { clear_stop(a, b, kerf) } else { 0 }
  shorter_side = Int(min(a.dot(a), b.dot(b))).isqrt()
  if shorter_side - stop < least_notch_side { return none }
  if stop > 0 and not cuts_meet(a, b, kerf, Int(stop)) { return none }
  Int(stop)
}

// If the corner is sharper than a right angle, a blade that runs up to it along one side bites into
// the piece on the other, by the kerf times the angle's cosine. The tolerance allows a tiny bite.
fn would_bite(a: Point, b: Point, kerf: Gap) -> Bool {
  bite = kerf * a.dot(b)
  if bite <= 0 { return false }

  // A square that's too large for an i128 is more than any i128 that it's compared with.
  square = bite.checked_mul(bite) else return true
  square >= least_trim * least_trim * a.dot(a) * b.dot(b)
}

// Returns the kerf divided by the angle's tangent, rounded up. From there on, the blade fits.
fn clear_stop(a: Point, b: Point, kerf: Gap) -> i128 {
  steps = -(-kerf * a.dot(b)).floor_div(a.cross(b) * stop_step)
  steps * stop_step
}

// The offcut's tip is the kerf divided by the tangent of half the angle from the corner, along each
// side. A blade that's thinner than `stop_step` may stop before that, and not free the offcut.
fn cuts_meet(a: Point, b: Point, kerf: Gap, stop: Int) -> Bool {
  angle = F64(a.cross(b)).atan2(F64(a.dot(b)))
  F64(stop) * (angle / 2).tan() < F64(kerf)
}

// No edge can reach into a notch unless the outline crosses itself, but this doesn't rely on that.
fn Course.avoids(self, outline: [Point]) -> Bool {
  claim if result { spares_outline(self, outline) }

  for index in 0..outline.size {
    if not @passes_by(edge(outline, index)) { return false }
  }

  true
}

fn Course.passes_by(self, side: Segment) -> Bool {
  claim if result {
    spares_point(self, side.from) and spares_edge(self, side.from, side.to)
  }

  (a, b) = (bend(@first.from, @first.to, side.from), bend(@first.from, @first.to, side.to))
  (c, d) = (bend(@second.from, @second.to, side.from), bend(@second.from, @second.to, side.to))
  prove every share: Share {
    if (a >= 0 and d >= 0 and a * d >= b * c) or (b >= 0 and c >= 0 and b * c >= a * d) {
      share.between(a, b) >= 0 or share.between(c, d) >= 0
    }
  } by {
    handover(a, b, c, d, share.whole - share.part, share.part)
    handover(c, d, a, b, share.whole - share.part, share.part)
  }

  // An edge that goes from behind one line to behind the other has to pass behind the corner.
  (a >= 0 and b >= 0)
    or (c >= 0 and d >= 0)
    or (a >= 0 and d >= 0 and a * d >= b * c)
    or (b >= 0 and c >= 0 and b * c >= a * d)
}

// As one measure goes from a to b and another from c to d, the second is up to 0 by the time that
// the first falls below it. `u` and `v` weigh the two ends.
proof fn handover(a: Int, b: Int, c: Int, d: Int, u: Int, v: Int) {
  require u >= 0, v >= 0

  claim if a >= 0 and d >= 0 and a * d >= b * c { u * a + v * b >= 0 or u * c + v * d >= 0 }
}

// Returns the notch that frees the most, of those that beat a straight cut across their mouths.
fn best_notch(stock: Offcut, outline: [Point], hull: [Point], kerf: Gap) -> Notch? {
  claim if result is some(notch) { kerf > 0 and spares_outline(notch.course(), outline) }
  claim if result is some(notch) { blade_stays_out(notch.course(), notch.stop_short, kerf) }

  // No kerf means a snap cutter, which can't stop at a corner.
  if kerf == 0 { return none }

  var notches = List<Notch>()
  for index, from in outline {
    invariant every notch in notches { spares_outline(notch.course(), outline) }
    invariant every notch in notches { blade_stays_out(notch.course(), notch.stop_short, kerf) }

    (corner, to) = (outline[(index + 1) % outline.size], outline[(index + 2) % outline.size])
    if bend(from, corner, to) >= 0 { continue }
    at = hull.find(from) else continue
    if edge(hull, at).to != to { continue }
    (a, b) = (from.minus(corner), to.minus(corner))
    stop_short = stop_for(a, b, kerf) else continue
    notch = Notch { mouth: Segment { from, to }, corner, stop_short }
    proof stop_keeps_blade_out(notch.course(), a, b, stop_short, kerf)

    // The cuts on either side of the mouth will have been made first.
    (before, after) =
      (edge(hull, (at + hull.size - 1) % hull.size), edge(hull, (at + 1) % hull.size))
    (first, second) = notch.far_sides(kerf)
    rest = stock.sketch.clipped(left_of(before)).clipped(left_of(after))
    area = rest.clipped(first).clipped(second).area()
    if area > freed_area(stock, notch.mouth, kerf) and notch.course().avoids(outline) {
      notches.push(Notch { ..notch, area })
    }
  }

  notches.max_by(notch => notch.area)
}

fn freed_area(stock: Offcut, line: Segment, kerf: Gap) -> F64 {
  stock.sketch.clipped(left_of(line).across_kerf(kerf)).area()
}
