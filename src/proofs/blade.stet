// Why the blade stays out of the piece at a notch's corner.
part of notch

// README.md's limit, in micrometres. It's kept apart from the code's own, which it judges.
const bite_limit = 4

pub spec fn blade_stays_out(course: Course, stop: Int, kerf: Int) -> Bool {
  (first, second, corner) = (course.first, course.second, course.first.to)
  every p: Point {
    is_clear_at(p, first, second, corner, first.from, stop, kerf)
      and is_clear_at(p, second, first, corner, second.to, stop, kerf)
  }
}

// The blade's slot runs along the waste side of `sawn`, a kerf wide, from `stop` before the corner
// and out through `end`. If p is in it, then p isn't past the notch's `other` side, where the piece
// is. With no stop it may be, but by less than `bite_limit`.
pub spec fn is_clear_at(
  p: Point,
  sawn: Segment,
  other: Segment,
  corner: Point,
  end: Point,
  stop: Int,
  kerf: Int,
) -> Bool {
  along = (end.x - corner.x) * (p.x - corner.x) + (end.y - corner.y) * (p.y - corner.y)
  if is_in_slot(along, -leftness(sawn, p), squared_distance(sawn.from, sawn.to), stop, kerf) {
    is_harmless(leftness(other, p), squared_distance(other.from, other.to), stop)
  } else {
    true
  }
}

// Distances here and in `is_harmless` are multiplied by a side's length, whose square is given.
pub spec fn is_in_slot(along: Int, across: Int, square: Int, stop: Int, kerf: Int) -> Bool {
  along >= 0
    and along * along >= stop * stop * square
    and across >= 0
    and across * across <= kerf * kerf * square
}

pub spec fn is_harmless(depth: Int, square: Int, stop: Int) -> Bool {
  depth <= 0 or (stop == 0 and depth * depth < bite_limit * bite_limit * square)
}

// The stop is at least the kerf over the angle's tangent, or there's none and the bite is tiny. The
// notch's sides are (ax, ay) and (bx, by), from its corner.
spec fn is_enough(ax: Int, ay: Int, bx: Int, by: Int, stop: Int, kerf: Int) -> Bool {
  bite = kerf * (ax * bx + ay * by)
  squares = (ax * ax + ay * ay) * (bx * bx + by * by)
  (stop >= 0 and stop * (ax * by - ay * bx) >= bite)
    or (stop == 0 and bite * bite < bite_limit * bite_limit * squares)
}

proof fn stop_keeps_blade_out(course: Course, a: Point, b: Point, stop: Int, kerf: Int) {
  spec corner = course.first.to

  require course.second.from == corner
  require a.x == course.first.from.x - corner.x, a.y == course.first.from.y - corner.y
  require b.x == course.second.to.x - corner.x, b.y == course.second.to.y - corner.y
  require kerf > 0, a.x * b.y - a.y * b.x > 0, is_enough(a.x, a.y, b.x, b.y, stop, kerf)

  claim blade_stays_out(course, stop, kerf)

  prove squared_distance(course.first.from, course.first.to) == a.x * a.x + a.y * a.y
  prove squared_distance(course.second.from, course.second.to) == b.x * b.x + b.y * b.y
  prove every p: Point {
    is_clear_at(p, course.first, course.second, corner, course.first.from, stop, kerf)
  } by {
    prove -leftness(course.first, p) == a.x * (p.y - corner.y) - a.y * (p.x - corner.x)
    prove leftness(course.second, p) == b.x * (p.y - corner.y) - b.y * (p.x - corner.x)
    point_is_clear(a.x, a.y, b.x, b.y, p.x - corner.x, p.y - corner.y, stop, kerf)
  }

  // The second cut is the first one's mirror image, so x and y change places.
  prove every p: Point {
    is_clear_at(p, course.second, course.first, corner, course.second.to, stop, kerf)
  } by {
    point_is_clear(b.y, b.x, a.y, a.x, p.y - corner.y, p.x - corner.x, stop, kerf)
  }
}

// The same for the slot along (ax, ay), and a point that's (x, y) from the corner.
proof fn point_is_clear(ax: Int, ay: Int, bx: Int, by: Int, x: Int, y: Int, stop: Int, kerf: Int) {
  require kerf > 0, ax * by - ay * bx > 0, is_enough(ax, ay, bx, by, stop, kerf)

  claim if is_in_slot(ax * x + ay * y, ax * y - ay * x, ax * ax + ay * ay, stop, kerf) {
    is_harmless(bx * y - by * x, bx * bx + by * by, stop)
  }

  spec along = ax * x + ay * y
  spec across = ax * y - ay * x
  spec depth = bx * y - by * x
  spec dot = ax * bx + ay * by
  spec cross = ax * by - ay * bx
  spec square = ax * ax + ay * ay
  prove square > 0
  prove square * depth == across * dot - along * cross
  if is_in_slot(along, across, square, stop, kerf) {
    if stop >= 0 and stop * cross >= kerf * dot {
      stop_prevents_bite(along, across, dot, cross, square, stop, kerf)
    } else if depth > 0 {
      bite_is_bounded(depth, across, dot, square, kerf)
    }
  }
}

proof fn stop_prevents_bite(
  along: Int,
  across: Int,
  dot: Int,
  cross: Int,
  square: Int,
  stop: Int,
  kerf: Int,
) {
  require kerf > 0, cross > 0, stop >= 0, stop * cross >= kerf * dot
  require is_in_slot(along, across, square, stop, kerf)

  claim across * dot <= along * cross

  prove (along * along) * (kerf * kerf) >= (stop * stop * square) * (kerf * kerf)

  roots_keep_order(across * stop, along * kerf)
}

proof fn roots_keep_order(low: Int, high: Int) {
  require high >= 0, low * low <= high * high

  claim low <= high
}

proof fn bite_is_bounded(depth: Int, across: Int, dot: Int, square: Int, kerf: Int) {
  require depth > 0,
    square > 0,
    square * depth <= across * dot,
    across * across <= kerf * kerf * square

  claim square * (depth * depth) <= (kerf * dot) * (kerf * dot)

  prove (square * depth) * (square * depth) <= (across * dot) * (across * dot)
}
