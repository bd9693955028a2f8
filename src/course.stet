// Where a cut runs, in exact form, and what it spares.
import ./geometry { Point, Segment, Share, bend, edge, handedness }

// A cut takes off what's to the right of both of these lines. A straight cut's are the same.
pub data Course { first: Segment, second: Segment }

pub spec fn leftness(line: Segment, p: Point) -> Int { handedness(line.from, line.to, p) }

pub spec fn spares_point(course: Course, p: Point) -> Bool {
  leftness(course.first, p) >= 0 or leftness(course.second, p) >= 0
}

pub spec fn spares_edge(course: Course, from: Point, to: Point) -> Bool {
  every share: Share {
    share.between(leftness(course.first, from), leftness(course.first, to)) >= 0
      or share.between(leftness(course.second, from), leftness(course.second, to)) >= 0
  }
}

pub spec fn spares_outline(course: Course, outline: [Point]) -> Bool {
  every i in 0..outline.size {
    spares_point(course, outline[i])
      and spares_edge(course, outline[i], outline[(i + 1) % outline.size])
  }
}

// No edge can reach into a notch unless the outline crosses itself, but this doesn't rely on that.
pub fn Course.avoids(self, outline: [Point]) -> Bool {
  claim if result { spares_outline(self, outline) }

  for index in 0..outline.size {
    if not @passes_by(edge(outline, index)) { return false }
  }

  true
}

fn Course.passes_by(self, side: Segment) -> Bool {
  claim if result {
    spares_point(self, side.from) and spares_edge(self, side.from, side.to)
  }

  (a, b) = (bend(@first.from, @first.to, side.from), bend(@first.from, @first.to, side.to))
  (c, d) = (bend(@second.from, @second.to, side.from), bend(@second.from, @second.to, side.to))
  prove every share: Share {
    if (a >= 0 and d >= 0 and a * d >= b * c) or (b >= 0 and c >= 0 and b * c >= a * d) {
      share.between(a, b) >= 0 or share.between(c, d) >= 0
    }
  } by {
    handover(a, b, c, d, share.whole - share.part, share.part)
    handover(c, d, a, b, share.whole - share.part, share.part)
  }

  // An edge that goes from behind one line to behind the other has to pass behind the corner.
  (a >= 0 and b >= 0)
    or (c >= 0 and d >= 0)
    or (a >= 0 and d >= 0 and a * d >= b * c)
    or (b >= 0 and c >= 0 and b * c >= a * d)
}

// As one measure goes from a to b and another from c to d, the second is up to 0 by the time that
// the first falls below it. `u` and `v` weigh the two ends.
proof fn handover(a: Int, b: Int, c: Int, d: Int, u: Int, v: Int) {
  require u >= 0, v >= 0

  claim if a >= 0 and d >= 0 and a * d >= b * c { u * a + v * b >= 0 or u * c + v * d >= 0 }
}
