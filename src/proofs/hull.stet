// Why half_hull leaves no point outside. All of its steps point into one half of the plane, where
// "turns left from" puts directions in order.
part of geometry

// The sweep meets a no later than b.
spec fn precedes(a: Point, b: Point, rightward: Bool) -> Bool {
  if rightward {
    a.x < b.x or (a.x == b.x and a.y <= b.y)
  } else {
    a.x > b.x or (a.x == b.x and a.y >= b.y)
  }
}

spec fn is_sweep(points: [Point], rightward: Bool) -> Bool {
  every j in 0..points.size {
    every i in 0..j { precedes(points[i], points[j], rightward) }
  }
}

// The chain runs through some of the points, from the first, and has them all on its left.
spec fn wraps(chain: [Point], points: [Point], rightward: Bool) -> Bool {
  chain.size > 0
    and is_sweep(chain, rightward)
    and points.size > 0
    and chain[0] == points[0]
    and every corner in chain { points.has(corner) }
    and every i in 1..chain.size { keeps_on_left(chain[i - 1], chain[i], points) }
}

// A step from `end` to p would have on its left the points that it passes.
spec fn reaches(end: Point, p: Point, points: [Point], rightward: Bool) -> Bool {
  every q in points {
    if precedes(end, q, rightward) { handedness(end, p, q) >= 0 }
  }
}

proof fn dropping_keeps_reach(chain: [Point], points: [Point], p: Point, rightward: Bool) {
  require chain.size >= 2, wraps(chain, points, rightward)
  require every q in points { precedes(q, p, rightward) }
  require reaches(chain[chain.size - 1], p, points, rightward)
  require handedness(chain[chain.size - 2], chain[chain.size - 1], p) <= 0

  claim wraps(chain[..chain.size - 1], points, rightward)
  claim reaches(chain[chain.size - 2], p, points, rightward)

  spec a = chain[chain.size - 2]
  spec b = chain[chain.size - 1]
  if a != b {
    prove every q in points {
      if precedes(a, q, rightward) { handedness(a, p, q) >= 0 }
    } by {
      fans_left(a, p, b, q, rightward)
    }
  }
}

proof fn adding_keeps_wrap(chain: [Point], points: [Point], p: Point, rightward: Bool) {
  require wraps(chain, points, rightward), is_sweep(points, rightward)
  require every q in points { precedes(q, p, rightward) }
  require reaches(chain[chain.size - 1], p, points, rightward)
  require chain.size == 1 or handedness(chain[chain.size - 2], chain[chain.size - 1], p) > 0

  claim wraps(chain + [p], points + [p], rightward)

  spec b = chain[chain.size - 1]
  if chain.size >= 2 {
    spec a = chain[chain.size - 2]
    prove every q in points {
      if precedes(q, b, rightward) { handedness(b, p, q) >= 0 }
    } by {
      holds_points_before(a, b, p, q, rightward)
    }
  }

  prove every i in 1..chain.size { handedness(chain[i - 1], chain[i], p) >= 0 } by {
    holds_point_after(chain[i - 1], chain[i], b, p, rightward)
  }
}

// Seen from a, if b is left of p and q is left of b, then q is left of p.
proof fn fans_left(a: Point, p: Point, b: Point, q: Point, rightward: Bool) {
  require precedes(a, p, rightward), precedes(a, b, rightward), precedes(a, q, rightward), a != b
  require handedness(a, b, p) <= 0, handedness(a, b, q) >= 0

  claim handedness(a, p, q) >= 0

  turns_add_up(p.x - a.x, p.y - a.y, b.x - a.x, b.y - a.y, q.x - a.x, q.y - a.y, rightward)
}

// After a left turn at b, an earlier point q is still on the left.
proof fn holds_points_before(a: Point, b: Point, p: Point, q: Point, rightward: Bool) {
  require precedes(q, b, rightward), precedes(a, b, rightward), precedes(b, p, rightward)
  require handedness(a, b, p) > 0, handedness(a, b, q) >= 0

  claim handedness(b, p, q) >= 0

  turns_add_up(b.x - q.x, b.y - q.y, b.x - a.x, b.y - a.y, p.x - b.x, p.y - b.y, rightward)
}

// An earlier edge from u to v has the new point p on its left too.
proof fn holds_point_after(u: Point, v: Point, b: Point, p: Point, rightward: Bool) {
  require precedes(u, v, rightward), precedes(v, b, rightward), precedes(b, p, rightward)
  require handedness(u, v, b) >= 0, handedness(b, p, u) >= 0

  claim handedness(u, v, p) >= 0

  if u != b { fans_left(u, v, b, p, rightward) }
}

spec fn is_forward(x: Int, y: Int, rightward: Bool) -> Bool {
  if rightward { x > 0 or (x == 0 and y >= 0) } else { x < 0 or (x == 0 and y <= 0) }
}

// If v turns left from u, and w from v, then w turns left from u.
proof fn turns_add_up(ux: Int, uy: Int, vx: Int, vy: Int, wx: Int, wy: Int, rightward: Bool) {
  require is_forward(ux, uy, rightward),
    is_forward(vx, vy, rightward),
    is_forward(wx, wy, rightward)
  require vx != 0 or vy != 0, ux * vy - uy * vx >= 0, vx * wy - vy * wx >= 0

  claim ux * wy - uy * wx >= 0

  // The turn from u to w is a weighted sum of the other two, and the weights all have one sign.
  prove (ux * wy - uy * wx) * vx == (ux * vy - uy * vx) * wx + (vx * wy - vy * wx) * ux
}
