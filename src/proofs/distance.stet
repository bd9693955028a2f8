// Why a gap along an axis keeps two segments apart.
part of geometry

// Rings whose boxes are out of reach of each other need no closer look.
pub proof fn boxes_keep_distance(
  a: [Point],
  a_box: Bounds,
  b: [Point],
  b_box: Bounds,
  distance: Int,
) {
  require every p in a { is_in(a_box, p) }, every p in b { is_in(b_box, p) }, distance >= 0
  require a_box.low.x - distance > b_box.high.x
    or b_box.low.x - distance > a_box.high.x
    or a_box.low.y - distance > b_box.high.y
    or b_box.low.y - distance > a_box.high.y

  claim rings_keep_distance(a, b, distance)

  prove every i in 0..a.size {
    every j in 0..b.size { keep_distance(edge_of(a, i), edge_of(b, j), distance) }
  } by {
    spec one = edge_of(a, i)
    spec other = edge_of(b, j)
    if b_box.low.x - distance > a_box.high.x {
      gap_keeps_distance(one, other, Point { x: 1, y: 0 }, a_box.high.x, b_box.low.x, distance)
    } else if a_box.low.x - distance > b_box.high.x {
      gap_keeps_distance(one, other, Point { x: -1, y: 0 }, -a_box.low.x, -b_box.high.x, distance)
    } else if b_box.low.y - distance > a_box.high.y {
      gap_keeps_distance(one, other, Point { x: 0, y: 1 }, a_box.high.y, b_box.low.y, distance)
    } else {
      gap_keeps_distance(one, other, Point { x: 0, y: -1 }, -a_box.low.y, -b_box.high.y, distance)
    }
  }
}

spec fn shadow(axis: Point, p: Point) -> Int { axis.x * p.x + axis.y * p.y }

proof fn gap_keeps_distance(
  a: Segment,
  b: Segment,
  axis: Point,
  end: Int,
  start: Int,
  distance: Int,
) {
  require shadow(axis, a.from) <= end, shadow(axis, a.to) <= end
  require shadow(axis, b.from) >= start, shadow(axis, b.to) >= start
  require end <= start, shadow(axis, axis) > 0
  require (start - end) * (start - end) >= distance * distance * shadow(axis, axis)

  claim keep_distance(a, b, distance)

  prove every s: Share {
    every t: Share { places_keep_distance(a, s, b, t, distance) }
  } by {
    spec dx = s.whole * t.between(b.from.x, b.to.x) - t.whole * s.between(a.from.x, a.to.x)
    spec dy = s.whole * t.between(b.from.y, b.to.y) - t.whole * s.between(a.from.y, a.to.y)
    spec on_a = s.between(shadow(axis, a.from), shadow(axis, a.to))
    spec on_b = t.between(shadow(axis, b.from), shadow(axis, b.to))
    prove on_a <= s.whole * end and on_b >= t.whole * start
    prove axis.x * dx + axis.y * dy == s.whole * on_b - t.whole * on_a
    prove s.whole * on_b - t.whole * on_a >= s.whole * t.whole * (start - end)
    step_spans_gap(axis.x, axis.y, dx, dy, s.whole * t.whole, start - end, distance)
  }
}

// A step (dx, dy) is at least as long as its shadow on the axis (nx, ny). The step is multiplied by
// `scale`, and `gap` by the axis's length. The kerf in convex.stet rests on this too.
pub proof fn step_spans_gap(
  nx: Int,
  ny: Int,
  dx: Int,
  dy: Int,
  scale: Int,
  gap: Int,
  distance: Int,
) {
  require scale > 0, gap >= 0, nx * nx + ny * ny > 0, nx * dx + ny * dy >= scale * gap
  require gap * gap >= distance * distance * (nx * nx + ny * ny)

  claim dx * dx + dy * dy >= (scale * distance) * (scale * distance)

  spec along = nx * dx + ny * dy
  spec across = nx * dy - ny * dx
  spec square = nx * nx + ny * ny

  // Lagrange's identity splits the step into its parts along and across the axis.
  prove square * (dx * dx + dy * dy) == along * along + across * across
  gap_is_shorter(along, across, square, dx * dx + dy * dy, scale, gap, distance)
}

// The same with the coordinates out of the way. `step` is the square of the step's length.
proof fn gap_is_shorter(
  along: Int,
  across: Int,
  square: Int,
  step: Int,
  scale: Int,
  gap: Int,
  distance: Int,
) {
  require scale > 0,
    gap >= 0,
    square > 0,
    along >= scale * gap,
    gap * gap >= distance * distance * square
  require square * step == along * along + across * across

  claim step >= (scale * distance) * (scale * distance)

  prove (scale * gap) * (scale * gap) >= square * ((scale * distance) * (scale * distance))
}
