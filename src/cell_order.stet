// The order of the pieces within one cell, where a corner or a hole splits its tile.
import ./geometry { Point, Shape }
import ./grid { Grid }

// On a slanting grid, rounding can part corners that are equally far left by this many micrometres.
const slant_rounding = 3

// README.md's limit, in micrometres: a piece may come first although it starts less than this to
// the right of another. So `slant_rounding` has to be under it. It's kept apart from that, which it
// judges.
const blur_limit = 4

// Some corner of `a` is as far left as any of `b`, and no higher than those that are just as far.
// On a slanting grid, rounding blurs that by under `blur_limit`.
pub spec fn starts_first(a: Shape, b: Shape, is_upright: Bool) -> Bool {
  any p in a.outline {
    every q in b.outline {
      if is_upright { p.x < q.x or (p.x == q.x and p.y <= q.y) } else { p.x < q.x + blur_limit }
    }
  }
}

// Orders one cell's pieces by their leftmost corners, and those that are equally far left from the
// bottom up.
pub fn left_to_right(take shapes: List<Shape>, grid: Grid) -> List<Shape> {
  claim every later, b in result {
    every earlier in 0..later { starts_first(result[earlier], b, grid.is_upright()) }
  }

  if shapes.size < 2 { return shapes }
  slack = if grid.is_upright() { 0 } else { slant_rounding }
  lefts = Set.of(shapes.map(shape => leftmost(shape.outline).x))
  shapes.sorted_by(shape => start_of(shape.outline, lefts, slack))
}

// Returns an outline's key for sorting: how far left it reaches, and its lowest corner there.
// `lefts` has how far each of the cell's pieces reaches. If one of those is up to `slack` farther,
// the outline counts as reaching that, so the two tie and the lower comes first.
//
// Simply comparing two corners within the slack wouldn't give an order. If three pieces each start
// a little right of the last, and lower, the neighbors tie and go by height, but the outer two go
// from left to right, so each has to come before another. Keys can't form such a circle. Nor would
// it do to round each x by itself, since a step of the rounding may fall between two that tie.
fn start_of(outline: [Point], lefts: Set<Int>, slack: Int) -> (Int, Int) {
  require slack >= 0

  claim every q in outline { result.0 < q.x or (result.0 == q.x and result.1 <= q.y) }
  claim any p in outline { p.x <= result.0 + slack and p.y == result.1 }

  corner = leftmost(outline)
  var left = corner.x, bottom = corner.y
  for x in corner.x - slack..corner.x {
    if lefts.has(x) { left = min(left, x) }
  }

  for p in outline {
    if p.x <= left + slack { bottom = min(bottom, p.y) }
  }

  (left, bottom)
}

fn leftmost(outline: [Point]) -> Point {
  outline.min_by(p => (p.x, p.y)) else panic("an outline has corners")
}
