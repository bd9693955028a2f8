// Finds room for a label on a piece. Pieces don't overlap, so labels that lie wholly on their own
// pieces can't either.
import vectors { vec2 }
import ./convex { Spot, spot }
import ./geometry { Segment, Shape, bounds_of, edges }

// A label only moves off a more central place if that lets it grow by this factor.
const least_gain: F64 = 1.05

// A curved piece has too many corners to slice between them all.
const most_bands = 16

// `scale` is how much of its size the label can keep, from 0 to 1.
pub data Fit { center: Spot, scale: F64 }

// `size` is the label's width and height, in the same units as the piece. The place that's found is
// a good one, but may not be the best.
pub fn fit(piece: Shape, size: Spot) -> Fit {
  sides = piece.rings().flat_map(ring => edges(ring))
  var best = Fit { center: spot(piece.outline[0]), scale: 0 }
  for slice in slices(piece, sides) {
    wanted = best.scale * least_gain
    var scale = min(1, slice.width / size.x)
    for side in sides {
      if scale <= wanted { break }
      scale = min(scale, scale_clear_of(side, slice.middle, size))
    }

    if scale > wanted { best = Fit { center: slice.middle, scale } }
  }

  best
}

// A level stretch across a piece, from one of its sides to the next.
data Slice { middle: Spot, width: F64 }

// The center of an L or a ring isn't on it, so this slices the piece at a few heights. Wide slices
// that are far from the top and the bottom come first.
fn slices(piece: Shape, sides: [Segment]) -> List<Slice> {
  bounds = bounds_of(piece.outline)
  (bottom, top) = (F64(bounds.low.y), F64(bounds.high.y))
  eighths = List.filled_by(7, index => bottom + (top - bottom) * F64(index + 1) / 8)
  (eighths + band_middles(sides))
    .flat_map(y => slices_at(sides, y))
    .sorted_by(slice => -slice.width * (slice.middle.y - bottom) * (top - slice.middle.y))
}

// Even steps can miss the level arm of a thin L. This returns the middles of the tallest bands
// between one corner's height and the next.
fn band_middles(sides: [Segment]) -> List<F64> {
  var heights = sides.map(side => side.from.y).sorted()
  heights.dedup()
  List
    .filled_by(heights.size - 1, index => (heights[index], heights[index + 1]))
    .sorted_by(((low, high)) => low - high)
    .first_items(most_bands)
    .map(((low, high)) => F64(low + high) / 2)
}

fn slices_at(sides: [Segment], y: F64) -> List<Slice> {
  crossings = sides.filter_map(side => {
    (from, to) = (spot(side.from), spot(side.to))
    if (from.y > y) == (to.y > y) { return none }
    from.mix(to, (y - from.y) / (to.y - from.y)).x
  })

  crossings.sorted().chunks(2).map(ends => {
    Slice { middle: vec2((ends[0] + ends[1]) / 2, y), width: ends[1] - ends[0] }
  })
}

// Returns how far a box can be scaled about its center before it meets the side. Until then there's
// a gap between them along x, along y, or square to the side.
fn scale_clear_of(side: Segment, center: Spot, size: Spot) -> F64 {
  (from, to, half) = (spot(side.from) - center, spot(side.to) - center, size / 2)
  gaps = from.min(to).max(from.max(to) * -1).over(half)
  normal = (to - from).perpendicular()
  across = if side.from == side.to { 0 } else { normal.dot(from).abs() / normal.abs().dot(half) }
  max(max(gaps.x, gaps.y), across)
}
