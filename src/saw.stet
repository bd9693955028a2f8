// Plans the cuts that free a piece from an offcut.
//
// A tile saw cuts in straight lines. So each cut follows an edge of the piece's convex hull right
// across what remains of the stock, and what falls away is convex again. The piece's hollows and
// holes are shaped last, when the blade can't reach anything that will be used.
import ./convex { Side, Sketch, is_behind, left_of, nearest_point, spot }
import ./geometry { Point, Segment, convex_hull, edges }
import ./grid { Gap }
import ./offcut { Offcut, is_on }
import ./placement { squared_distance }

// A cut that would take off fewer micrometres than this is within the tolerance, and isn't made.
const least_trim: F64 = 4

// The blade runs along the right of the path, and the piece is on its left.
pub data Cut { path: List<Point>, leftover: Offcut }

pub spec fn is_part_of(part: Offcut, whole: Offcut) -> Bool {
  every p: Point {
    if is_on(part, p) { is_on(whole, p) }
  }
}

pub spec fn are_apart(a: Offcut, b: Offcut, kerf: Int) -> Bool {
  every p: Point {
    every q: Point {
      if is_on(a, p) and is_on(b, q) { squared_distance(p, q) >= kerf * kerf }
    }
  }
}

// Returns the cuts in the order to make them. The outline is where the piece lies on the tile.
pub fn cut_out(stock: Offcut, outline: [Point], kerf: Gap) -> List<Cut> {
  claim every cut in result { is_part_of(cut.leftover, stock) }
  claim every i in 0..result.size {
    every j in 0..i { are_apart(result[i].leftover, result[j].leftover, kerf) }
  }

  // The first cut keeps its leftover at full length, so it should be the one that frees the most.
  lines = edges(convex_hull(outline)).sorted_by(line => -freed_area(stock, line, kerf))
  var rest = copy stock, cuts = List<Cut>()
  for line in lines {
    invariant is_part_of(rest, stock)
    invariant every cut in cuts {
      is_part_of(cut.leftover, stock) and are_apart(rest, cut.leftover, kerf)
    }

    invariant every i in 0..cuts.size {
      every j in 0..i { are_apart(cuts[i].leftover, cuts[j].leftover, kerf) }
    }

    side = left_of(line)
    if rest.sketch.corners.all(corner => side.overshoot(corner) < least_trim) { continue }
    (kept, leftover) = split(rest, side, kerf)
    cuts.push(Cut { path: path_along(kept.sketch, line), leftover })
    rest = kept
  }

  cuts
}

// Returns what's on each side of the blade, with the side that's given first.
fn split(stock: Offcut, side: Side, kerf: Gap) -> (Offcut, Offcut) {
  claim is_part_of(result.0, stock) and is_part_of(result.1, stock)
  claim are_apart(result.0, result.1, kerf) and are_apart(result.1, result.0, kerf)

  (stock.behind(side), stock.behind(side.across_kerf(kerf)))
}

// Returns the area of the largest leftover that one cut can free.
pub fn largest_leftover(stock: Offcut, outline: [Point], kerf: Gap) -> F64 {
  edges(convex_hull(outline)).map(line => freed_area(stock, line, kerf)).max()
    else panic("a piece has edges")
}

fn freed_area(stock: Offcut, line: Segment, kerf: Gap) -> F64 {
  stock.sketch.clipped(left_of(line).across_kerf(kerf)).area()
}

// Extends a line to the ends of the edge that it has just made on `kept`.
fn path_along(kept: Sketch, line: Segment) -> List<Point> {
  ends = kept.corners
    .filter(corner => left_of(line).overshoot(corner) > -0.0001)
    .sorted_by(corner => corner.dot(spot(line.direction())))
  [nearest_point(ends[0]), nearest_point(ends[ends.size - 1])]
}
