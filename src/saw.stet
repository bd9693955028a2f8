// Plans the cuts that free a piece from an offcut.
//
// A tile saw cuts in straight lines. So each cut follows an edge of the piece's convex hull right
// across what remains of the stock, and what falls away is convex again. One notch may then be
// taken out whole, by two cuts that stop at its corner. Other hollows and holes are shaped last,
// when the blade can't reach anything that will be used.
import ./convex { Side, Sketch, Spot, is_behind, left_of, nearest_point, spot }
import ./geometry { Point, Segment, bend, convex_hull, edge, edges, squared_distance }
import ./grid { Gap }
import ./offcut { Offcut, is_on }

// A cut that would take off fewer micrometres than this is within the tolerance, and isn't made.
const least_trim: F64 = 4

// The blade runs along the right of the path, and the piece is on its left. A notch's path has
// three points, and any other has two.
pub data Cut { path: List<Point>, leftover: Offcut }

pub spec fn is_part_of(part: Offcut, whole: Offcut) -> Bool {
  every p: Point {
    if is_on(part, p) { is_on(whole, p) }
  }
}

pub spec fn are_apart(a: Offcut, b: Offcut, kerf: Int) -> Bool {
  every p: Point {
    every q: Point {
      if is_on(a, p) and is_on(b, q) { squared_distance(p, q) >= kerf * kerf }
    }
  }
}

// Returns the cuts in the order to make them. The outline is where the piece lies on the tile.
pub fn cut_out(stock: Offcut, outline: [Point], kerf: Gap) -> List<Cut> {
  claim every cut in result { is_part_of(cut.leftover, stock) }
  claim every i in 0..result.size {
    every j in 0..i { are_apart(result[i].leftover, result[j].leftover, kerf) }
  }

  hull = convex_hull(outline)
  notch = best_notch(stock, outline, hull, kerf)

  // The first cut keeps its leftover at full length, so it should be the one that frees the most.
  lines = edges(hull)
    .filter(line => line != notch?.mouth)
    .sorted_by(line => -freed_area(stock, line, kerf))
  var rest = copy stock, cuts = List<Cut>()
  for line in lines {
    invariant is_part_of(rest, stock)
    invariant every cut in cuts {
      is_part_of(cut.leftover, stock) and are_apart(rest, cut.leftover, kerf)
    }

    invariant every i in 0..cuts.size {
      every j in 0..i { are_apart(cuts[i].leftover, cuts[j].leftover, kerf) }
    }

    side = left_of(line)
    if rest.sketch.corners.all(corner => side.overshoot(corner) < least_trim) { continue }
    (kept, leftover) = split(rest, side, kerf)
    cuts.push(Cut { path: path_across(rest.sketch, line, kerf), leftover })
    rest = kept
  }

  if notch is some(found) {
    path: List<Point> = [found.mouth.from, found.corner, found.mouth.to]
    (first, second) = found.far_sides(kerf)
    cuts.push(Cut { path, leftover: rest.behind(first).behind(second) })
  }

  cuts
}

// Returns what's on each side of the blade, with the side that's given first.
fn split(stock: Offcut, side: Side, kerf: Gap) -> (Offcut, Offcut) {
  claim is_part_of(result.0, stock) and is_part_of(result.1, stock)
  claim are_apart(result.0, result.1, kerf) and are_apart(result.1, result.0, kerf)

  (stock.behind(side), stock.behind(side.across_kerf(kerf)))
}

// Returns the area of the largest leftover that cutting out the piece can free.
pub fn largest_leftover(stock: Offcut, outline: [Point], kerf: Gap) -> F64 {
  hull = convex_hull(outline)
  var largest = best_notch(stock, outline, hull, kerf)?.area else 0
  for line in edges(hull) { largest = max(largest, freed_area(stock, line, kerf)) }
  largest
}

// A hollow with one corner, as in an L. Its mouth is an edge of the hull, and `area` is about what
// it would free.
data Notch { mouth: Segment, corner: Point, area: F64 = 0 }

fn Notch.far_sides(self, kerf: Gap) -> (Side, Side) {
  (
    left_of(Segment { from: @mouth.from, to: @corner }).across_kerf(kerf),
    left_of(Segment { from: @corner, to: @mouth.to }).across_kerf(kerf),
  )
}

// Returns the notch that frees the most, of those that beat a straight cut across their mouths.
fn best_notch(stock: Offcut, outline: [Point], hull: [Point], kerf: Gap) -> Notch? {
  var notches = List<Notch>()
  for index, from in outline {
    (corner, to) = (outline[(index + 1) % outline.size], outline[(index + 2) % outline.size])
    if bend(from, corner, to) >= 0 { continue }
    at = hull.find(from) else continue
    notch = Notch { mouth: edge(hull, at), corner }
    if notch.mouth.to != to { continue }

    // The cuts on either side of the mouth will have been made first.
    (before, after) =
      (edge(hull, (at + hull.size - 1) % hull.size), edge(hull, (at + 1) % hull.size))
    (first, second) = notch.far_sides(kerf)
    rest = stock.sketch.clipped(left_of(before)).clipped(left_of(after))
    area = rest.clipped(first).clipped(second).area()
    if area > freed_area(stock, notch.mouth, kerf) { notches.push(Notch { ..notch, area }) }
  }

  notches.max_by(notch => notch.area)
}

fn freed_area(stock: Offcut, line: Segment, kerf: Gap) -> F64 {
  stock.sketch.clipped(left_of(line).across_kerf(kerf)).area()
}

// Extends a line from one edge of the stock to the other. Across a tip, that may be too short to
// show the direction in which the blade has to go, so there it runs as far as the blade cuts.
fn path_across(stock: Sketch, line: Segment, kerf: Gap) -> List<Point> {
  (marked, sawn) = (stretch_in(stock, line, 0), stretch_in(stock, line, kerf))
  (start, end) = if sawn.1 - sawn.0 > 2 * (marked.1 - marked.0) { sawn } else { marked }
  [start, end].map(along => nearest_point(spot(line.from) + heading(line) * along))
}

// Returns how far along the line a band of this width, on its right, enters and leaves the stock.
fn stretch_in(stock: Sketch, line: Segment, width: Gap) -> (F64, F64) {
  side = left_of(line)
  band = stock.clipped(side.opposite()).clipped(side.across_kerf(width).opposite())
  distances = band.corners.map(corner => (corner - spot(line.from)).dot(heading(line))).sorted()
  (distances[0], distances[distances.size - 1])
}

fn heading(line: Segment) -> Spot { spot(line.direction()).normalize_or_zero() }
