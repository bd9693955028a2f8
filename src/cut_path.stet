// Draws out a straight cut's line into the path that the plan prints.
import ./convex { Sketch, Spot, left_of, nearest_point, spot }
import ./geometry { Point, Segment }
import ./grid { Gap }

// A tile is marked to 0.1 mm. A path of this many micrometres still gives its direction to 2
// degrees.
const least_path: F64 = 5000

// Extends a line from one edge of the stock to the other. Across a tip, that may be too short to
// show the direction in which the blade has to go, so there it runs as far as the blade cuts. If
// it's still too short, it's drawn out at both ends.
pub fn path_across(stock: Sketch, line: Segment, kerf: Gap) -> List<Point> {
  (marked, sawn) = (stretch_in(stock, line, 0), stretch_in(stock, line, kerf))
  (start, end) = if sawn.1 - sawn.0 > 2 * (marked.1 - marked.0) { sawn } else { marked }
  extra = max(least_path - (end - start), 0) / 2
  [start - extra, end + extra].map(along => nearest_point(spot(line.from) + heading(line) * along))
}

// Returns how far along the line a band of this width, on its right, enters and leaves the stock.
fn stretch_in(stock: Sketch, line: Segment, width: Gap) -> (F64, F64) {
  side = left_of(line)
  band = stock.clipped(side.opposite()).clipped(side.across_kerf(width).opposite())
  distances = band.corners.map(corner => (corner - spot(line.from)).dot(heading(line))).sorted()
  (distances[0], distances[distances.size - 1])
}

fn heading(line: Segment) -> Spot { spot(line.direction()).normalize_or_zero() }
