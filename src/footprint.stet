// A few boxes that tell at a glance that a piece can't come from an offcut. A wall that's out of
// square leaves thousands of offcuts, no two alike, and searching each for a place would be slow.
import ./convex { Side }
import ./factory_edge { factory_reach }
import ./geometry { Bounds, Point, Segment, bounds_of, point }
import ./offcut { Offcut }
import ./placement { Turn }

type Border = bottom | right | top | left

// A box round an offcut, and one round what it has left of each of its tile's borders.
pub type Footprint { whole: Bounds, by_border: List<Bounds?>, longest_edge: Int }

pub fn Footprint.new(offcut: Offcut, tile_size: Point) -> Footprint {
  by_border = Border.all.map(border => {
    band = offcut.sketch.clipped(factory_band(border, tile_size))
    if band.corners.is_empty() { none } else { band.bounds() }
  })

  longest_edge = by_border.filter_map(band => length_of(try band)).max() else 0
  Footprint { whole: offcut.sketch.bounds(), by_border, longest_edge }
}

fn length_of(box: Bounds) -> Int { max(box.size().x, box.size().y) }

fn factory_band(border: Border, tile_size: Point) -> Side {
  match border {
    :bottom => Side { normal: point(0, 1), limit: factory_reach }
    :right => Side { normal: point(-1, 0), limit: factory_reach - tile_size.x }
    :top => Side { normal: point(0, -1), limit: factory_reach - tile_size.y }
    :left => Side { normal: point(1, 0), limit: factory_reach }
  }
}

// A box round a piece at one turn, and one round each edge that has to lie along a given border.
pub type Needs { whole: Bounds, edges: List<(Border, Bounds)>, longest_edge: Int }

// `factory_edges` are those of the outline that have to lie along the tile's own.
pub fn Needs.new(outline: [Point], factory_edges: [Segment], turn: Turn) -> Needs {
  whole = bounds_of(outline.map(p => turn.undo(p)))
  edges = factory_edges.filter_map(side => {
    edge = bounds_of([turn.undo(side.from), turn.undo(side.to)])
    (try only_border_for(edge, whole), edge)
  })

  Needs { whole, edges, longest_edge: edges.map(((_, edge)) => length_of(edge)).max() else 0 }
}

// An edge along one side of its piece's box can only meet the border on that side. But a hairline
// is in reach of a border with either of its sides, and a speck of an edge may lie along any.
fn only_border_for(edge: Bounds, whole: Bounds) -> Border? {
  if min(whole.size().x, whole.size().y) <= factory_reach { return none }
  if length_of(edge) <= factory_reach { return none }

  if edge.high.y == whole.low.y { return :bottom }
  if edge.low.x == whole.high.x { return :right }
  if edge.low.y == whole.high.y { return :top }
  if edge.high.x == whole.low.x { return :left }
  none
}

// Returns true if one shift puts each of the piece's boxes in the offcut's. If not, it can't fit.
pub fn Footprint.may_hold(self, piece: Needs) -> Bool {
  // The rest implies this, but it rules out most of a corridor's offcuts several times sooner.
  if piece.longest_edge > @longest_edge { return false }

  var low = @whole.low.minus(piece.whole.low), high = @whole.high.minus(piece.whole.high)
  for (border, edge) in piece.edges {
    band = @by_border[Int(border)] else return false
    low = point(max(low.x, band.low.x - edge.low.x), max(low.y, band.low.y - edge.low.y))
    high = point(min(high.x, band.high.x - edge.high.x), min(high.y, band.high.y - edge.high.y))
    if low.x > high.x or low.y > high.y { return false }
  }

  low.x <= high.x and low.y <= high.y
}
