// Finds the edges of the pieces that lie at a grout joint, and which of those show. They're
// measured against the room as it was given, so the grid's angle makes no difference.
import vectors { vec2 }
import ./box_tree { BoxTree }
import ./convex { Spot, nearest_point, spot }
import ./geometry { Bounds, Point, Ring, Segment, bounds_of, edges, encloses }
import ./grid { Gap, Grid }
import ./layout { Layout, Piece }
import ./room { Room }

// An edge that misses a limit by up to this many micrometres still meets it.
const tolerance = 10

// Rounding leaves a corner in the middle of a straight wall less than this far out of line.
const least_bend = 2

// The edge is measured from the corner of its piece's cell.
pub data Joint { edge: Segment, shows: Bool = true }

// Returns the joint edges of each of the layout's pieces, in its outline's order and direction.
pub fn find(room: Room, grid: Grid, layout: Layout, skirting: Gap) -> List<List<Joint>> {
  surroundings = Surroundings {
    walls: Lines(room.floor.rings().flat_map(ring => straight_walls(ring))),
    skirted_walls: Lines(straight_walls(room.floor.outline)),
    skirting,
    areas: room.covered.map(outline => Area { outline, sides: Lines(edges(outline)) }),
    area_tree: BoxTree(room.covered.map(outline => bounds_of(outline))),
  }

  layout.pieces.map(piece => surroundings.joints_of(piece, grid))
}

type Surroundings {
  walls: Lines,
  skirted_walls: Lines,  // only the outline's, since a hole may be a flush hatch or a drain
  skirting: Gap,
  areas: List<Area>,
  area_tree: BoxTree,
}

fn Surroundings.joints_of(self, piece: Piece, grid: Grid) -> List<Joint> {
  var found = List<Joint>()
  for edge in edges(piece.shape.outline) {
    if not edge.follows_border(grid.tile_size(), 0) { continue }
    laid = grid.edge_in_room(piece.cell, edge)
    if @walls.gaps_along(laid).is_empty() { continue }
    found.push(Joint { edge, shows: not @is_under_skirting(laid) and not @is_covered(laid) })
  }

  found
}

// Both ends have to be in reach of the same wall, or the edge may come out between them.
fn Surroundings.is_under_skirting(self, edge: Segment) -> Bool {
  reach = @skirting + tolerance
  @skirted_walls.tree.any_near(Bounds { low: edge.from, high: edge.from }, reach, index => {
    stretch_near(edge, @skirted_walls.segments[index], reach) is some(stretch)
      and stretch.start <= 0
      and stretch.end >= length_of(edge)
  })
}

fn Surroundings.is_covered(self, edge: Segment) -> Bool {
  @area_tree.any_near(edge.bounds(), tolerance, index => @areas[index].holds(edge))
}

data Area { outline: Ring, sides: Lines }

// Where the edge is clear of the area's border, it's all inside or all outside.
fn Area.holds(self, edge: Segment) -> Bool {
  @sides.gaps_along(edge).all(gap => {
    share = (gap.start + gap.end) / 2 / length_of(edge)
    encloses(@outline, nearest_point(spot(edge.from).mix(spot(edge.to), share)))
  })
}

// Returns a ring's sides, joining those that were one straight wall before they were rounded.
fn straight_walls(ring: [Point]) -> List<Segment> {
  around = ring + ring + ring
  bends = List
    .filled_by(ring.size, index => index + 1)
    .filter(at => not is_straight(around[at - 1..at + 2]))
  if bends.size < 2 { return edges(ring) }

  var walls = List<Segment>()
  for index, first in bends {
    last = if index + 1 < bends.size { bends[index + 1] } else { bends[0] + ring.size }
    if is_straight(around[first..last + 1]) {
      walls.push(Segment { from: around[first], to: around[last] })
    } else {
      // It's a curve, too gentle to tell at any one corner.
      for at in first..last { walls.push(Segment { from: around[at], to: around[at + 1] }) }
    }
  }

  walls
}

fn is_straight(path: [Point]) -> Bool {
  line = Segment { from: path[0], to: path[path.size - 1] }
  path.all(p => line.is_near_point(p, least_bend))
}

type Lines { segments: List<Segment>, tree: BoxTree }

fn Lines.new(take segments: List<Segment>) -> Lines {
  tree = BoxTree(segments.map(segment => segment.bounds()))
  Lines { segments, tree }
}

// Part of an edge, or of its line. Both ends are distances along it from the edge's start.
data Stretch { start: F64, end: F64 }

// Returns the parts of the edge that none of the lines runs along or crosses.
fn Lines.gaps_along(self, edge: Segment) -> List<Stretch> {
  // Turning a crumb into the room can round both ends of an edge to the same point.
  if edge.from == edge.to { return [] }

  length = length_of(edge)
  met = @tree.near(edge.bounds(), tolerance)
    .filter_map(index => stretch_near(edge, @segments[index], tolerance))
    .sorted_by(stretch => stretch.start)
  var gaps = List<Stretch>(), reached = 0.0
  for stretch in met + [Stretch { start: length, end: length }] {
    gap = Stretch { start: reached, end: min(stretch.start, length) }
    if gap.start < gap.end { gaps.push(gap) }
    reached = max(reached, stretch.end)
  }

  gaps
}

// Returns the part of the edge's line that's within reach of another segment.
fn stretch_near(edge: Segment, other: Segment, reach: Int) -> Stretch? {
  // The little extra keeps floating point from losing what's exactly at the limit.
  radius = F64(reach) + 0.001
  (a, b) = (seen_from(edge, other.from), seen_from(edge, other.to))

  // What's in reach has a circle at each end, and two straight sides between them.
  var crossings = List<F64>()
  for center in [a, b].filter(end => end.y.abs() <= radius) {
    half = (radius * radius - center.y * center.y).sqrt()
    crossings.extend([center.x - half, center.x + half])
  }

  for offset in [radius, -radius] {
    shift = (b - a).normalize_or_zero().perpendicular() * offset
    (p, q) = (a + shift, b + shift)
    if (p.y < 0) != (q.y < 0) { crossings.push(p.mix(q, p.y / (p.y - q.y)).x) }
  }

  Stretch { start: try crossings.min(), end: try crossings.max() }
}

// Returns how far a point is along the edge from its start, and how far to its left.
fn seen_from(edge: Segment, p: Point) -> Spot {
  (along, step) = (edge.direction(), p.minus(edge.from))
  vec2(F64(along.dot(step)), F64(along.cross(step))) / length_of(edge)
}

fn length_of(edge: Segment) -> F64 { spot(edge.direction()).length() }
