// Clips the floor to one tile.
//
// The floor is always to the left of a wall. So a piece's outline follows walls while they are
// inside the tile, and when one leaves, it goes counterclockwise along the tile's border to the
// next wall that enters. The border itself counts as outside, so a wall that runs along it is
// ignored, and parts that meet at only a point become separate pieces. Every decision is made
// exactly, and only the resulting corners are rounded.
import ./geometry {
  Point, Ring, Segment, Shape, edges, encloses, point, rectangle, simplified, twice_area,
}
import ./grid { Cell, Grid, snapped }

// `next` is the index of the wall that starts where this one ends.
pub data Wall { segment: Segment, next: Int }

pub fn walls_of(floor: Shape) -> List<Wall> {
  var walls = List<Wall>()
  for ring in floor.rings() {
    first = walls.size
    for index, segment in edges(ring) {
      walls.push(Wall { segment, next: first + (index + 1) % ring.size })
    }
  }

  walls
}

// The denominator is positive.
data Ratio { numerator: i128, denominator: i128 }

fn Ratio.is_below(self, other: Ratio) -> Bool {
  @numerator * other.denominator < other.numerator * @denominator
}

// Returns how far along the segment it enters and leaves the tile, from 0 at its start to 1 at its
// end. Returns none if it never gets inside.
fn span_inside(segment: Segment, size: Point) -> (Ratio, Ratio)? {
  var enter = Ratio { numerator: 0, denominator: 1 }, leave = Ratio { numerator: 1, denominator: 1 }
  along = segment.direction()
  for (from, step, limit) in [
    (segment.from.x, along.x, size.x),
    (segment.from.y, along.y, size.y),
  ] {
    if step == 0 {
      if 0 < from < limit { continue }
      return none
    }

    near = Ratio { numerator: if step > 0 { -from } else { from - limit }, denominator: step.abs() }
    far = Ratio { ..near, numerator: near.numerator + limit }
    if enter.is_below(near) { enter = near }
    if far.is_below(leave) { leave = far }
  }

  if enter.is_below(leave) { (enter, leave) } else { none }
}

// A place where a wall passes the tile's border.
data Crossing {
  wall: Int,
  is_entry: Bool,
  at: Point,
  side: Int,      // counterclockwise from the bottom, which is 0
  along: Ratio,   // how far along that side
  inward: Point,  // the wall's direction, pointing into the tile
}

fn crossing(grid: Grid, wall: Int, segment: Segment, share: Ratio, is_entry: Bool) -> Crossing {
  // These four are all multiplied by the denominator.
  scale = share.denominator
  x = segment.from.x * scale + segment.direction().x * share.numerator
  y = segment.from.y * scale + segment.direction().y * share.numerator
  (width, height) = (grid.width * scale, grid.height * scale)

  (side, distance) = if y == 0 and x < width {
    (0, x)
  } else if x == width and y < height {
    (1, y)
  } else if y == height and x > 0 {
    (2, width - x)
  } else {
    (3, height - y)
  }

  Crossing {
    wall,
    is_entry,
    at: point(
      snapped(nearest(x, scale), grid.width, 0),
      snapped(nearest(y, scale), grid.height, 0),
    ),
    side,
    along: Ratio { numerator: distance, denominator: scale },
    inward: if is_entry { segment.direction() } else { segment.from.minus(segment.to) },
  }
}

fn nearest(scaled: i128, scale: i128) -> Int { Int((2 * scaled + scale).floor_div(2 * scale)) }

// Orders crossings counterclockwise. Two walls from one corner on the border come in the order in
// which a path just inside the border would meet them.
fn Crossing.is_before(self, other: Crossing) -> Bool {
  if @side != other.side { return @side < other.side }
  if @along.is_below(other.along) { return true }
  not other.along.is_below(@along) and @inward.cross(other.inward) < 0
}

// The corners that an outline passes from the end of one wall's part inside the tile to the start
// of the next, and that next wall.
data Link { corners: List<Point>, next: Int }

// Returns the pieces of floor in a cell, measured from the cell's corner. `nearby` has to hold the
// index of every wall that enters the cell. Returns none if none does, since then the walls don't
// tell whether the cell is on the floor.
pub fn pieces_in(grid: Grid, cell: Cell, walls: [Wall], nearby: [Int]) -> List<Shape>? {
  size = grid.tile_size()
  origin = grid.corner_of(cell)
  var links = Map<Int, Link>(), crossings = List<Crossing>()
  for index in nearby {
    wall = walls[index]
    segment = Segment { from: wall.segment.from.minus(origin), to: wall.segment.to.minus(origin) }
    (enter, leave) = span_inside(segment, size) else continue
    if not is_inside(segment.from, size) {
      crossings.push(crossing(grid, index, segment, enter, is_entry: true))
    }

    if is_inside(segment.to, size) {
      links[index] = Link { corners: [segment.to], next: wall.next }
    } else {
      crossings.push(crossing(grid, index, segment, leave, is_entry: false))
    }
  }

  if links.is_empty() and crossings.is_empty() { return none }
  link_along_border(edit links, crossings, size)
  rings = trace(links)

  var pieces = rings.filter(ring => twice_area(ring) > 0).map(outline => Shape { outline })

  // If all that's here is holes, then the floor surrounds them as far as the border.
  if crossings.is_empty() and pieces.is_empty() { pieces.push(Shape { outline: rectangle(size) }) }
  for hole in rings.filter(ring => twice_area(ring) < 0) {
    edit owner = pieces.first_where(piece => encloses(piece.outline, hole[0]))
      else panic("a hole is surrounded by floor")
    owner.holes.push(hole)
  }

  pieces
}

fn is_inside(p: Point, size: Point) -> Bool { 0 < p.x < size.x and 0 < p.y < size.y }

fn link_along_border(edit links: Map<Int, Link>, take crossings: List<Crossing>, size: Point) {
  tile_corners = rectangle(size)
  crossings.sort_with((a, b) => a.is_before(b))
  for index, exit in crossings {
    if exit.is_entry { continue }
    is_last = index == crossings.size - 1
    entry = crossings[if is_last { 0 } else { index + 1 }]
    if not entry.is_entry {
      panic("walls that don't cross enter and leave a tile in turn")
    }

    var corners: List<Point> = [exit.at]
    for side in exit.side + 1..=entry.side + if is_last { 4 } else { 0 } {
      corners.push(tile_corners[side % 4])
    }

    corners.push(entry.at)
    links[exit.wall] = Link { corners, next: entry.wall }
  }
}

fn trace(take links: Map<Int, Link>) -> List<Ring> {
  var rings = List<Ring>()
  for first in links.keys() {
    var ring = Ring(), wall = first
    while links.swap_remove(wall) is some(link) {
      ring.extend(link.corners)
      wall = link.next
    }

    rings.push(simplified(ring))
  }

  rings.filter(ring => ring.size >= 3)
}
