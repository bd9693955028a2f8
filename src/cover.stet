// Checks that a layout covers the floor exactly. It doesn't clip or trace anything, as the layout
// did, but compares borders: if the tiles' borders, taken together, are the floor's own, then every
// spot has as many layers of tile as of floor. It works in the grid's coordinates.
import ./geometry { Point, Segment, Shape, edges, encloses, point, twice_area }
import ./grid { Cell, Grid, snapped }
import ./layout { Layout }
import ./room { Room }

pub fn is_exact(room: Room, grid: Grid, layout: Layout) -> Bool {
  // No piece reaches into the grout or another cell. The rest of this check is only tested.
  claim if result {
    every piece in layout.pieces {
      every p in piece.shape.outline { 0 <= p.x <= grid.width and 0 <= p.y <= grid.height }
    }
  }

  var balance = Balance { grid }
  for ring in room.floor.mapped(p => grid.from_room(p)).rings() {
    for wall in edges(ring) {
      stops = stops_along(wall, grid)
      for index in 1..stops.size { balance.add(stops[index - 1], stops[index]) }
    }
  }

  // The tiles' edges go in backward, so that they cancel the walls.
  for piece in layout.pieces {
    if not is_part_of_tile(piece.shape, grid.tile_size()) { return false }
    corner = grid.corner_of(piece.cell)
    for ring in piece.shape.rings() {
      for side in edges(ring) { balance.add(corner.plus(side.to), corner.plus(side.from)) }
    }
  }

  for run in layout.runs {
    if run.first_column > run.last_column { return false }
    balance.add_rise(Cell { column: run.first_column, row: run.row }, grid.height)
    balance.add_rise(Cell { column: run.last_column + 1, row: run.row }, -grid.height)
  }

  balance.is_even()
}

// A backward outline or a stray hole would count against the tile that it lies on.
fn is_part_of_tile(shape: Shape, size: Point) -> Bool {
  shape.rings().all(ring => ring.all(p => 0 <= p.x <= size.x and 0 <= p.y <= size.y))
    and twice_area(shape.outline) > 0
    and shape.holes.all(hole => twice_area(hole) < 0 and encloses(shape.outline, hole[0]))
}

// Returns a wall's ends, and between them the places where it passes the line of a tile's edge.
// Those are rounded as a piece's corners are, which keeps them in order.
fn stops_along(wall: Segment, grid: Grid) -> List<Point> {
  (from, along) = (wall.from, wall.direction())
  var stops: List<Point> = [from, wall.to]
  for x in tile_edges_between(from.x, wall.to.x, grid.width, grid.grout) {
    y = from.y + scaled(along.y, x - from.x, along.x)
    stops.push(point(x, snapped(y, grid.height, grid.grout)))
  }

  for y in tile_edges_between(from.y, wall.to.y, grid.height, grid.grout) {
    x = from.x + scaled(along.x, y - from.y, along.y)
    stops.push(point(snapped(x, grid.width, grid.grout), y))
  }

  stops.sort_by_int(p => p.x * along.x.sign() + p.y * along.y.sign())
  stops.dedup()
  stops
}

fn tile_edges_between(a: Int, b: Int, side: Int, grout: Int) -> List<Int> {
  (low, high, pitch) = (min(a, b), max(a, b), side + grout)
  var found = List<Int>()
  for index in low.floor_div(pitch)..=high.floor_div(pitch) {
    for at in [index * pitch, index * pitch + side] {
      if low < at < high { found.push(at) }
    }
  }

  found
}

// Returns length * part / whole to the nearest whole number. A half is rounded up.
fn scaled(length: Int, part: Int, whole: Int) -> Int {
  Int((2 * i128(length) * part + whole).floor_div(2 * whole))
}

// What's left over from edges that should cancel.
type Balance {
  grid: Grid,
  // For a point and a line through it, how many more edges start there than end there. If these are
  // all 0, the edges inside each tile cancel, however they were split up.
  loose_ends: Map<(Point, Point), Int> = Map(),
  // For a cell, how far edges rise between its left side and that of the cell before it. If these
  // are all 0 too, no tile has a whole layer too many or too few.
  rises: Map<Cell, Int> = Map(),
}

// The edge may not pass the line of a tile's edge.
fn Balance.add(edit self, from: Point, to: Point) {
  pitch = @grid.pitch()
  twice_middle = from.plus(to)
  (x, y) = (twice_middle.x.floor_mod(2 * pitch.x), twice_middle.y.floor_mod(2 * pitch.y))
  if from == to or not 0 < y < 2 * @grid.height { return }

  column = twice_middle.x.ceil_div(2 * pitch.x)
  @add_rise(Cell { column, row: twice_middle.y.floor_div(2 * pitch.y) }, to.y - from.y)
  if 0 < x < 2 * @grid.width {
    line = line_direction(to.minus(from))
    @loose_ends.get_or_insert((from, line), 0) += 1
    @loose_ends.get_or_insert((to, line), 0) -= 1
  }
}

fn Balance.add_rise(edit self, cell: Cell, rise: Int) { @rises.get_or_insert(cell, 0) += rise }

fn Balance.is_even(self) -> Bool {
  @loose_ends.all((_, count) => count == 0) and @rises.all((_, rise) => rise == 0)
}

// Gives the same answer for any two steps that are parallel, whichever way they point.
fn line_direction(step: Point) -> Point {
  divisor = step.x.gcd(step.y) * if (step.x, step.y) > (0, 0) { 1 } else { -1 }
  point(step.x / divisor, step.y / divisor)
}
