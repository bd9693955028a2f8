// The tile grid, and the way between the room's coordinates and the grid's own.
//
// In the grid's coordinates, tiles are upright, and the tile in column 0 and row 0 has its lower
// left corner at the origin.
import ./geometry { Point, Segment, point }

// From 1 mm to 100 m. Smaller tiles would be lost in the tolerance, and with larger ones the
// arithmetic on offcuts could overflow.
pub type TileSide = Int where 1000 <= it <= 100_000_000
pub type Gap = Int where 0 <= it <= 100_000_000

// A corner this close to a tile's edge counts as on it. Otherwise rounding would leave hairlines
// along a wall that follows the grid.
const snap_distance = 2

pub data Cell { column: Int, row: Int }

pub data Grid {
  width: TileSide,
  height: TileSide,
  grout: Gap = 0,
  degrees: F64 = 0,  // counterclockwise, about `start`
  start: Point = Point { x: 0, y: 0 },
}

pub fn Grid.tile_size(self) -> Point { point(@width, @height) }

// Returns true if the rows follow one of the room's axes, so that turning a point rounds nothing.
pub fn Grid.is_upright(self) -> Bool { @degrees % 90 == 0 }

// Returns the step from one tile to the next.
pub fn Grid.pitch(self) -> Point { point(@width + @grout, @height + @grout) }

pub fn Grid.corner_of(self, cell: Cell) -> Point {
  point(cell.column * @pitch().x, cell.row * @pitch().y)
}

pub fn Grid.from_room(self, p: Point) -> Point {
  upright = rotated(p.minus(@start), -@degrees)
  point(snapped(upright.x, @width, @grout), snapped(upright.y, @height, @grout))
}

// Returns where a point that's measured from the corner of a cell lies in the room.
pub fn Grid.to_room(self, cell: Cell, p: Point) -> Point {
  rotated(@corner_of(cell).plus(p), @degrees).plus(@start)
}

pub fn Grid.edge_in_room(self, cell: Cell, side: Segment) -> Segment {
  Segment { from: @to_room(cell, side.from), to: @to_room(cell, side.to) }
}

fn rotated(p: Point, degrees: F64) -> Point {
  radians = (degrees % 360).to_radians()
  (sin, cos) = (radians.sin(), radians.cos())
  point(nearest(F64(p.x) * cos - F64(p.y) * sin), nearest(F64(p.x) * sin + F64(p.y) * cos))
}

fn nearest(length: F64) -> Int { length.round().to_int() else panic("the angle is finite") }

// Moves a coordinate onto a tile's edge, if it's within the snapping distance of one.
pub fn snapped(coordinate: Int, side: TileSide, grout: Gap) -> Int {
  claim -snap_distance <= result - coordinate <= snap_distance

  offset = coordinate.floor_mod(side + grout)
  for tile_edge in [0, side, side + grout] {
    if (tile_edge - offset).abs() <= snap_distance { return coordinate + tile_edge - offset }
  }

  coordinate
}

test "the grid turns counterclockwise about its starting point" {
  grid = Grid { width: 3000, height: 2000, grout: 100, degrees: 90, start: point(500, 700) }
  expect grid.to_room(Cell { column: 1, row: 0 }, point(10, 20)) == point(480, 3810)
  expect grid.from_room(point(480, 3810)) == point(3110, 20)
}

test "only a coordinate beside a tile's edge is snapped" {
  expect [-3, -2, 2, 3, 997, 998, 1002, 1050, 1099].map(x => snapped(x, 1000, 100))
    == [-3, 0, 0, 3, 997, 1000, 1000, 1050, 1100]
}
