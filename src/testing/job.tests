// A room and its grid, in the model's terms. Like the model, this shares no code with the program.
import ./model { Polygon, Spot, turned }

// What the installer asks for. The first ring is the outline, and the rest are holes.
pub data Job {
  rings: List<Polygon>,
  width: F64,
  height: F64,
  grout: F64,
  degrees: F64,
  start: Spot,
  skirting: F64 = 0,
  covered: List<Polygon> = [],
}

pub fn Job.on_grid(self, p: Spot) -> Spot { turned((p.0 - @start.0, p.1 - @start.1), -@degrees) }

pub fn Job.cell_at(self, p: Spot) -> (Int, Int) {
  (x, y) = @on_grid(p)
  (floor(x / (@width + @grout)), floor(y / (@height + @grout)))
}

fn floor(x: F64) -> Int { x.floor().to_int() else panic("rooms are small") }

// Returns the corners in the room of the whole tile in a column and a row.
pub fn Job.tile_at(self, cell: (Int, Int)) -> Polygon {
  (left, bottom) = (F64(cell.0) * (@width + @grout), F64(cell.1) * (@height + @grout))
  [
    (left, bottom),
    (left + @width, bottom),
    (left + @width, bottom + @height),
    (left, bottom + @height),
  ]
    .map(p => turned(p, @degrees))
    .map(((x, y)) => (x + @start.0, y + @start.1))
}

// Returns the corners of a tile at the saw, before it's cut.
pub fn Job.new_tile(self) -> Polygon { [(0, 0), (@width, 0), (@width, @height), (0, @height)] }
