// Lays the grid over the whole floor. Only the cells that walls pass through are visited, so the
// work grows with the length of the walls and not with the area.
import ./cell_order { left_to_right, starts_first }
import ./clip { Wall }
import ./cover
import ./geometry { Segment, Shape, rectangle, twice_area }
import ./grid { Cell, Grid }
import ./room { Room }

// Whole tiles that lie side by side in one row.
pub data Run { row: Int, first_column: Int, last_column: Int }

pub fn Run.count(self) -> Int { @last_column - @first_column + 1 }

// Part of a tile. Its shape is measured from the corner of its cell.
pub data Piece { cell: Cell, shape: Shape }

// Both lists go up row by row, and from left to right in each.
pub data Layout { runs: List<Run> = [], pieces: List<Piece> = [] }

pub fn Layout.whole_count(self) -> Int { @runs.sum(run => run.count()) }

spec fn are_in_order(pieces: [Piece], is_upright: Bool) -> Bool {
  every later, b in pieces {
    every earlier in 0..later { may_precede(pieces[earlier], b, is_upright) }
  }
}

spec fn may_precede(a: Piece, b: Piece, is_upright: Bool) -> Bool {
  is_before(a.cell, b.cell) or (a.cell == b.cell and starts_first(a.shape, b.shape, is_upright))
}

spec fn is_before(a: Cell, b: Cell) -> Bool {
  a.row < b.row or (a.row == b.row and a.column < b.column)
}

pub fn lay_out(room: Room, grid: Grid) -> Layout {
  claim cover.is_exact(room, grid, result)

  // The pieces go row by row and from left to right, even within one cell.
  claim are_in_order(result.pieces, is_upright: grid.degrees % 90 == 0)

  walls = clip.walls_of(room.floor.mapped(p => grid.from_room(p)))
  var rows = Map<Int, Row>()
  for index, wall in walls {
    invariant every number, row in rows { row.number == number }

    bounds = wall.segment.bounds()
    for row in bounds.low.y.floor_div(grid.pitch().y)..=bounds.high.y.floor_div(grid.pitch().y) {
      rows.get_or_insert(row, Row { number: row }).add_wall(grid, index, wall.segment)
    }
  }

  var layout = Layout {}
  numbers = rows.keys().sorted()
  for at, number in numbers {
    invariant every piece in layout.pieces { at > 0 and piece.cell.row <= numbers[at - 1] }

    layout.add_row(grid, walls, rows[number])
  }

  if not cover.is_exact(room, grid, layout) { panic("the layout failed its own check") }
  layout
}

data Row {
  number: Int,
  // For each column, the walls that may enter its tile or the grout to the right of it.
  walls_by_column: Map<Int, List<Int>> = Map(),
  // Where walls cross the line through the centers of the tiles.
  crossings: List<Int> = [],
}

fn Row.add_wall(edit self, grid: Grid, index: Int, wall: Segment) {
  bounds = wall.bounds()
  bottom = @number * grid.pitch().y
  (low, high) = (max(bottom, bounds.low.y), min(bottom + grid.height, bounds.high.y))
  if low > high { return }  // It only reaches the grout above the row.

  middle = bottom + grid.height / 2
  if bounds.low.y <= middle < bounds.high.y { @crossings.push(wall.x_at(middle)) }

  // Rounding down keeps each end in its column.
  is_level = wall.from.y == wall.to.y
  (a, b) = if is_level { (wall.from.x, wall.to.x) } else { (wall.x_at(low), wall.x_at(high)) }
  for column in min(a, b).floor_div(grid.pitch().x)..=max(a, b).floor_div(grid.pitch().x) {
    @walls_by_column.get_or_insert(column, []).push(index)
  }
}

fn Layout.add_row(edit self, grid: Grid, walls: [Wall], row: Row) {
  proved require are_in_order(@pieces, grid.is_upright())
  proved require every piece in @pieces { piece.cell.row < row.number }
  claim are_in_order(@pieces, grid.is_upright())
  claim every piece in @pieces { piece.cell.row <= row.number }

  crossings = row.crossings.sorted()
  nearby = row.walls_by_column.entry_list().sorted_by(entry => entry.key)
  for index, entry in nearby {
    invariant every piece in @pieces {
      piece.cell.row < row.number
        or (piece.cell.row == row.number
          and index > 0
          and piece.cell.column <= nearby[index - 1].key)
    }

    cell = Cell { column: entry.key, row: row.number }
    if clip.pieces_in(grid, cell, walls, entry.value) is some(shapes) {
      @add_shapes(grid, cell, shapes)
    } else if is_on_floor(grid, crossings, cell.column) {
      @add_whole(cell, cell.column)
    }

    // No wall passes between this column and the next in the list, so one tile speaks for them all.
    after = Cell { ..cell, column: cell.column + 1 }
    if nearby.get(index + 1) is some(next)
        and next.key > after.column
        and is_on_floor(grid, crossings, after.column) {
      @add_whole(after, next.key - 1)
    }
  }
}

fn is_on_floor(grid: Grid, crossings: [Int], column: Int) -> Bool {
  center = column * grid.pitch().x + grid.width / 2
  crossings.partition_point(x => x < center) % 2 == 1
}

// A wall may take nothing from a tile but a rounding error, which leaves it whole.
fn Layout.add_shapes(edit self, grid: Grid, cell: Cell, take shapes: List<Shape>) {
  proved require are_in_order(@pieces, grid.is_upright())
  proved require every piece in @pieces { is_before(piece.cell, cell) }
  claim are_in_order(@pieces, grid.is_upright())
  claim every piece in @pieces { is_before(piece.cell, cell) or piece.cell == cell }

  if shapes is [shape] and shape.twice_area() == twice_area(rectangle(grid.tile_size())) {
    @add_whole(cell, cell.column)
  } else {
    @pieces.append(left_to_right(shapes, grid).map(shape => Piece { cell, shape }))
  }
}

fn Layout.add_whole(edit self, first: Cell, last_column: Int) {
  if edit @runs.last() is some(run)
      and run.row == first.row
      and run.last_column + 1 == first.column {
    run.last_column = last_column
  } else {
    @runs.push(Run { row: first.row, first_column: first.column, last_column })
  }
}
