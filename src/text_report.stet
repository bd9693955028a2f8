// The plan in words, for the installer at the saw.
import ./floor_order
import ./geometry { Point, Shape, bounds_of, convex_hull, twice_area }
import ./plan { Plan, SawCut, Step, piece_number }
import ./units { length_text, millimetres, point_text, square_metres }

const how_to_read = """
  Lengths are in mm. Hold each tile face up, with its pattern the way that a whole tile is laid, and
  mark all of its pieces from its lower left corner before you cut. As you go from the start of a
  line to its end, keep the blade on the right of it.
  """

// What a stop of up to 1 mm leaves in a notch's corner is too little to call for a trim.
const longest_untrimmed_stop = 1000

// How the cut pieces are listed: tile by tile, or row by row.
pub table Order | heading: Str {
  tile          | "CUT TILES"
  floor         | "CUT PIECES"
}

pub fn render(plan: Plan, order: Order) -> Text {
  var lines = summary(plan)
  if not plan.cut_tiles.is_empty() { lines.append(["", order.heading, how_to_read]) }
  match order {
    :tile => add_by_tile(edit lines, plan)
    :floor => add_by_row(edit lines, plan)
  }

  if not plan.layout.runs.is_empty() { lines.append(["", "WHOLE TILES"]) }
  for (first, run) in plan.numbered_runs() {
    lines.push(
      if run.count() == 1 {
        "Tile {first}: row {run.row}, column {run.first_column}"
      } else {
        "Tiles {first} to {first + run.count() - 1}: row {run.row}, columns {run.first_column} to {run.last_column}"
      }
    )
  }

  lines.join("\n") + "\n"
}

pub fn headline(plan: Plan) -> Text {
  "Tiles needed: {plan.tile_count()} ({plan.layout.whole_count()} whole, {plan.cut_tiles.size} to cut)"
}

fn summary(plan: Plan) -> List<Text> {
  tile_area = 2 * i128(plan.grid.width) * plan.grid.height
  bought = tile_area * plan.tile_count()
  laid = tile_area * plan.layout.whole_count()
    + plan.layout.pieces.sum(piece => piece.shape.twice_area())
  var lines: List<Text> = [
    headline(plan),
    "Cut pieces: {plan.layout.pieces.size} ({plan.reused_count()} from offcuts)",
    "Tile laid: {square_metres(laid).to_fixed(2)} m² of {square_metres(bought).to_fixed(2)} m² bought",
  ]
  if plan.joints is not none {
    sawn = plan.cut_tiles.sum(tile => tile.steps.sum(step => plan.sawn_joints(step).size))
    lines.push("Sawn edges at joints: " + if sawn == 0 { "none" } else { "{sawn}, all hidden" })
  }

  lines
}

fn add_by_tile(edit lines: List<Text>, plan: Plan) {
  for index, tile in plan.cut_tiles {
    lines.append(["", "Tile {index + 1}"])
    for step in tile.steps {
      stock = match step.source {
        some(piece) => "the offcut kept for it from piece {piece_number(piece)}"
        none => "the new tile"
      }

      lines.append(step_lines(plan, step, stock))
    }
  }
}

fn add_by_row(edit lines: List<Text>, plan: Plan) {
  by_piece = plan.steps_by_piece()
  var reached = 0, row: Int? = none
  for task in floor_order.schedule(by_piece.map(found => found.step.source)) {
    // A piece that's cut early goes under the row that's being laid, and not its own.
    cell = plan.layout.pieces[reached].cell
    if row != cell.row { lines.append(["", "Row {cell.row}"]) }
    row = cell.row

    (found, number) = (by_piece[task.piece], piece_number(task.piece))
    match task.action {
      :cut_and_lay => {}
      :cut_early =>
        lines.push("  Cut piece {number} early, for its offcut, and lay it when you reach it")
      :lay =>
        lines.push("  Fetch piece {number}, which is already cut. {lay_text(plan, found.step)}")
    }

    if task.action.cuts {
      lines.append(lines_naming_tile(plan, found.tile, found.step))
    }

    if task.action.lays { reached += 1 }
  }
}

fn lines_naming_tile(plan: Plan, tile: Int, step: Step) -> List<Text> {
  if step.source is some(piece) {
    stock = "the offcut of tile {tile + 1} kept for it from piece {piece_number(piece)}"
    return step_lines(plan, step, stock)
  }

  others = plan.cut_tiles[tile].steps.filter(other => other.piece != step.piece)
  step_lines(plan, step, "new tile {tile + 1}", others.sorted_by(other => other.piece))
}

fn step_lines(plan: Plan, step: Step, stock: Str, also_marked: [Step] = []) -> List<Text> {
  shape = plan.shape_on_tile(step)
  size = bounds_of(shape.outline).size()
  var lines: List<Text> = [
    "  Piece {piece_number(step.piece)}, {size_text(size.x)} x {size_text(size.y)}, from {stock}",
    "    Mark {points_text(shape.outline)}",
  ]
  for other in also_marked {
    (number, marked) = (piece_number(other.piece), plan.shape_on_tile(other))
    lines.push("    Also mark piece {number} at {points_text(marked.outline)}")
    for hole in marked.holes {
      lines.push("    Also mark a hole in piece {number} at {points_text(hole)}")
    }
  }

  for cut in step.cuts { lines.push("    {cut_text(cut)}") }
  if needs_trimming(shape, step.cuts) { lines.push("    Trim what's left to the mark") }
  for hole in shape.holes { lines.push("    Cut out the hole {points_text(hole)}") }
  for side in plan.sawn_joints_on_tile(step) {
    lines.push("    Sawn at a hidden joint {point_text(side.from)} to {point_text(side.to)}")
  }

  lines.push("    {lay_text(plan, step)}")
  lines
}

fn lay_text(plan: Plan, step: Step) -> Text {
  cell = plan.layout.pieces[step.piece].cell
  degrees = step.placement.turn.degrees
  verb = if degrees == 0 { "Lay" } else { "Turn {degrees}° counterclockwise, and lay" }
  on_floor = points_text(plan.shape_on_floor(step).outline)
  "{verb} in row {cell.row}, column {cell.column}, at {on_floor}"
}

fn cut_text(cut: SawCut) -> Text {
  path = cut.path.map(p => point_text(p)).join(" to ")
  verb = if cut.path.size == 2 { "Saw" } else { "Notch" }
  var text = "{verb} {path}"
  if cut.stop_short > 0 {
    text.add(", stopping {length_text(cut.stop_short)} short of the corner")
  }

  if cut.kept_for is some(piece) {
    text.add(", and keep the offcut for piece {piece_number(piece)}")
  }

  text
}

// The cuts leave the piece's hull, less any notch. A notch's path runs clockwise around it, and a
// straight path has no area.
fn needs_trimming(shape: Shape, cuts: [SawCut]) -> Bool {
  sawn = twice_area(convex_hull(shape.outline)) + cuts.sum(cut => twice_area(cut.path))
  twice_area(shape.outline) < sawn or cuts.any(cut => cut.stop_short > longest_untrimmed_stop)
}

// A sliver's width is given in full, so that it doesn't read as 0.
fn size_text(length: Int) -> Text {
  if length < 100 { "{millimetres(length)}" } else { length_text(length) }
}

fn points_text(points: [Point]) -> Text { points.map(p => point_text(p)).join(" ") }
