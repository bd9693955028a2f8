// The plan as a drawing: the floor, and below it each tile that's cut. A piece has the same number
// and color in both.
import markup
import ./geometry { Bounds, Point, Shape, bounds_of, edges, point, rectangle }
import ./grid { Cell }
import ./plan { Plan, piece_number }
import ./text_report { headline }

// These are in pixels.
const page_width: F64 = 1000
const margin: F64 = 20
const line_height: F64 = 24
const floor_height: F64 = 720
const tile_side: F64 = 142
const tile_spacing: F64 = 20

// Puts part of the plane on the page, where y runs down.
data View { bounds: Bounds, left: F64, top: F64, scale: F64 }

fn View.x(self, p: Point) -> Text { (@left + F64(p.x - @bounds.low.x) * @scale).to_fixed(2) }

fn View.y(self, p: Point) -> Text { (@top + F64(@bounds.high.y - p.y) * @scale).to_fixed(2) }

fn View.width(self) -> F64 { F64(@bounds.size().x) * @scale }

fn View.height(self) -> F64 { F64(@bounds.size().y) * @scale }

fn fitted(bounds: Bounds, top: F64, width: F64, height: F64) -> View {
  scale = min(width / F64(bounds.size().x), height / F64(bounds.size().y))
  View { bounds, left: margin, top, scale }
}

pub fn render(plan: Plan, floor: Shape) -> Text {
  var parts = List<Html>()
  room = fitted(bounds_of(floor.outline), 2 * line_height, page_width - 2 * margin, floor_height)
  draw_floor(edit parts, room, plan, floor)
  bottom = draw_cut_tiles(edit parts, room.top + room.height(), plan)
  height = (bottom + margin).ceil()
  page: Html = """
    <svg xmlns="http://www.w3.org/2000/svg" width="{page_width}" height="{height}" viewBox="0 0 {page_width} {height}" font-family="sans-serif" fill-rule="evenodd" stroke-linejoin="round">
    <rect width="100%" height="100%" fill="white"/>
    <text x="{margin}" y="30" font-size="20">{headline(plan)}</text>
    {parts}</svg>

    """
  page.text()
}

fn draw_floor(edit parts: List<Html>, view: View, plan: Plan, floor: Shape) {
  tile = Shape { outline: rectangle(plan.grid.tile_size()) }

  // Lines and numbers shrink with the tiles, so that a large floor can be read by zooming in.
  font_size = min(13.0, F64(min(plan.grid.width, plan.grid.height)) * view.scale / 4)
  parts.push(shape(view, floor, "#777", font_size / 4))
  for run in plan.layout.runs {
    for column in run.first_column..=run.last_column {
      cell = Cell { column, row: run.row }
      parts.push(
        shape(view, tile.mapped(p => plan.grid.to_room(cell, p)), "#f4f1ea", font_size / 30)
      )
    }
  }

  var labels = List<Html>()
  for index, cut_tile in plan.cut_tiles {
    for step in cut_tile.steps {
      piece = plan.shape_on_floor(step)
      parts.push(shape(view, piece, color(index), font_size / 30))
      labels.push(label(view, label_point(piece), "{piece_number(step.piece)}", font_size))
    }
  }

  parts.append(labels)
}

// Returns how far down the page the last tile ends.
fn draw_cut_tiles(edit parts: List<Html>, top: F64, plan: Plan) -> F64 {
  tile = Shape { outline: rectangle(plan.grid.tile_size()) }
  var view =
    fitted(bounds_of(tile.outline), top + 2 * line_height, 2 * tile_side + tile_spacing, tile_side)
  var bottom = top
  for index, cut_tile in plan.cut_tiles {
    parts.push(
      "<text x=\"{view.left}\" y=\"{view.top - 5}\" font-size=\"12\">Tile {index + 1}</text>\n"
    )
    parts.push(shape(view, tile, "#ddd", 0.5))
    for step in cut_tile.steps {
      parts.push(shape(view, plan.shape_on_tile(step), color(index), 0.5))
    }

    for step in cut_tile.steps {
      at = label_point(plan.shape_on_tile(step))
      parts.push(label(view, at, "{piece_number(step.piece)}", 11))
      if step.placement.turn is not :straight {
        below = View { ..view, top: view.top + 10 }
        parts.push(label(below, at, "↺{step.placement.turn.degrees}°", 8))
      }
    }

    bottom = view.top + view.height()
    view.left += max(view.width(), tile_side / 3) + tile_spacing
    if view.left + view.width() > page_width - margin {
      view = View { ..view, left: margin, top: bottom + 1.5 * line_height }
    }
  }

  bottom
}

// Steps round the color wheel by the golden angle, so that consecutive tiles look unalike.
fn color(tile: Int) -> Text { "hsl({tile * 137 % 360}, 65%, {72 + tile % 3 * 6}%)" }

fn shape(view: View, drawn: Shape, fill: Str, line_width: F64) -> Html {
  path = drawn.rings()
    .map(ring => "M" + ring.map(p => "{view.x(p)} {view.y(p)}").join("L") + "Z")
    .join("")
  "<path d=\"{path}\" fill=\"{fill}\" stroke=\"#333\" stroke-width=\"{line_width.to_fixed(3)}\"/>\n"
}

fn label(view: View, at: Point, text: Str, font_size: F64) -> Html {
  "<text x=\"{view.x(at)}\" y=\"{view.y(at)}\" dy=\"0.35em\" font-size=\"{font_size.to_fixed(2)}\" text-anchor=\"middle\">{text}</text>\n"
}

// The center of an L or a ring isn't on it. So this slices the piece at a few heights, and takes
// the middle of a wide slice, preferably one that's far from the top and the bottom.
fn label_point(piece: Shape) -> Point {
  bounds = bounds_of(piece.outline)
  sides = piece.rings().flat_map(ring => edges(ring))
  var best = piece.outline[0], best_score = 0
  for eighths in 1..8 {
    y = bounds.low.y + bounds.size().y * eighths / 8
    crossings =
      sides.filter(side => (side.from.y > y) != (side.to.y > y)).map(side => side.x_at(y)).sorted()
    for slice in crossings.chunks(2) {
      score = (slice[1] - slice[0]) * eighths * (8 - eighths)
      if score > best_score {
        (best, best_score) = (point((slice[0] + slice[1]) / 2, y), score)
      }
    }
  }

  best
}
