// The plan as a drawing: the floor, and below it each tile that's cut. A piece has the same number
// and color in both.
import markup
import ./geometry { Bounds, Point, Segment, Shape, bounds_of, edges, point, rectangle }
import ./grid { Cell }
import ./plan { Plan, piece_number }
import ./room { Room }
import ./text_report { headline }

// These are in pixels.
const page_width: F64 = 1000
const margin: F64 = 20
const line_height: F64 = 24
const floor_height: F64 = 720
const tile_side: F64 = 142
const tile_spacing: F64 = 20

const key = "Gray: covered. Red: sawn at a hidden joint."

// Puts part of the plane on the page, where y runs down.
data View { bounds: Bounds, left: F64, top: F64, scale: F64 }

fn View.x(self, p: Point) -> Text { (@left + F64(p.x - @bounds.low.x) * @scale).to_fixed(2) }

fn View.y(self, p: Point) -> Text { (@top + F64(@bounds.high.y - p.y) * @scale).to_fixed(2) }

fn View.width(self) -> F64 { F64(@bounds.size().x) * @scale }

fn View.height(self) -> F64 { F64(@bounds.size().y) * @scale }

fn fitted(bounds: Bounds, top: F64, width: F64, height: F64) -> View {
  scale = min(width / F64(bounds.size().x), height / F64(bounds.size().y))
  View { bounds, left: margin, top, scale }
}

pub fn render(plan: Plan, site: Room) -> Text {
  var parts = List<Html>()
  if plan.joints is not none {
    parts.push(
      "<text x=\"{page_width - margin}\" y=\"30\" font-size=\"12\" text-anchor=\"end\">{key}</text>\n"
    )
  }

  room =
    fitted(bounds_of(site.floor.outline), 2 * line_height, page_width - 2 * margin, floor_height)
  draw_floor(edit parts, room, plan, site)
  bottom = draw_cut_tiles(edit parts, room.top + room.height(), plan)
  height = (bottom + margin).ceil()
  page: Html = """
    <svg xmlns="http://www.w3.org/2000/svg" width="{page_width}" height="{height}" viewBox="0 0 {page_width} {height}" font-family="sans-serif" fill-rule="evenodd" stroke-linejoin="round">
    <rect width="100%" height="100%" fill="white"/>
    <text x="{margin}" y="30" font-size="20">{headline(plan)}</text>
    {parts}</svg>

    """
  page.text()
}

fn draw_floor(edit parts: List<Html>, view: View, plan: Plan, site: Room) {
  tile = Shape { outline: rectangle(plan.grid.tile_size()) }

  // Lines and numbers shrink with the tiles, so that a large floor can be read by zooming in.
  font_size = min(13.0, F64(min(plan.grid.width, plan.grid.height)) * view.scale / 4)
  parts.push(shape(view, site.floor, "#777", font_size / 4))
  for run in plan.layout.runs {
    for column in run.first_column..=run.last_column {
      cell = Cell { column, row: run.row }
      parts.push(
        shape(view, tile.mapped(p => plan.grid.to_room(cell, p)), "#f4f1ea", font_size / 30)
      )
    }
  }

  var labels = List<Html>(), sawn_edges = List<Html>()
  for index, cut_tile in plan.cut_tiles {
    for step in cut_tile.steps {
      piece = plan.shape_on_floor(step)
      parts.push(shape(view, piece, color(index), font_size / 30))
      labels.push(label(view, label_point(piece), "{piece_number(step.piece)}", font_size))
      for side in plan.sawn_joints_on_floor(step) {
        sawn_edges.push(sawn_edge(view, side, font_size / 5))
      }
    }
  }

  if plan.joints is not none and not site.covered.is_empty() {
    parts.push(covered_areas(view, site, font_size / 10))
  }

  parts.append(sawn_edges)
  parts.append(labels)
}

// An area may reach past the walls, so only its part on the floor is shown.
fn covered_areas(view: View, site: Room, line_width: F64) -> Html {
  var areas = List<Html>()
  for area in site.covered {
    points = area.map(p => "{view.x(p)},{view.y(p)}").join(" ")
    areas.push("<polygon points=\"{points}\"/>\n")
  }

  """
    <clipPath id="floor"><path d="{path_of(view, site.floor)}" clip-rule="evenodd"/></clipPath>
    <g clip-path="url(#floor)" fill="#333" fill-opacity="0.3" stroke="#333" stroke-width="{line_width.to_fixed(3)}">
    {areas}</g>

    """
}

fn sawn_edge(view: View, side: Segment, line_width: F64) -> Html {
  "<line x1=\"{view.x(side.from)}\" y1=\"{view.y(side.from)}\" x2=\"{view.x(side.to)}\" y2=\"{view.y(side.to)}\" stroke=\"#d00\" stroke-width=\"{line_width.to_fixed(3)}\"/>\n"
}

// Returns how far down the page the last tile ends.
fn draw_cut_tiles(edit parts: List<Html>, top: F64, plan: Plan) -> F64 {
  tile = Shape { outline: rectangle(plan.grid.tile_size()) }
  var view =
    fitted(bounds_of(tile.outline), top + 2 * line_height, 2 * tile_side + tile_spacing, tile_side)
  var bottom = top
  for index, cut_tile in plan.cut_tiles {
    parts.push(
      "<text x=\"{view.left}\" y=\"{view.top - 5}\" font-size=\"12\">Tile {index + 1}</text>\n"
    )
    parts.push(shape(view, tile, "#ddd", 0.5))
    for step in cut_tile.steps {
      parts.push(shape(view, plan.shape_on_tile(step), color(index), 0.5))
    }

    for step in cut_tile.steps {
      for side in plan.sawn_joints_on_tile(step) { parts.push(sawn_edge(view, side, 2)) }
    }

    for step in cut_tile.steps {
      at = label_point(plan.shape_on_tile(step))
      parts.push(label(view, at, "{piece_number(step.piece)}", 11))
      if step.placement.turn is not :straight {
        below = View { ..view, top: view.top + 10 }
        parts.push(label(below, at, "↺{step.placement.turn.degrees}°", 8))
      }
    }

    bottom = view.top + view.height()
    view.left += max(view.width(), tile_side / 3) + tile_spacing
    if view.left + view.width() > page_width - margin {
      view = View { ..view, left: margin, top: bottom + 1.5 * line_height }
    }
  }

  bottom
}

// Steps round the color wheel by the golden angle, so that consecutive tiles look unalike.
fn color(tile: Int) -> Text { "hsl({tile * 137 % 360}, 65%, {72 + tile % 3 * 6}%)" }

fn shape(view: View, drawn: Shape, fill: Str, line_width: F64) -> Html {
  path = path_of(view, drawn)
  "<path d=\"{path}\" fill=\"{fill}\" stroke=\"#333\" stroke-width=\"{line_width.to_fixed(3)}\"/>\n"
}

fn path_of(view: View, drawn: Shape) -> Text {
  drawn.rings().map(ring => "M" + ring.map(p => "{view.x(p)} {view.y(p)}").join("L") + "Z").join("")
}

fn label(view: View, at: Point, text: Str, font_size: F64) -> Html {
  "<text x=\"{view.x(at)}\" y=\"{view.y(at)}\" dy=\"0.35em\" font-size=\"{font_size.to_fixed(2)}\" text-anchor=\"middle\">{text}</text>\n"
}

// The center of an L or a ring isn't on it. So this slices the piece at a few heights, and takes
// the middle of a wide slice, preferably one that's far from the top and the bottom.
fn label_point(piece: Shape) -> Point {
  bounds = bounds_of(piece.outline)
  sides = piece.rings().flat_map(ring => edges(ring))
  var best = piece.outline[0], best_score = 0
  for eighths in 1..8 {
    y = bounds.low.y + bounds.size().y * eighths / 8
    crossings =
      sides.filter(side => (side.from.y > y) != (side.to.y > y)).map(side => side.x_at(y)).sorted()
    for slice in crossings.chunks(2) {
      score = (slice[1] - slice[0]) * eighths * (8 - eighths)
      if score > best_score {
        (best, best_score) = (point((slice[0] + slice[1]) / 2, y), score)
      }
    }
  }

  best
}
