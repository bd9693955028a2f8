// The plan as a drawing: the floor, and below it each tile that's cut. A piece has the same number
// and color in both.
import markup
import vectors { Vec2, vec2 }
import ./convex { spot }
import ./geometry { Bounds, Point, Segment, Shape, bounds_of, rectangle }
import ./grid { Cell }
import ./label_fit
import ./plan { Plan, piece_number }
import ./room { Room }
import ./text_report { headline }

// These are in pixels.
const page_width: F64 = 1000
const margin: F64 = 20
const line_height: F64 = 24
const floor_height: F64 = 720
const tile_side: F64 = 142
const tile_spacing: F64 = 20

// These are shares of a label's font size.
const character_width: F64 = 0.65
const line_spacing: F64 = 1.1
const label_padding: F64 = 0.2

// At this scale, a label fits on any piece that's as thick as the line round it.
const least_label_scale: F64 = 0.005

const key = "Gray: covered. Red: sawn at a hidden joint."

// Puts part of the plane on the page, where y runs down.
data View { bounds: Bounds, left: F64, top: F64, scale: F64 }

fn View.on_page(self, at: Vec2<F64>) -> Vec2<F64> {
  vec2(@left + (at.x - F64(@bounds.low.x)) * @scale, @top + (F64(@bounds.high.y) - at.y) * @scale)
}

fn View.x(self, p: Point) -> Text { @on_page(spot(p)).x.to_fixed(2) }

fn View.y(self, p: Point) -> Text { @on_page(spot(p)).y.to_fixed(2) }

fn View.width(self) -> F64 { F64(@bounds.size().x) * @scale }

fn View.height(self) -> F64 { F64(@bounds.size().y) * @scale }

fn fitted(bounds: Bounds, top: F64, width: F64, height: F64) -> View {
  scale = min(width / F64(bounds.size().x), height / F64(bounds.size().y))
  View { bounds, left: margin, top, scale }
}

pub fn render(plan: Plan, site: Room) -> Text {
  var parts = List<Html>()
  if plan.joints is not none {
    parts.push(
      "<text x=\"{page_width - margin}\" y=\"30\" font-size=\"12\" text-anchor=\"end\">{key}</text>\n"
    )
  }

  room =
    fitted(bounds_of(site.floor.outline), 2 * line_height, page_width - 2 * margin, floor_height)
  draw_floor(edit parts, room, plan, site)
  bottom = draw_cut_tiles(edit parts, room.top + room.height(), plan)
  height = (bottom + margin).ceil()
  page: Html = """
    <svg xmlns="http://www.w3.org/2000/svg" width="{page_width}" height="{height}" viewBox="0 0 {page_width} {height}" font-family="sans-serif" fill-rule="evenodd" stroke-linejoin="round">
    <rect width="100%" height="100%" fill="white"/>
    <text x="{margin}" y="30" font-size="20">{headline(plan)}</text>
    {parts}</svg>

    """
  page.text()
}

fn draw_floor(edit parts: List<Html>, view: View, plan: Plan, site: Room) {
  tile = Shape { outline: rectangle(plan.grid.tile_size()) }

  // Lines and numbers shrink with the tiles, so that a large floor can be read by zooming in.
  font_size = min(13.0, F64(min(plan.grid.width, plan.grid.height)) * view.scale / 4)
  parts.push(shape(view, site.floor, "#777", font_size / 4))
  for run in plan.layout.runs {
    for column in run.first_column..=run.last_column {
      cell = Cell { column, row: run.row }
      parts.push(
        shape(view, tile.mapped(p => plan.grid.to_room(cell, p)), "#f4f1ea", font_size / 30)
      )
    }
  }

  var labels = List<Html>(), sawn_edges = List<Html>()
  for index, cut_tile in plan.cut_tiles {
    for step in cut_tile.steps {
      piece = plan.shape_on_floor(step)
      parts.push(shape(view, piece, color(index), font_size / 30))
      number = LabelLine { text: "{piece_number(step.piece)}", font_size }
      labels.append(label(view, piece, [number]))
      for side in plan.sawn_joints_on_floor(step) {
        sawn_edges.push(sawn_edge(view, side, font_size / 5))
      }
    }
  }

  if plan.joints is not none and not site.covered.is_empty() {
    parts.push(covered_areas(view, site, font_size / 10))
  }

  parts.append(sawn_edges)
  parts.append(labels)
}

// An area may reach past the walls, so only its part on the floor is shown.
fn covered_areas(view: View, site: Room, line_width: F64) -> Html {
  var areas = List<Html>()
  for area in site.covered {
    points = area.map(p => "{view.x(p)},{view.y(p)}").join(" ")
    areas.push("<polygon points=\"{points}\"/>\n")
  }

  """
    <clipPath id="floor"><path d="{path_of(view, site.floor)}" clip-rule="evenodd"/></clipPath>
    <g clip-path="url(#floor)" fill="#333" fill-opacity="0.3" stroke="#333" stroke-width="{line_width.to_fixed(3)}">
    {areas}</g>

    """
}

fn sawn_edge(view: View, side: Segment, line_width: F64) -> Html {
  "<line x1=\"{view.x(side.from)}\" y1=\"{view.y(side.from)}\" x2=\"{view.x(side.to)}\" y2=\"{view.y(side.to)}\" stroke=\"#d00\" stroke-width=\"{line_width.to_fixed(3)}\"/>\n"
}

// Returns how far down the page the last tile ends.
fn draw_cut_tiles(edit parts: List<Html>, top: F64, plan: Plan) -> F64 {
  tile = Shape { outline: rectangle(plan.grid.tile_size()) }
  var view =
    fitted(bounds_of(tile.outline), top + 2 * line_height, 2 * tile_side + tile_spacing, tile_side)
  var bottom = top
  for index, cut_tile in plan.cut_tiles {
    parts.push(
      "<text x=\"{view.left}\" y=\"{view.top - 5}\" font-size=\"12\">Tile {index + 1}</text>\n"
    )
    parts.push(shape(view, tile, "#ddd", 0.5))
    for step in cut_tile.steps {
      parts.push(shape(view, plan.shape_on_tile(step), color(index), 0.5))
    }

    for step in cut_tile.steps {
      for side in plan.sawn_joints_on_tile(step) { parts.push(sawn_edge(view, side, 2)) }
    }

    for step in cut_tile.steps {
      var lines: List<LabelLine> = [LabelLine { text: "{piece_number(step.piece)}", font_size: 11 }]
      if step.placement.turn is not :straight {
        lines.push(LabelLine { text: "↺{step.placement.turn.degrees}°", font_size: 8 })
      }

      parts.append(label(view, plan.shape_on_tile(step), lines))
    }

    bottom = view.top + view.height()
    view.left += max(view.width(), tile_side / 3) + tile_spacing
    if view.left + view.width() > page_width - margin {
      view = View { ..view, left: margin, top: bottom + 1.5 * line_height }
    }
  }

  bottom
}

// Steps round the color wheel by the golden angle, so that consecutive tiles look unalike.
fn color(tile: Int) -> Text { "hsl({tile * 137 % 360}, 65%, {72 + tile % 3 * 6}%)" }

fn shape(view: View, drawn: Shape, fill: Str, line_width: F64) -> Html {
  path = path_of(view, drawn)
  "<path d=\"{path}\" fill=\"{fill}\" stroke=\"#333\" stroke-width=\"{line_width.to_fixed(3)}\"/>\n"
}

fn path_of(view: View, drawn: Shape) -> Text {
  drawn.rings().map(ring => "M" + ring.map(p => "{view.x(p)} {view.y(p)}").join("L") + "Z").join("")
}

// One line of a piece's label, and its font size if the piece has room.
data LabelLine { text: Text, font_size: F64 }

fn LabelLine.width(self) -> F64 { F64(@text.char_count()) * character_width * @font_size }

fn LabelLine.height(self) -> F64 { line_spacing * @font_size }

// Sets the lines one under another, as much smaller as they have to be to lie wholly on the piece.
fn label(view: View, piece: Shape, lines: [LabelLine]) -> List<Html> {
  width = lines.map(line => line.width()).max() else panic("a label has a line")
  height = lines.sum(line => line.height())
  padding = 2 * label_padding * lines[0].font_size
  fit = label_fit.fit(piece, vec2(width + padding, height + padding) / view.scale)
  (center, scale) = (view.on_page(fit.center), max(fit.scale, least_label_scale))

  // The smaller a label is, the more decimal places it takes to keep it where it fits.
  places = 2 + (-(lines[0].font_size * scale).log10()).ceil().to_int_clamped(0, 98)
  var texts = List<Html>(), top = center.y - height * scale / 2
  for line in lines {
    (x, y) = (center.x.to_fixed(places), (top + line.height() * scale / 2).to_fixed(places))
    size = line.font_size * scale
    (font_size, rim) = (size.to_fixed(places), (size * label_padding).to_fixed(places))
    top += line.height() * scale

    // The piece's own lines may run under a small label, so that gets a white rim.
    texts.push(
      if scale < 0.5 {
        "<text x=\"{x}\" y=\"{y}\" dy=\"0.35em\" font-size=\"{font_size}\" text-anchor=\"middle\" stroke=\"white\" stroke-width=\"{rim}\" paint-order=\"stroke\">{line.text}</text>\n"
      } else {
        "<text x=\"{x}\" y=\"{y}\" dy=\"0.35em\" font-size=\"{font_size}\" text-anchor=\"middle\">{line.text}</text>\n"
      }
    )
  }

  texts
}
