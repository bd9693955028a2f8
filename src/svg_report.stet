// The plan as a drawing: the floor, and below it each tile that's cut. A piece has the same number
// and color in both.
import markup
import vectors { Vec2, vec2 }
import ./convex { spot }
import ./geometry { Bounds, Point, Segment, Shape, bounds_of, rectangle }
import ./grid { Cell }
import ./label_fit
import ./plan { Plan, Step, piece_number }
import ./room { Room }
import ./text_report { headline }

// These are in pixels.
const page_width: F64 = 1000
const margin: F64 = 20
const line_height: F64 = 24
const floor_height: F64 = 720
const tile_side: F64 = 142
const tile_spacing: F64 = 20

// On the floor, a number's font size is a quarter of the tile's shorter side, up to this many
// pixels.
const largest_floor_font: F64 = 13
const font_sizes_per_tile: F64 = 4

// The floor's lines shrink with its numbers. This many of each are as wide as the font size.
const walls_per_font_size: F64 = 4
const sawn_edges_per_font_size: F64 = 5
const area_borders_per_font_size: F64 = 10
const outlines_per_font_size: F64 = 30

// On a cut tile, they're a fixed number of pixels.
const tile_number_font: F64 = 11
const turn_mark_font: F64 = 8
const tile_sawn_edge_width: F64 = 2
const tile_outline_width: F64 = 0.5

// At this scale, a label fits on any piece that's as thick as its outline. So README.md's limit for
// slivers rests on this, `font_sizes_per_tile`, `outlines_per_font_size` and `tile_outline_width`.
const least_label_scale: F64 = 0.005

// The piece's own lines may run under a label that's shrunk below this scale, so it gets a white
// rim.
const least_rimless_scale: F64 = 0.5

// These are shares of a label's font size.
const character_width: F64 = 0.65
const line_spacing: F64 = 1.1
const label_padding: F64 = 0.2

// Places on the page are written to 0.01 pixels. A tiny label takes more decimal places, up to the
// most that `to_fixed` allows.
const usual_places = 2
const most_places = 100

const key = "Gray: covered. Red: sawn at a hidden joint."

// Puts part of the plane on the page, where y runs down.
data View { bounds: Bounds, left: F64, top: F64, scale: F64 }

fn View.on_page(self, at: Vec2<F64>) -> Vec2<F64> {
  vec2(@left + (at.x - F64(@bounds.low.x)) * @scale, @top + (F64(@bounds.high.y) - at.y) * @scale)
}

fn View.x(self, p: Point) -> Text { @on_page(spot(p)).x.to_fixed(usual_places) }

fn View.y(self, p: Point) -> Text { @on_page(spot(p)).y.to_fixed(usual_places) }

fn View.width(self) -> F64 { F64(@bounds.size().x) * @scale }

fn View.height(self) -> F64 { F64(@bounds.size().y) * @scale }

fn fitted(bounds: Bounds, top: F64, width: F64, height: F64) -> View {
  scale = min(width / F64(bounds.size().x), height / F64(bounds.size().y))
  View { bounds, left: margin, top, scale }
}

pub fn render(plan: Plan, room: Room) -> Text {
  var parts = List<Html>()
  if plan.joints is not none {
    parts.push(
      "<text x=\"{page_width - margin}\" y=\"30\" font-size=\"12\" text-anchor=\"end\">{key}</text>\n"
    )
  }

  floor_view =
    fitted(bounds_of(room.floor.outline), 2 * line_height, page_width - 2 * margin, floor_height)
  draw_floor(edit parts, floor_view, plan, room)
  bottom = draw_cut_tiles(edit parts, floor_view.top + floor_view.height(), plan)
  height = (bottom + margin).ceil()
  page: Html = """
    <svg xmlns="http://www.w3.org/2000/svg" width="{page_width}" height="{height}" viewBox="0 0 {page_width} {height}" font-family="sans-serif" fill-rule="evenodd" stroke-linejoin="round">
    <rect width="100%" height="100%" fill="white"/>
    <text x="{margin}" y="30" font-size="20">{headline(plan)}</text>
    {parts}</svg>

    """
  page.text()
}

fn draw_floor(edit parts: List<Html>, view: View, plan: Plan, room: Room) {
  tile = Shape { outline: rectangle(plan.grid.tile_size()) }

  // Lines and numbers shrink with the tiles, so that a large floor can be read by zooming in.
  shorter_side = F64(min(plan.grid.width, plan.grid.height)) * view.scale
  font_size = min(largest_floor_font, shorter_side / font_sizes_per_tile)
  outline_width = font_size / outlines_per_font_size
  parts.push(shape(view, room.floor, "#777", font_size / walls_per_font_size))
  for run in plan.layout.runs {
    for column in run.first_column..=run.last_column {
      cell = Cell { column, row: run.row }
      parts.push(
        shape(view, tile.mapped(p => plan.grid.to_room(cell, p)), "#f4f1ea", outline_width)
      )
    }
  }

  var labels = List<Html>(), sawn_edges = List<Html>()
  for index, cut_tile in plan.cut_tiles {
    for step in cut_tile.steps {
      piece = plan.shape_on_floor(step)
      parts.push(shape(view, piece, color(index), outline_width))
      number = LabelLine { text: "{piece_number(step.piece)}", font_size }
      labels.append(label(view, piece, [number]))
      for side in plan.sawn_joints_on_floor(step) {
        sawn_edges.push(sawn_edge(view, side, font_size / sawn_edges_per_font_size))
      }
    }
  }

  if plan.joints is not none and not room.covered.is_empty() {
    parts.push(covered_areas(view, room, font_size / area_borders_per_font_size))
  }

  parts.append(sawn_edges)
  parts.append(labels)
}

// An area may reach past the walls, so only its part on the floor is shown.
fn covered_areas(view: View, room: Room, line_width: F64) -> Html {
  var areas = List<Html>()
  for area in room.covered {
    points = area.map(p => "{view.x(p)},{view.y(p)}").join(" ")
    areas.push("<polygon points=\"{points}\"/>\n")
  }

  """
    <clipPath id="floor"><path d="{path_of(view, room.floor)}" clip-rule="evenodd"/></clipPath>
    <g clip-path="url(#floor)" fill="#333" fill-opacity="0.3" stroke="#333" stroke-width="{line_width.to_fixed(3)}">
    {areas}</g>

    """
}

fn sawn_edge(view: View, side: Segment, line_width: F64) -> Html {
  "<line x1=\"{view.x(side.from)}\" y1=\"{view.y(side.from)}\" x2=\"{view.x(side.to)}\" y2=\"{view.y(side.to)}\" stroke=\"#d00\" stroke-width=\"{line_width.to_fixed(3)}\"/>\n"
}

// Returns how far down the page the last tile ends.
fn draw_cut_tiles(edit parts: List<Html>, top: F64, plan: Plan) -> F64 {
  tile = Shape { outline: rectangle(plan.grid.tile_size()) }
  var view =
    fitted(bounds_of(tile.outline), top + 2 * line_height, 2 * tile_side + tile_spacing, tile_side)
  var bottom = top
  for index, cut_tile in plan.cut_tiles {
    parts.push(
      "<text x=\"{view.left}\" y=\"{view.top - 5}\" font-size=\"12\">Tile {index + 1}</text>\n"
    )
    parts.push(shape(view, tile, "#ddd", tile_outline_width))
    for step in cut_tile.steps {
      parts.push(shape(view, plan.shape_on_tile(step), color(index), tile_outline_width))
    }

    for step in cut_tile.steps {
      for side in plan.sawn_joints_on_tile(step) {
        parts.push(sawn_edge(view, side, tile_sawn_edge_width))
      }
    }

    for step in cut_tile.steps {
      parts.append(label(view, plan.shape_on_tile(step), lines_on_tile(step)))
    }

    bottom = view.top + view.height()
    view.left += max(view.width(), tile_side / 3) + tile_spacing
    if view.left + view.width() > page_width - margin {
      view = View { ..view, left: margin, top: bottom + 1.5 * line_height }
    }
  }

  bottom
}

// A piece's number, and under it any turn.
fn lines_on_tile(step: Step) -> List<LabelLine> {
  number = LabelLine { text: "{piece_number(step.piece)}", font_size: tile_number_font }
  if step.placement.turn is :straight { return [number] }
  [number, LabelLine { text: "↺{step.placement.turn.degrees}°", font_size: turn_mark_font }]
}

// Steps round the color wheel by the golden angle, so that consecutive tiles look unalike.
fn color(tile: Int) -> Text { "hsl({tile * 137 % 360}, 65%, {72 + tile % 3 * 6}%)" }

fn shape(view: View, drawn: Shape, fill: Str, line_width: F64) -> Html {
  path = path_of(view, drawn)
  "<path d=\"{path}\" fill=\"{fill}\" stroke=\"#333\" stroke-width=\"{line_width.to_fixed(3)}\"/>\n"
}

fn path_of(view: View, drawn: Shape) -> Text {
  drawn.rings().map(ring => "M" + ring.map(p => "{view.x(p)} {view.y(p)}").join("L") + "Z").join("")
}

// One line of a piece's label, and its font size if the piece has room.
data LabelLine { text: Text, font_size: F64 }

fn LabelLine.width(self) -> F64 { F64(@text.char_count()) * character_width * @font_size }

fn LabelLine.height(self) -> F64 { line_spacing * @font_size }

// Sets the lines one under another, as much smaller as they have to be to lie wholly on the piece.
fn label(view: View, piece: Shape, lines: [LabelLine]) -> List<Html> {
  fit = label_fit.fit(piece, padded_size(lines) / view.scale)
  (center, scale) = (view.on_page(fit.center), max(fit.scale, least_label_scale))
  places = places_for(lines[0].font_size * scale)
  var texts = List<Html>(), top = center.y - height_of(lines) * scale / 2
  for line in lines {
    texts.push(line.written(vec2(center.x, top + line.height() * scale / 2), scale, places))
    top += line.height() * scale
  }

  texts
}

fn height_of(lines: [LabelLine]) -> F64 { lines.sum(line => line.height()) }

// Returns the pixels that a label takes at its full size.
fn padded_size(lines: [LabelLine]) -> Vec2<F64> {
  width = lines.map(line => line.width()).max() else panic("a label has a line")
  padding = 2 * label_padding * lines[0].font_size
  vec2(width + padding, height_of(lines) + padding)
}

// The smaller a label is, the more decimal places it takes to keep it where it fits.
fn places_for(font_size: F64) -> Int {
  usual_places + (-font_size.log10()).ceil().to_int_clamped(0, most_places - usual_places)
}

fn LabelLine.written(self, center: Vec2<F64>, scale: F64, places: Int) -> Html {
  (x, y, size) = (center.x.to_fixed(places), center.y.to_fixed(places), @font_size * scale)

  // An attribute that's none is left out.
  rim: Text? = if scale < least_rimless_scale {
    (size * label_padding).to_fixed(places)
  } else {
    none
  }

  (rim_color, rim_order) = (rim.map(_ => "white"), rim.map(_ => "stroke"))
  "<text x=\"{x}\" y=\"{y}\" dy=\"0.35em\" font-size=\"{size.to_fixed(places)}\" text-anchor=\"middle\" stroke=\"{rim_color}\" stroke-width=\"{rim}\" paint-order=\"{rim_order}\">{@text}</text>\n"
}
