import ./geometry { point }
import ./grid { Grid }
import ./joints
import ./json_report { PieceEntry, Report, TileEntry }
import ./layout { lay_out }
import ./nest { nest }
import ./plan { Rules }
import ./room { Room }
import ./testing/cover_judge { whole_tiles }
import ./testing/job { Job }
import ./testing/model { Polygon, Spot, contains, is_near_border }
import ./testing/printed { last_digit, numbers_in, pieces_of, report_of, rings_of }
import ./testing/samples { Corners, Sample }
import ./testing/shapes { box_mm, ring_mm }

test "the page shows y running up, so that no piece is drawn mirrored" {
  view = fitted(bounds_of(box_mm(0, 0, 100, 50)), top: 0, width: 200, height: 200)
  triangle = Shape { outline: ring_mm([(0, 0), (100, 0), (0, 50)]) }
  expect shape(view, triangle, "red", 1).text().contains("M20.00 100.00L220.00 100.00L20.00 0.00Z")
}

test "each piece is drawn and numbered on the floor, and again on its tile" {
  room = Room(box_mm(0, 0, 390, 390), [])
  grid = Grid { width: 300_000, height: 300_000 }
  svg = render(nest(grid, lay_out(room, grid), Rules { kerf: 2000 }), room)
  expect ["1", "2", "3"].all(number => svg.count(">{number}</text>") == 2)

  // That's the floor, one whole tile, two cut tiles, and three pieces twice.
  expect svg.count("<path") == 10
}

test "a piece that has to be turned says so on its tile" {
  room = Room(box_mm(0, 0, 390, 390), [])
  grid = Grid { width: 300_000, height: 300_000 }
  plan = nest(grid, lay_out(room, grid), Rules { kerf: 2000, turns: [:quarter] })
  expect render(plan, room).count(">↺90°</text>") == 1
}

test "covered areas and sawn joints are drawn, unless any edge may lie at a joint" {
  var room = Room(box_mm(0, 0, 353, 906), [])
  room.cover(box_mm(303, -50, 400, 450))
  grid = Grid { width: 300_000, height: 300_000, grout: 3000 }
  (layout, rules) = (lay_out(room, grid), Rules { kerf: 2000 })
  svg = render(nest(grid, layout, rules, joints.find(room, grid, layout, 0)), room)
  expect [key, "<polygon", "<line"].map(part => svg.count(part)) == [1, 1, 2]

  // The area is clipped to the floor.
  expect attribute(between(svg, "<clipPath id=\"floor\">", "</clipPath>"), "d")
    == attribute(svg, "d")
  expect between(svg, "<g clip-path=\"url(#floor)\"", "</g>").contains("<polygon")

  plain = nest(grid, layout, rules)
  expect render(plain, room) == render(plain, Room(room.floor.outline, []))
}

// The rest of this file reads the drawing back against the JSON plan, which whole_plan.tests
// judges. Places on the page are rounded to 0.01 pixels, and so are those that give its scale.
const pixel_rounding: F64 = 0.03

data Outline { rings: List<Polygon>, fill: Text, line_width: F64 }

// README.md's limit: a sliver is everywhere thinner than the line that's drawn round it.
fn Outline.is_sliver(self) -> Bool {
  model.spots_in_every_region(@rings)
    .all(p => not contains(@rings, p) or is_near_border(@rings, p, @line_width / 2))
}

fn Outline.holds(self, box: Polygon) -> Bool {
  shared = @rings.map(ring => model.shared_area(ring, box))
  shared[0] - shared[1..].sum() > 0.999 * model.signed_area(box)
}

data Caption { at: Spot, text: Text, font_size: F64 }

// A character is taken to be 0.65 of its font size wide, and as high as its font size.
fn Caption.box(self) -> Polygon {
  (dx, dy) = (0.65 * @font_size * F64(@text.char_count()) / 2, @font_size / 2)
  [(-dx, -dy), (dx, -dy), (dx, dy), (-dx, dy)].map(((x, y)) => (@at.0 + x, @at.1 + y))
}

fn expect_apart(captions: [Caption]) {
  boxes = captions.map(caption => extent(caption.box()))
  for index, (low, high) in boxes {
    expect captions[index].font_size > 0
    expect boxes[..index].all(((start, end)) => {
      end.0 < low.0 or end.1 < low.1 or high.0 < start.0 or high.1 < start.1
    })
  }
}

// The floor, or one cut tile. Its first outline is the floor's or the tile's own. The marks are its
// covered areas, and then its sawn joints.
data Panel {
  title: Text,
  outlines: List<Outline> = [],
  captions: List<Caption> = [],
  marks: List<Polygon> = [],
}

fn between(line: Str, before: Str, after: Str) -> Text {
  rest = line.cut_text(before).1 else panic("'{line}' has no '{before}'")
  rest.cut_text(after).0
}

fn attribute(line: Str, name: Str) -> Text { between(line, " {name}=\"", "\"") }

fn number(line: Str, name: Str) -> F64 {
  attribute(line, name).to_float() else panic("{name} isn't a number")
}

fn read_rings(path: Str) -> List<Polygon> {
  path.split('Z').filter(part => not part.is_empty()).map(part => {
    (pattern, numbers) = numbers_in(part)
    expect pattern == "M# #" + "L# #".repeat(numbers.size / 2 - 1)
    numbers.chunks(2).map(pair => (pair[0], pair[1]))
  })
}

fn read_panels(svg: Str) -> List<Panel> {
  var panels = List<Panel>()
  for line in svg.lines() {
    if line.starts_with("<path") {
      panels[panels.size - 1].outlines.push(Outline {
        rings: read_rings(attribute(line, "d")),
        fill: attribute(line, "fill"),
        line_width: number(line, "stroke-width"),
      })
    } else if line.starts_with("<polygon") {
      numbers = numbers_in(attribute(line, "points")).1
      panels[panels.size - 1].marks.push(numbers.chunks(2).map(pair => (pair[0], pair[1])))
    } else if line.starts_with("<line") {
      panels[panels.size - 1].marks.push(
        ["1", "2"].map(end => (number(line, "x{end}"), number(line, "y{end}")))
      )
    } else if line.starts_with("<text") and not line.contains(key) {
      text = between(line, ">", "<")
      if text.starts_with("Tile") {
        panels.push(Panel { title: text })
      } else {
        at = (number(line, "x"), number(line, "y"))
        panels[panels.size - 1].captions.push(Caption {
          at,
          text,
          font_size: number(line, "font-size"),
        })
      }
    }
  }

  panels
}

// Returns the lowest x and y, and then the highest.
fn extent(polygon: [Spot]) -> (Spot, Spot) {
  (xs, ys) = (polygon.map(p => p.0).sorted(), polygon.map(p => p.1).sorted())
  ((xs[0], ys[0]), (xs[xs.size - 1], ys[ys.size - 1]))
}

fn Panel.extent(self) -> (Spot, Spot) { extent(@outlines[0].rings[0]) }

// Expects the panel to show just these shapes and marks, at one scale, with y running up.
fn Panel.expect_shapes(self, shapes: [List<Polygon>], marks: [Polygon]) {
  (low, high) = extent(shapes[0][0])
  (top_left, bottom_right) = @extent()
  scale = model.distance(top_left, bottom_right) / model.distance(low, high)
  expect @outlines.map(outline => outline.rings.map(ring => ring.size))
    == shapes.map(rings => rings.map(ring => ring.size))
  expect @marks.map(mark => mark.size) == marks.map(mark => mark.size)

  drawn = @outlines.flat_map(outline => outline.rings.join([]))
  for index, (x, y) in shapes.flat_map(rings => rings.join([])) {
    wanted = (top_left.0 + (x - low.0) * scale, top_left.1 + (high.1 - y) * scale)
    expect model.distance(drawn[index], wanted) <= pixel_rounding + scale * last_digit
  }

  // A covered area may be far off the floor, where the scale's own rounding counts for more.
  drawn_marks = @marks.join([])
  for index, (x, y) in marks.join([]) {
    wanted = (top_left.0 + (x - low.0) * scale, top_left.1 + (high.1 - y) * scale)
    spans = max(model.distance(top_left, wanted) / model.distance(top_left, bottom_right), 1)
    expect model.distance(drawn_marks[index], wanted) <= spans * pixel_rounding + scale * last_digit
  }
}

// Expects each piece's number to be on that piece. The pieces are the last of the outlines.
fn Panel.expect_numbers(self, pieces: [PieceEntry]) {
  captions = @captions.filter(caption => not caption.text.starts_with("↺"))
  expect captions.map(caption => caption.text) == pieces.map(piece => "{piece.piece}")
  for index, outline in @outlines.last_items(pieces.size) {
    at = captions[index].at
    expect contains(outline.rings, at) or is_near_border(outline.rings, at, 0.5)
  }

  @expect_legible(pieces.size)
}

// But for a sliver's, each number and turn mark lies wholly on its own piece, and clear of the
// rest.
fn Panel.expect_legible(self, piece_count: Int) {
  outlines = @outlines.last_items(piece_count)
  var legible = List<Caption>(), index = -1
  for caption in @captions {
    if not caption.text.starts_with("↺") { index += 1 }
    expect caption.font_size > 0
    if outlines[index].is_sliver() { continue }
    expect outlines[index].holds(caption.box())
    legible.push(caption)
  }

  expect_apart(legible)
}

fn sawn_on_floor(piece: PieceEntry) -> List<Polygon> {
  (piece.sawn_joints else []).map(ends => ends.map(end => {
    piece.on_floor.outline[piece.on_tile.outline.find(end) else panic("an edge ends at a corner")]
  }))
}

fn expect_floor_drawn(panel: Panel, job: Job, report: Report) {
  expect panel.title.starts_with("Tiles needed: {report.tile_count} (")
  whole =
    report.whole_tiles.flat_map(run => whole_tiles(job, run.row, run.first_column, run.last_column))
  pieces = pieces_of(report)
  panel.expect_shapes(
    [job.rings] + whole.map(tile => tile.rings) + pieces.map(piece => rings_of(piece.on_floor)),
    job.covered + pieces.flat_map(piece => sawn_on_floor(piece)),
  )
  panel.expect_numbers(pieces)
}

fn expect_tile_drawn(panel: Panel, job: Job, tile: TileEntry) {
  expect panel.title == "Tile {tile.tile}"
  blank: List<Polygon> = [job.new_tile()]
  panel.expect_shapes(
    [blank] + tile.pieces.map(piece => rings_of(piece.on_tile)),
    tile.pieces.flat_map(piece => piece.sawn_joints else []),
  )
  panel.expect_numbers(tile.pieces)

  // A turn is written just under its piece's number.
  expect panel.captions.size == tile.pieces.size + tile.pieces.count(piece => piece.turn != 0)
  for piece in tile.pieces.filter(piece => piece.turn != 0) {
    index = panel.captions.find_where(caption => caption.text == "{piece.piece}")
      else panic("a piece has a number")
    (above, below) = (panel.captions[index], panel.captions[index + 1])
    expect below.text == "↺{piece.turn}°"
    expect below.at.0 == above.at.0 and 0 < below.at.1 - above.at.1 < 12
  }
}

// No panel may be off the page, or hide another.
fn expect_all_visible(panels: [Panel], svg: Str) {
  expect attribute(svg, "viewBox") == "0 0 {attribute(svg, "width")} {attribute(svg, "height")}"
  extents = panels.map(panel => panel.extent())
  for index, (low, high) in extents {
    expect 0 <= low.0 and high.0 <= number(svg, "width")
    expect 0 <= low.1 and high.1 <= number(svg, "height")
    expect extents[..index].all(((_, end)) => end.0 < low.0 or end.1 < low.1)
  }
}

fn expect_same_plan(sample: Sample) {
  plan = sample.plan()
  (job, report) = (sample.job(), report_of(plan))
  svg = render(plan, sample.room)
  panels = read_panels(svg)
  expect panels.size == 1 + report.cut_tiles.size
  expect_floor_drawn(panels[0], job, report)
  for index, tile in report.cut_tiles { expect_tile_drawn(panels[index + 1], job, tile) }
  expect_all_visible(panels, svg)

  fills = panels[1..].flat_map(panel => panel.outlines[1..].map(outline => outline.fill))
  expect panels[0].outlines.last_items(fills.size).map(outline => outline.fill) == fills
}

test "the drawing shows just what the JSON plan says" (seed: u64, corners: Corners) {
  expect_same_plan(samples.sample(seed, corners))
  expect_same_plan(samples.factory_sample(seed, corners))
}

test "the drawing matches the JSON in a run of rooms with many holes and turns" {
  for seed in 0..20 { expect_same_plan(samples.sample(u64(seed), :drilled)) }
}

test "the drawing matches the JSON in a run of rooms with covered areas and sawn joints" {
  for seed in 0..20 {
    expect_same_plan(samples.factory_sample(u64(seed), :anywhere))
  }
}

test "the numbers of 16 strips on one tile don't overlap" {
  room = Room(box_mm(0, 0, 3040, 4845), [])
  grid = Grid { width: 300_000, height: 300_000, grout: 3000 }
  panels = read_panels(render(nest(grid, lay_out(room, grid), Rules { kerf: 2000 }), room))
  expect panels.map(panel => panel.captions.size) == [16, 16]
  for panel in panels { expect_apart(panel.captions) }
}

test "thin strips' numbers and turn marks don't overlap, even with no kerf between them" {
  width = each(1200, 3000, 20_000)
  room = Room(rectangle(point(303_000 + width, 303_000 * 8 + width)), [])
  grid = Grid { width: 300_000, height: 300_000, grout: 3000 }
  rules = Rules { kerf: each(0, 2000), turns: [:quarter, :half, :three_quarters] }
  sample = Sample { room, grid, rules, skirting: each(none, 0) }
  expect_same_plan(sample)
  for panel in read_panels(render(sample.plan(), room)) { expect_apart(panel.captions) }
}

test "numbers don't overlap on a floor so long that its tiles are far under a pixel" {
  // All but the first 2 m of the floor lies in a grout joint, and takes no tile.
  outline = ring_mm([(0, 60), (2000, 60), (2000, 101), (9_000_000, 101), (2000, 102), (0, 140)])
  (room, grid) = (Room(outline, []), Grid { width: 100_000, height: 100_000, grout: 3000 })
  floor = read_panels(render(nest(grid, lay_out(room, grid), Rules { kerf: 2000 }), room))[0]
  expect floor.captions.size > 30
  expect_apart(floor.captions)
}
