import ./geometry { Ring, Shape, edge, point }
import ./grid { Cell }
import ./layout { Piece }
import ./testing/shapes { box_mm, ring_mm }

// Nests the outlines on 300 mm tiles.
fn plan_for(
  outlines: [Ring],
  kerf: Int,
  turns: List<Turn> = [],
  joints: List<List<Joint>>? = none,
) -> Plan {
  pieces =
    outlines.map(outline => Piece { cell: Cell { column: 0, row: 0 }, shape: Shape { outline } })
  nest(Grid { width: 300_000, height: 300_000 }, Layout { pieces }, Rules { kerf, turns }, joints)
}

test "an offcut is reused only if there's room for the kerf" {
  strips = [box_mm(0, 0, 149, 300), box_mm(151, 0, 300, 300)]
  expect plan_for(strips, kerf: 2000).tile_count() == 1
  expect plan_for(strips, kerf: 2001).tile_count() == 2
}

test "an offcut's own offcut is reused, and each says which piece it's for" {
  plan = plan_for(List.filled(4, box_mm(0, 0, 98, 300)), kerf: 3000)
  expect plan.cut_tiles.map(tile => tile.steps.map(step => (step.piece, step.source)))
    == [[(0, none), (1, 0), (2, 1)], [(3, none)]]
  expect plan.cut_tiles[0].steps.map(step => step.cuts.map(cut => cut.kept_for)) == [[1], [2], []]
}

test "like offcuts are each used once, oldest first" {
  plan = plan_for(
    List.filled(3, box_mm(0, 0, 200, 300)) + List.filled(4, box_mm(0, 0, 90, 300)),
    kerf: 3000,
  )
  expect plan.cut_tiles.map(tile => tile.steps.map(step => step.piece))
    == [[0, 3], [1, 4], [2, 5], [6]]
}

test "offcuts with the same area aren't taken for each other" {
  strips = [
    box_mm(0, 0, 200, 300),
    box_mm(0, 0, 300, 200),
    box_mm(0, 0, 300, 90),
    box_mm(0, 0, 90, 300),
  ]
  expect plan_for(strips, kerf: 3000).cut_tiles.map(tile => tile.steps.map(step => step.piece))
    == [[0, 3], [1, 2]]
}

test "an upright strip shares a tile with a level one only by a quarter turn" {
  strips = [box_mm(0, 0, 100, 300), box_mm(0, 0, 300, 100)]
  expect plan_for(strips, kerf: 3000, turns: [:half]).tile_count() == 2
  expect plan_for(strips, kerf: 3000, turns: [each(Turn.quarter, Turn.three_quarters)]).tile_count()
    == 1
}

test "two like triangles share a tile only by a half turn" {
  triangles = List.filled(2, ring_mm([(0, 0), (295, 0), (0, 295)]))
  expect plan_for(triangles, kerf: 3000, turns: [:quarter, :three_quarters]).tile_count() == 2
  expect plan_for(triangles, kerf: 3000, turns: [:half]).tile_count() == 1
}

test "a piece that would fit an offcut face down takes a new tile" {
  first = ring_mm([(0, 0), (300, 0), (300, 100), (0, 290)])
  match_for_offcut = ring_mm([(0, 0), (300, 0), (300, 5), (0, 195)])
  mirrored = ring_mm([(0, 0), (300, 0), (300, 195), (0, 5)])
  turns = copy Turn.all[..]
  expect plan_for([first, match_for_offcut], kerf: 3000, turns).tile_count() == 1
  expect plan_for([first, mirrored], kerf: 3000, turns).tile_count() == 2
}

test "a snap cutter has no kerf, so two exact halves share a tile" {
  halves = [ring_mm([(0, 0), (300, 0), (0, 300)]), ring_mm([(300, 0), (300, 300), (0, 300)])]
  expect plan_for(halves, kerf: 0).tile_count() == 1
  expect plan_for(halves, kerf: 1).tile_count() == 2
}

test "a piece isn't turned when that gains nothing" {
  plan = plan_for([box_mm(0, 0, 100, 300)], kerf: 3000, turns: [:quarter, :half])
  expect plan.cut_tiles[0].steps[0].placement.turn == :straight
}

test "a piece is cut from an L's notch if the kerf fits on both sides" {
  l_shape = ring_mm([(0, 0), (300, 0), (300, 50), (50, 50), (50, 300), (0, 300)])
  expect plan_for([l_shape, box_mm(0, 0, 247, 247)], kerf: 3000).tile_count() == 1
  too_large = each(box_mm(0, 0, 248, 200), box_mm(0, 0, 200, 248))
  expect plan_for([l_shape, too_large], kerf: 3000).tile_count() == 2
}

type OutOfSquare = Int where -10_000 <= it <= 10_000
type SawKerf = Int where 100 <= it <= 5000

test "an L's notch is reused although its walls are out of square" (
  right: OutOfSquare,
  corner_x: OutOfSquare,
  corner_y: OutOfSquare,
  top: OutOfSquare,
  kerf: SawKerf,
) {
  notch: Ring = [
    point(300_000, 50_000 + right),
    point(50_000 + corner_x, 50_000 + corner_y),
    point(50_000 + top, 300_000),
  ]
  l_shape = ring_mm([(0, 300), (0, 0), (300, 0)]) + notch
  expect plan_for([l_shape, box_mm(0, 0, 230, 230)], kerf).tile_count() == 1
}

// A joint at the left side of a box.
fn left_joint(box: Ring, shows: Bool) -> List<Joint> { [Joint { edge: edge(box, 3), shows }] }

fn pieces_by_tile(plan: Plan) -> List<List<Int>> {
  plan.cut_tiles.map(tile => tile.steps.map(step => step.piece))
}

test "a piece with an edge that shows goes first, and the plan keeps that if it costs nothing" {
  (wide, narrow) = (box_mm(0, 0, 150, 300), box_mm(0, 0, 50, 300))
  joints: List<List<Joint>> = [left_joint(wide, shows: false), left_joint(narrow, shows: true)]
  expect pieces_by_tile(plan_for([wide, narrow], kerf: 2000, turns: [:half], joints)) == [[1, 0]]
}

test "hiding a joint never costs a tile" {
  // If the square went first, the L would need a tile of its own.
  l_shape = ring_mm([(0, 0), (300, 0), (300, 50), (50, 50), (50, 300), (0, 300)])
  square = box_mm(0, 0, 200, 200)
  joints: List<List<Joint>> = [
    [Joint { edge: edge(l_shape, 0), shows: false }],
    left_joint(square, shows: true),
  ]
  expect pieces_by_tile(plan_for([l_shape, square], kerf: 2000, turns: [:half], joints)) == [[0, 1]]
}

type Base = Int where 20_000 <= it <= 120_000

test "a factory edge between two slanting cuts is used, however they're rounded" (
  left: Base,
  right: Base,
) {
  outlines: List<Ring> = [
    [point(0, 0), point(left, 0), point(0, 300_000)],
    [point(300_000 - right, 0), point(300_000, 0), point(300_000, 300_000)],
    box_mm(0, 0, 40, 40),
  ]
  var joints = outlines.map(outline => List.filled(1, Joint { edge: edge(outline, 0) }))
  joints[0].push(Joint { edge: edge(outlines[0], 2) })
  joints[1].push(Joint { edge: edge(outlines[1], 1) })
  expect plan_for(outlines, kerf: 2000, joints: joints).tile_count() == 1
}
