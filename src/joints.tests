import ./geometry { Ring, point, rectangle }
import ./grid { Cell }
import ./layout { lay_out }
import ./testing/joint_judge { EdgeKind, JointJudge }
import ./testing/samples { Corners, Sample }
import ./testing/shapes { box_mm, ring, ring_mm }
import ./units { point_text }

// A room in 300 mm tile, as it lies on the grid.
data Site {
  outline: Ring,
  holes: List<Ring> = [],
  grout: Int = 3000,
  skirting: Int = 0,
  covered: List<Ring> = [],
}

// Lists the joint edges that show, where they lie on the grid. The room is turned along with the
// grid, to several angles, and that may make no difference.
fn Site.showing(self) -> List<Text> {
  upright = Grid { width: 300_000, height: 300_000, grout: @grout }
  grid = Grid { ..upright, degrees: each(0.0, 30.0, 45.0, -101.7), start: point(7001, -90_002) }
  var room = Room(turned(@outline, grid), @holes.map(hole => turned(hole, grid)))
  for area in @covered { room.cover(turned(area, grid)) }
  layout = lay_out(room, grid)
  var lines = List<Text>()
  for index, joints in find(room, grid, layout, @skirting) {
    corner = grid.corner_of(layout.pieces[index].cell)
    for joint in joints.filter(joint => joint.shows) {
      lines.push([joint.edge.from, joint.edge.to].map(p => point_text(corner.plus(p))).join(" to "))
    }
  }

  lines.sorted()
}

fn turned(corners: [Point], grid: Grid) -> Ring {
  corners.map(p => grid.to_room(Cell { column: 0, row: 0 }, p))
}

test "an edge where a whole tile's would be is a joint edge, unless it's against a wall" {
  expect Site { outline: box_mm(0, 0, 353, 300) }.showing() == ["(303, 300) to (303, 0)"]
  expect Site { outline: box_mm(0, 0, 100, 353) }.showing()
    == ["(0, 303) to (100, 303)", "(100, 300) to (0, 300)"]
}

test "there are joints with no grout too" {
  expect Site { outline: box_mm(0, 0, 350, 300), grout: 0 }.showing() == ["(300, 300) to (300, 0)"]
}

test "a wall has to run along all of an edge" {
  outline = ring_mm([(303, 0), (353, 0), (353, 300), (0, 300), (0, 1), (303, 1)])
  expect Site { outline }.showing() == ["(300, 1) to (300, 300)", "(303, 300) to (303, 0)"]
}

test "a hole's sides are walls" {
  outline = box_mm(0, -303, 353, 603)
  expect Site { outline, holes: [box_mm(300, -10, 303, 310)] }.showing()
      .count(line => line.starts_with("(303, 300)"))
    == 0
  expect Site { outline, holes: [box_mm(300, 10, 303, 310)] }.showing()
    .has("(303, 300) to (303, 0)")
}

test "a wall in the grout isn't along the edge, unless it's within the tolerance" {
  expect Site { outline: rectangle(point(100_000, 300_008)) }.showing().is_empty()
  expect Site { outline: rectangle(point(100_000, 300_012)) }.showing()
    == ["(100, 300) to (0, 300)"]
}

test "a wall may bend within the tolerance, and still run along an edge" {
  outline = ring([(0, 0), (50_000, -6), (100_000, 0), (100_000, 100_000), (0, 100_000)])
  expect Site { outline }.showing().is_empty()
}

test "a straight wall is joined up, whichever corner comes first, but a gentle curve isn't" {
  corners = ring([(0, 0), (1000, 333), (2000, 667), (3000, 1000), (0, 1000)])
  first = each(0..5)
  expect straight_walls(corners[first..] + corners[..first]).size == 3

  curve = List.filled_by(10, i => point(1000 * i, i * i)) + [point(0, 1000)]
  expect straight_walls(curve).size == 11
}

test "skirting hides an edge that's at its limit, to within the tolerance" {
  outline = box_mm(0, 0, 315, 300)
  expect Site { outline, skirting: each(11_992, 12_000, 100_000_000) }.showing().is_empty()
  expect Site { outline, skirting: 11_988 }.showing() == ["(303, 300) to (303, 0)"]
}

test "skirting has to reach both ends of an edge from one wall" {
  outline = ring_mm([(0, 0), (315, 0), (316, 300), (0, 300)])
  expect Site { outline, skirting: 12_000 }.showing() == ["(303, 300) to (303, 0)"]

  bay = ring_mm([(0, 0), (313, 0), (314, 150), (313, 300), (0, 300)])
  expect Site { outline: bay, skirting: 12_000 }.showing() == ["(303, 300) to (303, 0)"]
}

test "a straight wall that's drawn in parts has one skirting" {
  outline = ring_mm([(0, 0), (310, 0), (311, 100), (312, 200), (313, 300), (0, 300)])
  expect Site { outline, skirting: 12_000 }.showing().is_empty()
}

test "skirting reaches only so far past a pier's corners" {
  pier = ring_mm([(600, 4), (306, 4), (306, 296), (600, 296)])
  site = Site { outline: ring_mm([(600, 603), (0, 603), (0, -303), (600, -303)]) + pier }
  expect Site { ..site, skirting: 4900 }.showing().has("(303, 300) to (303, 0)")
  expect not Site { ..site, skirting: 5000 }.showing().has("(303, 300) to (303, 0)")
}

test "a column has no skirting, unless that's drawn as a covered area" {
  site = Site { outline: box_mm(0, -303, 600, 603), holes: [box_mm(306, 4, 400, 296)] }
  expect Site { ..site, skirting: 12_000 }.showing() == site.showing()
  expect site.showing().has("(303, 300) to (303, 0)")
  expect not Site { ..site, covered: [box_mm(294, -8, 412, 308)] }.showing()
    .has("(303, 300) to (303, 0)")
}

// The only joint edge here runs from (303, 300) to (303, 0).
fn is_hidden_by(covered: List<Ring>) -> Bool {
  Site { outline: box_mm(0, 0, 353, 300), covered }.showing().is_empty()
}

// The area's border runs along the edge and through both ends, but for a miss on one side.
fn area_missing_by(miss: Int) -> Ring {
  (left, bottom, top) = each((miss, 0, 0), (0, miss, 0), (0, 0, miss))
  (x, low, high) = (303_000 + left, bottom, 300_000 - top)
  ring([(x, low), (400_000, low), (400_000, high), (x, high)])
}

test "a covered area hides an edge that's inside it, or on its border to within the tolerance" {
  expect is_hidden_by([area_missing_by(each(-50_000, 0, 8))])
}

test "an edge that's past the tolerance shows" { expect not is_hidden_by([area_missing_by(12)]) }

test "an edge that's only partly hidden shows, even if a second area hides the rest" {
  (lower, upper) = (box_mm(200, -50, 400, 200), box_mm(200, 100, 400, 350))
  expect not is_hidden_by([lower, upper])
  expect is_hidden_by([lower, upper, box_mm(200, -50, 400, 350)])
}

// The area reaches from x = 200 to 400, and has a hollow in its left side.
fn area_with(hollow: [(Int, Int)]) -> Ring {
  ring_mm([(200, -50), (400, -50), (400, 350), (200, 350)]) + ring_mm(hollow)
}

test "an edge shows where it crosses a hollow, although its ends and its middle are covered" {
  expect not is_hidden_by([area_with([(200, 41), (304, 41), (304, 40), (200, 40)])])
  expect not is_hidden_by([area_with([(200, 90), (304, 40), (200, 10)])])

  // Here it leaves the area and comes back at two corners, without crossing a side.
  expect not is_hidden_by([area_with([(303, 90), (350, 50), (303, 10)])])
}

test "a hollow may touch the edge" {
  expect is_hidden_by([area_with([(200, 90), (303, 40), (200, 10)])])
  expect is_hidden_by([area_with([(200, 90), (303, 90), (303, 10), (200, 10)])])
}

// A printed plan doesn't tell if an edge was taken to show when it's hidden, since that only wastes
// tile. So this judges what was found, edge by edge.
fn expect_model_agrees(sample: Sample) {
  (judge, plan) = (JointJudge(sample.job()), sample.plan())
  by_piece = plan.joints else panic("the sample asks for factory edges")
  for index, piece in plan.layout.pieces {
    for side in edges(piece.shape.outline) {
      found: EdgeKind = match by_piece[index].first_where(joint => joint.edge == side) {
        some(joint) => if joint.shows { :shows } else { :hidden }
        none => :no_joint
      }

      cell = (piece.cell.column, piece.cell.row)
      laid = plan.grid.edge_in_room(piece.cell, side)
      (a, b) = (samples.spot(laid.from), samples.spot(laid.to))
      expect judge.verdict(cell, a, b).allows(found)
    }
  }
}

test "just the edges that the model says are joints, and just those show" (
  seed: u64,
  corners: Corners,
) {
  expect_model_agrees(samples.factory_sample(seed, corners))
}

test "the model agrees on which edges are joints and which show, in a run of rooms" {
  corners = each(Corners.all)
  for seed in 0..30 {
    expect_model_agrees(samples.factory_sample(u64(seed), corners))
  }
}
