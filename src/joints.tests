import ./geometry { Ring, point, rectangle }
import ./grid { Cell }
import ./layout { lay_out }
import ./samples { box_mm, ring, ring_mm }
import ./units { point_text }

// A room in 300 mm tile, as it lies on the grid.
data Site { outline: Ring, holes: List<Ring> = [], grout: Int = 3000 }

// Lists the joint edges where they lie on the grid. The room is turned along with the grid, to
// several angles, and that may make no difference.
fn Site.joints(self) -> List<Text> {
  upright = Grid { width: 300_000, height: 300_000, grout: @grout }
  grid = Grid { ..upright, degrees: each(0.0, 30.0, 45.0, -101.7), start: point(7001, -90_002) }
  room = Room(turned(@outline, grid), @holes.map(hole => turned(hole, grid)))
  layout = lay_out(room, grid)
  var lines = List<Text>()
  for index, joints in find(room, grid, layout) {
    corner = grid.corner_of(layout.pieces[index].cell)
    for joint in joints {
      lines.push([joint.edge.from, joint.edge.to].map(p => point_text(corner.plus(p))).join(" to "))
    }
  }

  lines.sorted()
}

fn turned(corners: [Point], grid: Grid) -> Ring {
  corners.map(p => grid.to_room(Cell { column: 0, row: 0 }, p))
}

test "an edge where a whole tile's would be is a joint edge, unless it's against a wall" {
  expect Site { outline: box_mm(0, 0, 353, 300) }.joints() == ["(303, 300) to (303, 0)"]
  expect Site { outline: box_mm(0, 0, 100, 353) }.joints()
    == ["(0, 303) to (100, 303)", "(100, 300) to (0, 300)"]
}

test "there are joints with no grout too" {
  expect Site { outline: box_mm(0, 0, 350, 300), grout: 0 }.joints() == ["(300, 300) to (300, 0)"]
}

test "a wall has to run along all of an edge" {
  outline = ring_mm([(303, 0), (353, 0), (353, 300), (0, 300), (0, 1), (303, 1)])
  expect Site { outline }.joints() == ["(300, 1) to (300, 300)", "(303, 300) to (303, 0)"]
}

test "a hole's sides are walls" {
  outline = box_mm(0, -303, 353, 603)
  expect Site { outline, holes: [box_mm(300, -10, 303, 310)] }.joints()
      .count(line => line.starts_with("(303, 300)"))
    == 0
  expect Site { outline, holes: [box_mm(300, 10, 303, 310)] }.joints().has("(303, 300) to (303, 0)")
}

test "a wall in the grout isn't along the edge, unless it's within the tolerance" {
  expect Site { outline: rectangle(point(100_000, 300_008)) }.joints().is_empty()
  expect Site { outline: rectangle(point(100_000, 300_012)) }.joints() == ["(100, 300) to (0, 300)"]
}

test "a wall may bend within the tolerance, and still run along an edge" {
  outline = ring([(0, 0), (50_000, -6), (100_000, 0), (100_000, 100_000), (0, 100_000)])
  expect Site { outline }.joints().is_empty()
}

test "a straight wall is joined up, whichever corner comes first, but a gentle curve isn't" {
  corners = ring([(0, 0), (1000, 333), (2000, 667), (3000, 1000), (0, 1000)])
  first = each(0..5)
  expect straight_walls(corners[first..] + corners[..first]).size == 3

  curve = List.filled_by(10, i => point(1000 * i, i * i)) + [point(0, 1000)]
  expect straight_walls(curve).size == 11
}
