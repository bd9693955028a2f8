import ./convex { left_of }
import ./factory_edge { is_factory_edge }
import ./geometry { Ring, edge, edges, rectangle }
import ./offcut { new_tile }
import ./plan { Plan }
import ./saw
import ./testing/samples { Corners }
import ./testing/shapes { box_mm, ring, ring_mm }

const tile = Point { x: 300_000, y: 300_000 }

// What's left of a tile, to the left of each of these lines.
fn sawn(lines: [Ring]) -> Offcut {
  var rest = new_tile(tile)
  for ends in lines { rest = rest.behind(left_of(edge(ends, 0))) }
  rest
}

fn turns_that_may_fit(stock: Offcut, outline: [Point], factory_edges: [Segment]) -> List<Turn> {
  Turn.all.filter(turn => Footprint(stock, tile).may_hold(Needs(outline, factory_edges, turn)))
}

test "a strip is ruled out unless the offcut has the factory edge that it needs" {
  (above, below) = (ring_mm([(0, 50), (300, 51)]), ring_mm([(300, 250), (0, 250)]))
  strip = box_mm(0, 0, 300, 20)
  expect turns_that_may_fit(sawn([above]), strip, []) == [:straight, :half]
  expect turns_that_may_fit(sawn([above]), strip, [edge(strip, 0)]) == [:half]
  expect turns_that_may_fit(sawn([above, below]), strip, [edge(strip, 0)]).is_empty()
}

test "a corner piece is ruled out where the tile's corner is gone" {
  triangle = ring_mm([(0, 0), (50, 0), (0, 50)])
  stock = sawn([ring_mm([(0, 10), (10, 0)])])
  expect turns_that_may_fit(stock, triangle, [edge(triangle, 0), edge(triangle, 2)])
    == [:quarter, :half, :three_quarters]
}

// Returns true if a full search finds the piece a place.
fn expect_fit_kept(stock: Offcut, size: Point, outline: [Point], factory_edges: [Segment]) -> Bool {
  found = stock.placements(outline, Turn.all).filter(placement => {
    factory_edges.all(side => is_factory_edge(placement.edge_on_tile(side), size))
  })

  footprint = Footprint(stock, size)
  expect found.all(placement => footprint.may_hold(Needs(outline, factory_edges, placement.turn)))
  not found.is_empty()
}

test "an offcut that's sawn a hair inside its tile still has that factory edge" {
  (inset, strip) = (each(3, 4), box_mm(0, 0, 300, 20))
  stock = sawn([ring([(0, inset), (1, inset)]), ring_mm([(300, 100), (0, 100)])])
  expect expect_fit_kept(stock, tile, strip, [edge(strip, 0)]) == (inset == 3)
}

test "a hairline, or a speck of an edge, may use any border that it's in reach of" {
  stock = sawn([ring_mm([(0, 50), (300, 50)])])
  outline = each(rectangle(point(300_000, 3)), ring([(0, 0), (3, 0), (100_000, 9000), (0, 9000)]))
  expect expect_fit_kept(stock, tile, outline, [edge(outline, 0)])
}

// Returns every leftover of the plan's cuts, whether or not it's used.
fn leftovers(plan: Plan) -> List<Offcut> {
  var found = List<Offcut>(), kept = Map<Int, Offcut>()
  for step in plan.cut_tiles.flat_map(cut_tile => cut_tile.steps) {
    stock = kept.swap_remove(step.piece) else new_tile(plan.grid.tile_size())
    for index, cut in saw.cut_out(stock, plan.shape_on_tile(step).outline, plan.rules.kerf) {
      if step.cuts[index].kept_for is some(next) { kept[next] = cut.leftover }
      found.push(cut.leftover)
    }
  }

  found.filter(offcut => offcut.sketch.area() > 0)
}

test "no offcut is ruled out for a piece that a full search can place on it" (
  seed: u64,
  corners: Corners,
) {
  plan = samples.factory_sample(seed, corners).plan()
  size = plan.grid.tile_size()

  // The last offcuts are the most cut about.
  for stock in leftovers(plan).last_items(30) {
    for piece in plan.layout.pieces.first_items(30) {
      outline = piece.shape.outline
      joints = edges(outline).filter(side => side.follows_border(size, 0))
      for count in 0..=joints.size { _ = expect_fit_kept(stock, size, outline, joints[..count]) }
    }
  }
}
