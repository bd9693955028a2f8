// Checks a finished plan before anyone cuts by it. It looks only at the pieces' exact outlines on
// their tiles, and trusts nothing that the nester worked out about offcuts.
import ./factory_edge { is_factory_edge }
import ./geometry {
  Point, Ring, Segment, bend, bounds_of, boxes_keep_distance, edges, encloses, is_in,
  rings_keep_distance,
}
import ./grid { Gap, Grid }
import ./plan { CutTile, Plan, Step }

// The claims say what a plan that passes is sure to be like. They leave out that no piece lies
// inside another, and that pieces don't overlap when there's no kerf. That part is only tested.
pub fn is_sound(plan: Plan) -> Bool {
  // Every piece is cut once, and nothing else is cut.
  claim if result { is_each_cut_once(plan) }

  // No piece is turned in a way that the installer didn't allow.
  claim if result {
    every tile in plan.cut_tiles { has_allowed_turns(plan, tile) }
  }

  // Every piece lies on its tile.
  claim if result {
    every tile in plan.cut_tiles {
      every step in tile.steps { lies_on_tile(plan.shape_on_tile(step).outline, plan.grid) }
    }
  }

  // The outlines of any two pieces of a tile are a full kerf apart, all along their edges.
  claim if result {
    every tile in plan.cut_tiles {
      every i in 0..tile.steps.size {
        every j in 0..i {
          rings_keep_distance(
            plan.shape_on_tile(tile.steps[i]).outline,
            plan.shape_on_tile(tile.steps[j]).outline,
            plan.rules.kerf,
          )
        }
      }
    }
  }

  // Every joint edge that shows lies along an edge of its tile.
  claim if result and plan.joints is some(joints) {
    every tile in plan.cut_tiles {
      every step in tile.steps {
        every joint in joints[step.piece] {
          if joint.shows {
            is_along_rim(step.placement.edge_on_tile(joint.edge), plan.grid)
          }
        }
      }
    }
  }

  cuts_each_piece_once(plan) and plan.cut_tiles.all(tile => is_tile_sound(plan, tile))
}

pub spec fn is_each_cut_once(plan: Plan) -> Bool {
  every piece: Int {
    plan.cut_tiles.sum(tile => tile.steps.count(step => step.piece == piece))
      == if 0 <= piece < plan.layout.pieces.size { 1 } else { 0 }
  }
}

pub spec fn has_allowed_turns(plan: Plan, tile: CutTile) -> Bool {
  every step in tile.steps {
    step.placement.turn is :straight or plan.rules.turns.has(step.placement.turn)
  }
}

pub spec fn lies_on_tile(outline: [Point], grid: Grid) -> Bool {
  every p in outline { 0 <= p.x <= grid.width and 0 <= p.y <= grid.height }
}

// For a side that lies on the tile, both ends are under 0.004 mm from the same edge of it.
pub spec fn is_along_rim(side: Segment, grid: Grid) -> Bool {
  max(side.from.x, side.to.x) < 4
    or max(side.from.y, side.to.y) < 4
    or min(side.from.x, side.to.x) > grid.width - 4
    or min(side.from.y, side.to.y) > grid.height - 4
}

fn cuts_each_piece_once(plan: Plan) -> Bool {
  claim if result { is_each_cut_once(plan) }

  cut = plan.cut_tiles.flat_map(tile => tile.steps.map(step => step.piece))
  sorted = cut.sorted()
  if sorted != List.filled_by(plan.layout.pieces.size, index => index) { return false }

  prove is_each_cut_once(plan) by {
    prove every piece: Int {
      plan.cut_tiles.sum(tile => tile.steps.count(step => step.piece == piece))
        == if 0 <= piece < sorted.size { 1 } else { 0 }
    } by {
      counts_by_tile(plan.cut_tiles, piece)
      indexes_come_once(sorted, piece)
    }
  }

  true
}

proof fn counts_by_tile(tiles: [CutTile], piece: Int) {
  claim tiles.flat_map(tile => tile.steps.map(step => step.piece)).count_of(piece)
    == tiles.sum(tile => tile.steps.count(step => step.piece == piece))
}

proof fn indexes_come_once(indexes: [Int], wanted: Int) {
  require every i, index in indexes { index == i }

  claim indexes.count_of(wanted) == if 0 <= wanted < indexes.size { 1 } else { 0 }
}

fn is_tile_sound(plan: Plan, tile: CutTile) -> Bool {
  tile.steps.all(step => plan.rules.allows(step.placement.turn))
    and tile.steps.all(step => hides_sawn_edges(plan, step))
    and all_fit(
      tile.steps.map(step => plan.shape_on_tile(step).outline),
      plan.grid,
      plan.rules.kerf,
    )
}

fn hides_sawn_edges(plan: Plan, step: Step) -> Bool {
  joints = plan.joints else return true
  joints[step.piece].all(joint => {
    not joint.shows
      or is_factory_edge(step.placement.edge_on_tile(joint.edge), plan.grid.tile_size())
  })
}

fn all_fit(outlines: [Ring], grid: Grid, kerf: Gap) -> Bool {
  claim if result {
    every i in 0..outlines.size {
      lies_on_tile(outlines[i], grid)
        and every j in 0..i { rings_keep_distance(outlines[i], outlines[j], kerf) }
    }
  }

  boxes = outlines.map(outline => bounds_of(outline))
  for index, box in boxes {
    if box.low.x < 0 or box.low.y < 0 { return false }
    if box.high.x > grid.width or box.high.y > grid.height { return false }
    for earlier in 0..index {
      if box.is_within_reach(boxes[earlier], kerf) {
        if not are_clear(outlines[index], outlines[earlier], kerf) { return false }
      } else {
        proof boxes_keep_distance(outlines[index], box, outlines[earlier], boxes[earlier], kerf)
      }
    }
  }

  true
}

// With no kerf, the outlines may touch.
fn are_clear(a: [Point], b: [Point], kerf: Int) -> Bool {
  claim if result { rings_keep_distance(a, b, kerf) }

  b_edges = edges(b)
  if edges(a).any(side => b_edges.any(other => side.is_near(other, kerf))) { return false }
  not runs_into(a, b) and not runs_into(b, a)
}

// Given that no edges cross, returns true if some stretch of a's outline has b's material on its
// inner side. Coordinates are doubled, so that the middle of a stretch is exact.
fn runs_into(a: [Point], b: [Point]) -> Bool {
  doubled: Ring = b.map(p => p.plus(p))
  b_edges = edges(doubled)
  for side in edges(a) {
    // Between these stops, the edge is all inside b, all outside it or all on its outline.
    var stops = [side.from, side.to] + b.filter(p => is_between(side, p))
    stops.sort_by(p => p.dot(side.direction()))
    stops.dedup()
    for index in 1..stops.size {
      middle = stops[index - 1].plus(stops[index])
      is_shared = match b_edges.first_where(other => is_between(other, middle)) {
        some(other) => other.direction().dot(side.direction()) > 0
        none => encloses(doubled, middle)
      }

      if is_shared { return true }
    }
  }

  false
}

// Returns true if p is on the segment, and isn't one of its ends.
fn is_between(segment: Segment, p: Point) -> Bool {
  bend(segment.from, segment.to, p) == 0 and p.minus(segment.from).dot(p.minus(segment.to)) < 0
}
