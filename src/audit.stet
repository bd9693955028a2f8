// Checks a finished plan before anyone cuts by it. It looks only at the pieces' exact outlines on
// their tiles, and trusts nothing that the nester worked out about offcuts.
import ./geometry { Point, Ring, Segment, bend, bounds_of, edges, encloses }
import ./plan { CutTile, Plan }

pub fn is_sound(plan: Plan) -> Bool {
  cuts_each_piece_once(plan) and plan.cut_tiles.all(tile => is_tile_sound(plan, tile))
}

fn cuts_each_piece_once(plan: Plan) -> Bool {
  cut = plan.cut_tiles.flat_map(tile => tile.steps.map(step => step.piece))
  cut.sorted() == List.filled_by(plan.layout.pieces.size, index => index)
}

fn is_tile_sound(plan: Plan, tile: CutTile) -> Bool {
  if not tile.steps.all(step => plan.rules.allows(step.placement.turn)) { return false }
  outlines = tile.steps.map(step => plan.shape_on_tile(step).outline)
  boxes = outlines.map(outline => bounds_of(outline))
  for index, box in boxes {
    if box.low.x < 0 or box.low.y < 0 { return false }
    if box.high.x > plan.grid.width or box.high.y > plan.grid.height { return false }
    for earlier in 0..index {
      if box.is_within_reach(boxes[earlier], plan.rules.kerf)
          and not are_clear(outlines[index], outlines[earlier], plan.rules.kerf) {
        return false
      }
    }
  }

  true
}

// With no kerf, the outlines may touch.
fn are_clear(a: [Point], b: [Point], kerf: Int) -> Bool {
  b_edges = edges(b)
  if edges(a).any(side => b_edges.any(other => side.is_near(other, kerf))) { return false }
  not runs_into(a, b) and not runs_into(b, a)
}

// Given that no edges cross, returns true if some stretch of a's outline has b's material on its
// inner side. Coordinates are doubled, so that the middle of a stretch is exact.
fn runs_into(a: [Point], b: [Point]) -> Bool {
  doubled: Ring = b.map(p => p.plus(p))
  b_edges = edges(doubled)
  for side in edges(a) {
    // Between these stops, the edge is all inside b, all outside it or all on its outline.
    var stops = [side.from, side.to] + b.filter(p => is_between(side, p))
    stops.sort_by(p => p.dot(side.direction()))
    stops.dedup()
    for index in 1..stops.size {
      middle = stops[index - 1].plus(stops[index])
      is_shared = match b_edges.first_where(other => is_between(other, middle)) {
        some(other) => other.direction().dot(side.direction()) > 0
        none => encloses(doubled, middle)
      }

      if is_shared { return true }
    }
  }

  false
}

// Returns true if p is on the segment, and isn't one of its ends.
fn is_between(segment: Segment, p: Point) -> Bool {
  bend(segment.from, segment.to, p) == 0 and p.minus(segment.from).dot(p.minus(segment.to)) < 0
}
