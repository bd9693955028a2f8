// Judges a tile's cuts, by making them with a model saw.
import ../json_report { CutEntry, PieceEntry, TileEntry }
import ./job { Job }
import ./model { Polygon, Spot, contains, float_error, is_near_border, sides, tolerance }
import ./printed { last_digit }

// A notch has no stop if the blade would bite less than this into the piece without one.
const least_bite: F64 = 0.004

// The blade destroys a strip as wide as the kerf, on the right of its way from start to end.
fn expect_blade_misses(outline: Polygon, start: Spot, end: Spot, kerf: F64) {
  (dx, dy) = model.turned((end.0 - start.0, end.1 - start.1), -90)
  var lost = model.left_part(outline, end, start, tolerance)
  lost = model.left_part(lost, start, end, tolerance - kerf)
  lost = model.left_part(lost, start, (start.0 + dx, start.1 + dy), tolerance)
  lost = model.left_part(lost, (end.0 + dx, end.1 + dy), end, tolerance)
  expect model.signed_area(lost) <= float_error
}

// Returns the stretches of its path that the blade runs along.
fn sawn_stretches(cut: CutEntry) -> List<(Spot, Spot)> {
  [start, corner, end] = cut.path else return [(cut.path[0], cut.path[1])]
  stops = [start, end].map(p => {
    model.between(corner, p, (cut.stop_short else 0) / model.distance(corner, p))
  })

  [(start, stops[0]), (stops[1], end)]
}

// The stop is the kerf divided by the tangent of the notch's angle, rounded up to 0.1 mm.
fn expect_right_stop(cut: CutEntry, kerf: F64) {
  [start, corner, end] = cut.path else panic("a notch has three points")
  bearings = [start, end].map(p => (p.1 - corner.1).atan2(p.0 - corner.0))
  angle = bearings[1] - bearings[0]
  if cut.stop_short is some(stop) {
    expect kerf * angle.cos() >= least_bite - float_error
    expect -float_error <= stop - kerf / angle.tan() < 0.1 + float_error
    expect stop == (stop * 10).round() / 10
  } else {
    expect kerf * angle.cos() < least_bite + float_error
  }

  for (from, to) in sawn_stretches(cut) { expect model.distance(from, to) >= 0.2 - float_error }
}

// A notch only comes out if its two slots run into each other. They mirror each other, so each
// one's end has to reach across the notch's middle.
fn expect_cuts_meet(cut: CutEntry, kerf: F64) {
  [(start, stop), (other_stop, _)] = sawn_stretches(cut) else panic("a notch has two cuts")
  if cut.stop_short is none { return }

  (dx, dy) = model.turned((stop.0 - start.0, stop.1 - start.1), -90)
  far = model.between(stop, (stop.0 + dx, stop.1 + dy), kerf / model.distance(start, stop))
  expect model.distance(far, other_stop) <= model.distance(far, stop) + float_error
}

// After the cuts, no stock is left beyond any line that touches two of the piece's corners and has
// the rest on its left, unless that's the mouth of a notch.
fn expect_freed(piece: PieceEntry, stock: Polygon) {
  outline = piece.on_tile.outline
  for a in outline {
    for b in outline {
      if a == b or outline.any(p => model.offset_from_line(p, a, b) < -float_error) { continue }
      if piece.cuts.any(cut => cut.path.size == 3 and has_same_line(cut.path, a, b)) { continue }

      // A needle that's thinner than the tolerance doesn't count.
      beyond = model.left_part(stock, b, a, tolerance)
      length = sides(beyond).sum(((from, to)) => model.distance(from, to)) / 2
      expect model.signed_area(beyond) <= tolerance * length + float_error
    }
  }
}

fn has_same_line(notch: [Spot], a: Spot, b: Spot) -> Bool {
  [notch[0], notch[2]].all(p => model.offset_from_line(p, a, b).abs() < float_error)
}

fn lies_on(outline: Polygon, stock: Polygon) -> Bool {
  outline.all(p => contains([stock], p) or is_near_border([stock], p, tolerance))
}

// Follows the plan with a model saw, which keeps only the offcuts that the plan says to keep.
pub fn expect_sawable(job: Job, tile: TileEntry, kerf: F64) {
  var shelf = Map<(Int?, Int), Polygon>()
  shelf[(none, tile.pieces[0].piece)] = job.new_tile()
  for at, piece in tile.pieces {
    var stock = shelf.swap_remove((piece.from_offcut_of, piece.piece)) else panic("no such offcut")
    for cut in piece.cuts {
      (start, end) = (cut.path[0], cut.path[cut.path.size - 1])

      // A cut follows the piece, and neither starts nor ends in the middle of the stock.
      expect piece.on_tile.outline.count(p => model.distance_to_side(p, start, end) < tolerance)
        >= 2
      expect [start, end].all(
        p => not contains([stock], p) or is_near_border([stock], p, tolerance)
      )

      // The blade has to miss this piece, and any later one that's still part of the same stock.
      expect lies_on(piece.on_tile.outline, stock)
      for other in tile.pieces[at..] {
        if not lies_on(other.on_tile.outline, stock) { continue }
        for (from, to) in sawn_stretches(cut) {
          expect_blade_misses(other.on_tile.outline, from, to, kerf)
        }
      }

      // A path's ends are rounded, which can move a needle's tip much farther along the needle.
      var offcut = copy stock
      for index in 1..cut.path.size {
        offcut = model.left_part(offcut, cut.path[index], cut.path[index - 1], kerf - last_digit)
      }

      if cut.offcut_for is some(next) { shelf[(piece.piece, next)] = offcut }
      if cut.path.size == 2 {
        expect cut.stop_short is none
        stock = model.left_part(stock, start, end, -last_digit)
      } else {
        // A snap cutter breaks the stock from edge to edge, so only a saw can stop at a corner.
        expect kerf > 0
        expect_right_stop(cut, kerf)
        expect_cuts_meet(cut, kerf)

        // A notch leaves stock that isn't convex, so it has to come last, and follow the outline.
        expect cut == piece.cuts[piece.cuts.size - 1]
        outline_sides = sides(piece.on_tile.outline)
        expect outline_sides.has((start, cut.path[1])) and outline_sides.has((cut.path[1], end))
      }
    }

    expect lies_on(piece.on_tile.outline, stock)
    expect_freed(piece, stock)
  }

  expect shelf.is_empty()
}
