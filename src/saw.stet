// Plans the cuts that free a piece from an offcut.
//
// A tile saw cuts in straight lines. So each cut follows an edge of the piece's convex hull right
// across what remains of the stock, and what falls away is convex again. One notch may then be
// taken out whole. Other hollows and holes are shaped last, when the blade can't reach anything
// that will be used.
import ./convex { Side, is_behind, left_of }
import ./course { Course, spares_outline, spares_point }
import ./cut_path { path_across }
import ./geometry { Point, Segment, convex_hull, edges, keeps_on_left, squared_distance }
import ./grid { Gap }
import ./notch { best_notch, blade_stays_out }
import ./offcut { Offcut, is_on }
import ./units { least_trim }

// The blade runs along the right of the path, and the piece is on its left. A notch's path has
// three points, and any other has two. The path is rounded, and `course` is the same in exact form.
// Both of a notch's cuts end `stop_short` before its corner, measured along their sides.
pub data Cut { path: List<Point>, stop_short: Int = 0, course: ProofOnly<Course>, leftover: Offcut }

pub spec fn is_straight(cut: Cut) -> Bool {
  cut.path.size == 2 and cut.course.first == cut.course.second
}

pub spec fn is_safe_notch(cut: Cut, kerf: Int) -> Bool {
  cut.path == [cut.course.first.from, cut.course.first.to, cut.course.second.to]
    and cut.course.first.to == cut.course.second.from
    and blade_stays_out(cut.course, cut.stop_short, kerf)
}

// The whole kerf lies between the leftover and anything that the cut spares.
pub spec fn leaves_kerf(course: Course, leftover: Offcut, kerf: Int) -> Bool {
  every p: Point {
    every q: Point {
      if spares_point(course, p) and is_on(leftover, q) { squared_distance(p, q) >= kerf * kerf }
    }
  }
}

pub spec fn is_part_of(part: Offcut, whole: Offcut) -> Bool {
  every p: Point {
    if is_on(part, p) { is_on(whole, p) }
  }
}

pub spec fn are_apart(a: Offcut, b: Offcut, kerf: Int) -> Bool {
  every p: Point {
    every q: Point {
      if is_on(a, p) and is_on(b, q) { squared_distance(p, q) >= kerf * kerf }
    }
  }
}

// Returns the cuts in the order to make them. The outline is where the piece lies on the tile.
pub fn cut_out(stock: Offcut, outline: [Point], kerf: Gap) -> List<Cut> {
  claim every cut in result { is_part_of(cut.leftover, stock) }
  claim every i in 0..result.size {
    every j in 0..i { are_apart(result[i].leftover, result[j].leftover, kerf) }
  }

  // No cut runs through the piece, and the kerf comes out of the waste.
  claim every cut in result {
    spares_outline(cut.course, outline) and leaves_kerf(cut.course, cut.leftover, kerf)
  }

  // So nothing that's cut from a leftover comes within a kerf of the piece's corners.
  claim every cut in result {
    every corner in outline {
      every q: Point {
        if is_on(cut.leftover, q) { squared_distance(corner, q) >= kerf * kerf }
      }
    }
  }

  // A snap cutter can only break the stock along one straight line.
  claim every cut in result { kerf > 0 or is_straight(cut) }

  // A notch's path is its exact course, and the blade's full width stays out of the piece at its
  // corner.
  claim every cut in result { is_straight(cut) or is_safe_notch(cut, kerf) }

  hull = convex_hull(outline)
  best = best_notch(stock, outline, hull, kerf)

  // The first cut keeps its leftover at full length, so it should be the one that frees the most.
  lines =
    edges(hull).filter(line => line != best?.mouth).sorted_by(line => -stock.freed_area(line, kerf))
  var rest = copy stock, cuts = List<Cut>()
  for line in lines {
    invariant is_part_of(rest, stock)
    invariant every cut in cuts {
      is_part_of(cut.leftover, stock) and are_apart(rest, cut.leftover, kerf)
    }

    invariant every i in 0..cuts.size {
      every j in 0..i { are_apart(cuts[i].leftover, cuts[j].leftover, kerf) }
    }

    invariant every cut in cuts {
      spares_outline(cut.course, outline) and leaves_kerf(cut.course, cut.leftover, kerf)
    }

    side = left_of(line)
    if rest.sketch.corners.all(corner => side.overshoot(corner) < F64(least_trim)) { continue }
    (kept, leftover) = split(rest, side, kerf)
    spec course = Course { first: line, second: line }
    proof straight_cut_spares(line, outline)
    cuts.push(Cut {
      path: path_across(rest.sketch, line, kerf),
      course: proof_only(course),
      leftover,
    })

    rest = kept
  }

  if best is some(found) {
    path: List<Point> = [found.mouth.from, found.corner, found.mouth.to]
    (first, second) = found.far_sides(kerf)
    leftover = rest.behind(first).behind(second)
    prove leaves_kerf(found.course(), leftover, kerf)
    cuts.push(Cut {
      path,
      stop_short: found.stop_short,
      course: proof_only(found.course()),
      leftover,
    })
  }

  cuts
}

proof fn straight_cut_spares(line: Segment, outline: [Point]) {
  require keeps_on_left(line.from, line.to, outline)

  claim spares_outline(Course { first: line, second: line }, outline)
}

// Returns what's on each side of the blade, with the side that's given first.
fn split(stock: Offcut, side: Side, kerf: Gap) -> (Offcut, Offcut) {
  claim is_part_of(result.0, stock) and is_part_of(result.1, stock)
  claim are_apart(result.0, result.1, kerf) and are_apart(result.1, result.0, kerf)
  claim every p: Point {
    every q: Point {
      if is_behind(side, p) and is_on(result.1, q) { squared_distance(p, q) >= kerf * kerf }
    }
  }

  (stock.behind(side), stock.behind(side.across_kerf(kerf)))
}

// Returns the area of the largest leftover that cutting out the piece can free.
pub fn largest_leftover(stock: Offcut, outline: [Point], kerf: Gap) -> F64 {
  hull = convex_hull(outline)
  var largest = best_notch(stock, outline, hull, kerf)?.area else 0
  for line in edges(hull) { largest = max(largest, stock.freed_area(line, kerf)) }
  largest
}
