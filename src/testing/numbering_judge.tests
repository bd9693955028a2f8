// Judges the numbers that a plan gives its tiles and pieces.
import ../json_report { PieceEntry, Report }
import ./job { Job }
import ./model { Spot, float_error, tolerance }
import ./printed { pieces_of }

pub fn expect_right_numbers(report: Report) {
  var tiles = report.cut_tiles.map(tile => tile.tile)
  for run in report.whole_tiles {
    for offset in 0..=run.last_column - run.first_column { tiles.push(run.first_tile + offset) }
  }

  expect tiles == List.filled_by(report.tile_count, index => index + 1)
  pieces = pieces_of(report).map(piece => piece.piece)
  expect pieces.sorted() == List.filled_by(pieces.size, index => index + 1)
}

// Returns a piece's leftmost corner on the grid, and the lowest of those that are within `blur`.
fn leftmost_corner(job: Job, piece: PieceEntry, blur: F64) -> Spot {
  corners = piece.on_floor.outline.map(p => job.on_grid(p)).sorted_by(p => p.0)
  heights = corners.filter(p => p.0 <= corners[0].0 + blur).map(p => p.1).sorted()
  (corners[0].0, heights[0])
}

// On a slanting grid, two corners that are under the tolerance apart may count as equally far left.
pub fn expect_numbered_in_order(job: Job, report: Report) {
  blur = if job.degrees % 90 == 0 { float_error } else { tolerance }
  pieces = pieces_of(report).sorted_by(piece => piece.piece)
  expect pieces.map(piece => (piece.row, piece.column)).is_sorted()
  for cell in pieces.chunks_by(piece => (piece.row, piece.column)) {
    for index in 1..cell.size {
      (before, after) = (cell[index - 1], cell[index])
      lead = leftmost_corner(job, after, 0).0 - leftmost_corner(job, before, 0).0
      expect lead >= -blur
      if lead <= float_error {
        expect leftmost_corner(job, before, blur).1
          <= leftmost_corner(job, after, float_error).1 + blur
      }
    }
  }
}
