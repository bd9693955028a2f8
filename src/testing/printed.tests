// Reads back what the program prints.
import json
import ../json_report { PieceEntry, Report, ShapeEntry }
import ../plan { Plan }
import ./model { Polygon }

// The JSON plan is rounded to this many millimetres.
pub const last_digit: F64 = 0.001

// Returns the plan as another program would read it from the JSON.
pub fn report_of(plan: Plan) -> Report { json.decode<Report>(json_report.render(plan)) }

pub fn pieces_of(report: Report) -> List<PieceEntry> {
  report.cut_tiles.flat_map(tile => tile.pieces)
}

pub fn rings_of(shape: ShapeEntry) -> List<Polygon> { [shape.outline] + shape.holes }

// Returns the text with a # in place of each number, and then the numbers.
pub fn numbers_in(text: Str) -> (Text, List<F64>) {
  var pattern = "", numbers = List<F64>()
  for run in text.bytes.chunks_by(byte => byte is '0'..='9' | '-' | '.') {
    if run.to_float() is some(number) {
      pattern.add("#")
      numbers.push(number)
    } else {
      pattern.add(run.utf8_lossy())
    }
  }

  (pattern, numbers)
}
