// Builds shapes for the tests, and picks the numbers out of what the program prints.
import ../geometry { Ring, point }

// Makes a ring from corners in micrometres.
pub fn ring(corners: [(Int, Int)]) -> Ring { corners.map(((x, y)) => point(x, y)) }

// Makes a ring from corners in millimetres.
pub fn ring_mm(corners: [(Int, Int)]) -> Ring { corners.map(((x, y)) => point(x * 1000, y * 1000)) }

pub fn box_mm(left: Int, bottom: Int, right: Int, top: Int) -> Ring {
  ring_mm([(left, bottom), (right, bottom), (right, top), (left, top)])
}

// Returns the text with a # in place of each number, and then the numbers.
pub fn numbers_in(text: Str) -> (Text, List<F64>) {
  var pattern = "", numbers = List<F64>()
  for run in text.bytes.chunks_by(byte => byte is '0'..='9' | '-' | '.') {
    if run.to_float() is some(number) {
      pattern.add("#")
      numbers.push(number)
    } else {
      pattern.add(run.utf8_lossy())
    }
  }

  (pattern, numbers)
}
