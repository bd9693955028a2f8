// Builds shapes for the tests.
import ../geometry { Ring, point }

// Makes a ring from corners in micrometres.
pub fn ring(corners: [(Int, Int)]) -> Ring { corners.map(((x, y)) => point(x, y)) }

// Makes a ring from corners in millimetres.
pub fn ring_mm(corners: [(Int, Int)]) -> Ring { corners.map(((x, y)) => point(x * 1000, y * 1000)) }

pub fn box_mm(left: Int, bottom: Int, right: Int, top: Int) -> Ring {
  ring_mm([(left, bottom), (right, bottom), (right, top), (left, top)])
}
