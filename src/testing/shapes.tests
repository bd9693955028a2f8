// Builds shapes for the tests, and tells where they're tangled.
import ../geometry { Ring, Segment, bend, point }

// Makes a ring from corners in micrometres.
pub fn ring(corners: [(Int, Int)]) -> Ring { corners.map(((x, y)) => point(x, y)) }

// Makes a ring from corners in millimetres.
pub fn ring_mm(corners: [(Int, Int)]) -> Ring { corners.map(((x, y)) => point(x * 1000, y * 1000)) }

pub fn box_mm(left: Int, bottom: Int, right: Int, top: Int) -> Ring {
  ring_mm([(left, bottom), (right, bottom), (right, top), (left, top)])
}

// Returns true if each segment passes from one side of the other to its far side. Touching isn't
// crossing.
pub fn are_crossed(a: Segment, b: Segment) -> Bool {
  bend(a.from, a.to, b.from).sign() * bend(a.from, a.to, b.to).sign() < 0
    and bend(b.from, b.to, a.from).sign() * bend(b.from, b.to, a.to).sign() < 0
}
