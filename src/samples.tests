// Builds shapes for the tests.
import ./geometry { Ring, point }

// Makes a ring from corners in micrometres.
pub fn ring(corners: [(Int, Int)]) -> Ring { corners.map(((x, y)) => point(x, y)) }
