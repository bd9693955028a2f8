// People read and write millimetres. The program works in whole micrometres.
import ./geometry { Point, point }

// Coordinates end at 10 km, which keeps every product that the clipping needs within an i128.
const max_coordinate = 10_000_000_000

// A cut that would take off fewer micrometres than this is within the tolerance, and isn't made.
pub const least_trim = 4

// Returns none if the length is over 10 km either way, or isn't a number.
pub fn micrometres(length: F64) -> Int? {
  (length * 1000).round().to_int(-max_coordinate, max_coordinate)
}

pub fn millimetres(length: Int) -> F64 { F64(length) / 1000 }

pub fn point_from_millimetres(x: F64, y: F64) -> Point? {
  point(try micrometres(x), try micrometres(y))
}

pub fn square_metres(twice_area: i128) -> F64 { F64(twice_area) / 2e12 }

// Shows a point to 0.1 mm, which is finer than anyone can mark a tile.
pub fn point_text(p: Point) -> Text { "({length_text(p.x)}, {length_text(p.y)})" }

pub fn length_text(length: Int) -> Text { "{millimetres((length + 50).floor_div(100) * 100)}" }

expect micrometres(-2.2004) == -2200
expect micrometres(1e7) == 10_000_000_000 and micrometres(1.0001e7) is none
expect point_text(point(-49, 120_250)) == "(0, 120.3)"
