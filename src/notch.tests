// saw.tests has the tests that take a notch out of a whole piece.
import ./geometry { point }

test "a sharp notch is passed over if its stop leaves under 0.2 mm of either side" {
  // The tangent is 2, so the stop is 1 mm.
  (length, stop) = each((1199, none), (1200, 1000))
  expect stop_for(point(length, 0), point(100_000, 200_000), 2000) == stop
  expect stop_for(point(200_000, 100_000), point(0, length), 2000) == stop
}

test "a hairline slit is passed over, even with the largest tile and kerf" {
  expect stop_for(point(99_999_999, 99_999_998), point(100_000_000, 99_999_999), 100_000_000)
    is none
}
