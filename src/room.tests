import ./testing/shapes { ring }

const square = "[[0, 0], [100, 0], [100, 100], [0, 100]]"

fn problem(outline: Str, holes: Str = "", covered: Str = "") -> Text {
  _ = parse(
    "\{\"outline\": {outline}, \"holes\": [{holes}], \"covered\": [{covered}]}"
  ) catch RoomError(e) {
    return e.message()
  }

  "none"
}

test "rings are tidied and given their proper direction" {
  room = parse(
    `{"outline": [[0,0], [0,9], [9,9], [9,4.5], [9,0], [0,0]], "holes": [[[1,1], [2,1], [1,2]]]}`
  )
  expect room.floor.outline == ring([(9000, 0), (9000, 9000), (0, 9000), (0, 0)])
  expect room.floor.holes == [ring([(1000, 2000), (2000, 1000), (1000, 1000)])]
}

test "a ring needs an area" {
  expect problem(each("[]", "[[1,1]]", "[[0,0], [5,5], [9,9]]"))
    == "the outline needs three corners that aren't in line"
  expect problem(square, "[[1,1], [2,2]]") == "hole 1 needs three corners that aren't in line"
}

test "an outline may not cross, touch or double back on itself" {
  outline = each(
    "[[0,0], [9,9], [9,0], [0,9]]",
    "[[0,0], [9,0], [9,9], [5,0], [0,9]]",
    "[[0,0], [9,0], [9,20], [9,9], [0,9]]",
    "[[0,0], [9,0], [5,0.01]]",
  )
  expect problem(outline).starts_with("the outline crosses or comes within 0.05 mm of itself")
}

test "a hole has to be inside the outline, and clear of every wall" {
  expect problem(square, "[[0.05,10], [20,10], [20,20]]") == "none"
  expect problem(square, "[[0.049,10], [20,10], [20,20]]")
    == "hole 1 crosses or comes within 0.05 mm of the outline, on the wall from (0, 10)"
  expect problem(square, "[[200,10], [220,10], [220,20]]") == "hole 1 is outside the outline"
  expect problem(square, "[[-9,-9], [900,-9], [-9,900]]") == "hole 1 is outside the outline"
  expect problem(square, "[[20,20], [30,20], [20,30]], [[10,10], [90,10], [10,90]]")
    == "hole 1 is inside hole 2"
  expect problem(square, "[[20,20], [30,20], [20,30]], [[30,20], [40,20], [40,30]]")
    .starts_with("hole 2 crosses or comes within 0.05 mm of hole 1")
}

test "a corner has to be in range" {
  expect problem("[[0,0], [1e300,0], [0,9]]")
    == "the outline has a corner more than 10 km from (0, 0) along an axis"
}

test "a misspelled field is refused, since ignoring it would tile over the holes" {
  expect parse(`{"outline": [[0,0], [9,0], [0,9]], "hole": []}`) fails json.Error { .. }
}

test "covered areas are tidied like the outline" {
  room = parse(`{"outline": [[0,0], [9,0], [0,9]], "covered": [[[1,1], [1,2], [2,1], [1,1]]]}`)
  expect room.covered == [ring([(2000, 1000), (1000, 2000), (1000, 1000)])]
}

test "covered areas may have inside corners, and overlap walls, holes and each other" {
  l_shape = "[[-9,-9], [50,-9], [50,25], [25,25], [25,50], [-9,50]]"
  outside = "[[200,10], [220,10], [220,20]]"
  expect problem(square, "[[20,20], [30,20], [20,30]]", "{l_shape}, {square}, {square}, {outside}")
    == "none"
}

test "a covered area that isn't sound is named" {
  (area, message) = each(
    ("[]", "needs three corners that aren't in line"),
    ("[[0,0], [5,5], [9,9]]", "needs three corners that aren't in line"),
    ("[[0,0], [1e300,0], [0,9]]", "has a corner more than 10 km from (0, 0) along an axis"),
    ("[[0,0], [9,9], [9,0], [0,9]]", "crosses or comes within 0.05 mm of itself"),
    ("[[0,0], [9,0], [5,0.01]]", "crosses or comes within 0.05 mm of itself"),
  )
  expect problem(square, "[[20,20], [30,20], [20,30]]", "{square}, {area}")
    .starts_with("covered area 2 {message}")
}
