import ./geometry { point }

type Small = Int where 0 <= it <= 12
data TwoCorners { x: Small, y: Small, other_x: Small, other_y: Small }

fn TwoCorners.box(self) -> Bounds { bounds_of([point(@x, @y), point(@other_x, @other_y)]) }

test "the tree finds just the boxes that a look at each one does" (
  corners: List<TwoCorners>,
  place: TwoCorners,
  wanted: Small,
) {
  (boxes, reach) = (corners.map(pair => pair.box()), each(0, 2))
  in_reach = List
    .filled_by(boxes.size, index => index)
    .filter(index => boxes[index].is_within_reach(place.box(), reach))
  tree = BoxTree(boxes)
  expect tree.near(place.box(), reach).sorted() == in_reach
  expect tree.any_near(place.box(), reach, index => index == wanted) == in_reach.has(wanted)
}
