// Finds which of a great many boxes are near a place, without looking at them all.
import ./geometry { Bounds, bounds_of }

// A branch is followed by the nodes below it, up to `end`. A leaf holds the index of one box.
data Node { bounds: Bounds, end: Int, index: Int? }

pub type BoxTree { nodes: List<Node> }

pub fn BoxTree.new(boxes: [Bounds]) -> BoxTree {
  var tree = BoxTree { nodes: [] }
  if not boxes.is_empty() { tree.add(boxes, List.filled_by(boxes.size, index => index)) }
  tree
}

// Each branch is halved across its longer side.
fn BoxTree.add(edit self, boxes: [Bounds], indexes: [Int]) {
  bounds = bounds_of(indexes.flat_map(index => [boxes[index].low, boxes[index].high]))
  end = @nodes.size + 2 * indexes.size - 1
  if indexes is [index] { return @nodes.push(Node { bounds, end, index }) }

  @nodes.push(Node { bounds, end, index: none })
  sorted = indexes.sorted_by(index => {
    twice_center = boxes[index].low.plus(boxes[index].high)
    if bounds.size().x > bounds.size().y { twice_center.x } else { twice_center.y }
  })

  @add(boxes, sorted[..sorted.size / 2])
  @add(boxes, sorted[sorted.size / 2..])
}

// Tries the index of each box that's within reach of `place`, until one is wanted.
pub fn BoxTree.any_near(self, place: Bounds, reach: Int, is_wanted: fn(Int) -> Bool) -> Bool {
  var at = 0
  while at < @nodes.size {
    node = @nodes[at]
    if node.bounds.is_within_reach(place, reach) {
      if node.index is some(index) and is_wanted(index) { return true }
      at += 1
    } else {
      at = node.end
    }
  }

  false
}

// Returns the index of each box that's within reach of `place`, in no set order.
pub fn BoxTree.near(self, place: Bounds, reach: Int) -> List<Int> {
  var found = List<Int>()
  _ = @any_near(place, reach, index => {
    found.push(index)
    false
  })

  found
}
