// The offcuts that are waiting to be used.
import ./footprint { Footprint, Needs }
import ./geometry { Point }
import ./offcut { Offcut }
import ./placement { Placement }

// Names an offcut by the cut in the plan that leaves it.
pub data Spare { tile: Int, step: Int, cut: Int }

// Spares that are the same part of their tiles, oldest first. A long wall or a row of columns
// leaves a great many, and a piece only has to be tried on one.
data Stack { offcut: Offcut, area: F64, footprint: Footprint, spares: Deque<Spare> = Deque() }

pub type Shelf {
  tile_size: Point,
  least_useful_area: F64,
  stacks: List<Stack> = [],  // from the smallest offcut to the largest, and none is empty
}

pub fn Shelf.new(tile_size: Point, least_useful_area: F64) -> Shelf {
  Shelf { tile_size, least_useful_area }
}

// Puts a leftover on its stack, unless it's too small for any piece.
pub fn Shelf.keep(edit self, offcut: Offcut, spare: Spare) {
  area = offcut.sketch.area()
  if area < @least_useful_area { return }

  first = @stacks.partition_point(stack => stack.area < area)
  end = @stacks.partition_point(stack => stack.area <= area)
  if edit @stacks[first..end].first_where(other => other.offcut == offcut) is some(stack) {
    stack.spares.push_back(spare)
  } else {
    @stacks.insert(end, Stack { offcut, area, footprint: Footprint(offcut, @tile_size) })
    @stacks[end].spares.push_back(spare)
  }
}

// The index of a stack, and where a piece goes on its offcut. It's good until the shelf changes.
pub data Fit { stack: Int, placement: Placement }

// Finds the smallest offcut on which `place` finds room for a piece. That search is slow, so the
// piece's area, and its needs at each turn, rule out most offcuts first.
pub fn Shelf.smallest_fit(
  self,
  area: F64,
  needs: [Needs],
  place: fn(Offcut) -> Placement?,
) -> Fit? {
  for index in @stacks.partition_point(stack => stack.area < area)..@stacks.size {
    stack = @stacks[index]
    if not needs.any(need => stack.footprint.may_hold(need)) { continue }
    if place(stack.offcut) is some(placement) { return Fit { stack: index, placement } }
  }

  none
}

// Takes the oldest offcut off a stack.
pub fn Shelf.take_from(edit self, stack: Int) -> (Offcut, Spare) {
  offcut = @stacks[stack].offcut
  spare = @stacks[stack].spares.pop_front() else panic("no stack is empty")
  if @stacks[stack].spares.is_empty() { _ = @stacks.remove(stack) }
  (offcut, spare)
}
