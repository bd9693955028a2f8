// A factory edge is one that the tile came with, and that no cut has made.
import ./geometry { Point, Segment }
import ./units { least_trim }

// No cut is made along an edge that's up to this many micrometres from its tile's own.
pub const factory_reach = least_trim - 1

// Returns true if an edge of a piece, where it lies on the tile, is the tile's own. Rounding may
// put it a hair inside, but never so far that a cut is made along it.
pub fn is_factory_edge(side: Segment, tile_size: Point) -> Bool {
  side.follows_border(tile_size, factory_reach)
}
