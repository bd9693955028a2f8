// Decides which tile each piece is cut from. The largest pieces go first, each onto the smallest
// offcut that takes it, or else onto a new tile. That's quick, but may not use the fewest tiles.
//
// A joint edge that shows has to be a factory edge, so the pieces that have one go before the rest.
import ./audit
import ./factory_edge { is_factory_edge }
import ./footprint { Needs }
import ./geometry { Point, Ring, Segment, bounds_of, convex_hull, twice_area }
import ./grid { Gap, Grid }
import ./joints { Joint }
import ./layout { Layout }
import ./offcut { Offcut, new_tile }
import ./placement { Placement, Turn }
import ./plan { CutTile, Plan, Rules, SawCut, Step }
import ./saw
import ./shelf { Fit, Shelf, Spare }

pub fn nest(grid: Grid, layout: Layout, rules: Rules, joints: List<List<Joint>>? = none) -> Plan {
  claim audit.is_sound(result)
  claim identical(result.grid, grid) and result.layout == layout and result.rules == rules
  claim result.joints == joints

  // Hidden joints never take more tiles than if they all showed.
  claim if joints is some(by_piece) {
    result.cut_tiles.size <= pack(grid, layout, rules, all_edges(by_piece)).size
  }

  cut_tiles = match joints {
    some(by_piece) => pack_for_joints(grid, layout, rules, by_piece)
    none => pack(grid, layout, rules, List.filled(layout.pieces.size, List<Segment>()))
  }

  plan = Plan { grid, rules, layout, joints, cut_tiles }
  if not audit.is_sound(plan) { panic("the cutting plan failed its own check") }
  plan
}

// Hiding a joint changes the order of the pieces and where they fit, which can cost a tile. So this
// also packs them as if every joint showed.
fn pack_for_joints(
  grid: Grid,
  layout: Layout,
  rules: Rules,
  joints: [List<Joint>],
) -> List<CutTile> {
  strict = pack(grid, layout, rules, all_edges(joints))
  if joints.all(found => found.all(joint => joint.shows)) { return strict }

  relaxed = pack(grid, layout, rules, edges_that_show(joints))
  if strict.size < relaxed.size { strict } else { relaxed }
}

fn all_edges(joints: [List<Joint>]) -> List<List<Segment>> {
  joints.map(found => found.map(joint => joint.edge))
}

fn edges_that_show(joints: [List<Joint>]) -> List<List<Segment>> {
  joints.map(found => found.filter(joint => joint.shows).map(joint => joint.edge))
}

// `factory_edges` lists the edges of each piece that have to lie along its tile's own.
fn pack(grid: Grid, layout: Layout, rules: Rules, factory_edges: [List<Segment>]) -> List<CutTile> {
  var wanted = List.filled_by(layout.pieces.size, index => {
    Wanted(index, layout.pieces[index].shape.outline, factory_edges[index])
  })

  wanted.sort_by(piece => piece.rank())
  var bench = Bench {
    tile_size: grid.tile_size(),
    kerf: rules.kerf,
    turns: Turn.all.filter(turn => rules.allows(turn)),
    shelf: Shelf(grid.tile_size(), least_useful_area: wanted.map(piece => piece.area).min() else 0),
  }

  for piece in wanted { bench.cut(piece) }
  bench.tiles
}

// A piece that has to be cut, with its index in the layout. `span` is its width plus its height.
data Wanted { index: Int, outline: [Point], factory_edges: [Segment], span: Int, area: F64 }

fn Wanted.new(index: Int, outline: [Point], factory_edges: [Segment]) -> Wanted {
  size = bounds_of(outline).size()

  // A piece uses up about as much stock as its hull covers.
  area = F64(twice_area(convex_hull(outline))) / 2
  Wanted { index, outline, factory_edges, span: size.x + size.y, area }
}

// The lowest rank is cut first. Size is judged by span before area, so that a thin L comes before a
// piece that fits its notch.
fn Wanted.rank(self) -> (Bool, Int, F64) { (@factory_edges.is_empty(), -@span, -@area) }

fn Wanted.on_tile(self, placement: Placement) -> Ring { @outline.map(p => placement.on_tile(p)) }

// The plan so far, and the offcuts that it has left over. `turns` are all that are allowed.
type Bench {
  tile_size: Point,
  kerf: Gap,
  turns: List<Turn>,
  shelf: Shelf,
  tiles: List<CutTile> = [],
}

fn Bench.cut(edit self, piece: Wanted) {
  needs = @turns.map(turn => Needs(piece.outline, piece.factory_edges, turn))
  match @shelf.smallest_fit(piece.area, needs, stock => @best_placement(stock, piece)) {
    some(fit) => @cut_from_offcut(piece, fit)
    none => @cut_from_new_tile(piece)
  }
}

fn Bench.cut_from_offcut(edit self, piece: Wanted, fit: Fit) {
  (stock, spare) = @shelf.take_from(fit.stack)
  source = @reserve(spare, piece.index)
  @add_step(spare.tile, piece, stock, source, fit.placement)
}

// Has the earlier cut that leaves a spare say to keep it for a piece. Returns that cut's own piece.
fn Bench.reserve(edit self, spare: Spare, piece: Int) -> Int {
  edit step = @tiles[spare.tile].steps[spare.step]
  step.cuts[spare.cut].kept_for = piece
  step.piece
}

fn Bench.cut_from_new_tile(edit self, piece: Wanted) {
  stock = new_tile(@tile_size)
  placement = @best_placement(stock, piece) else panic("a piece fits the tile that it's clipped to")
  @tiles.push(CutTile { steps: [] })
  @add_step(@tiles.size - 1, piece, stock, source: none, placement)
}

// Chooses the placement with the largest leftover. Areas are compared in whole square millimetres,
// so that rounding doesn't break a tie and turn a piece for nothing.
fn Bench.best_placement(self, stock: Offcut, piece: Wanted) -> Placement? {
  allowed = stock.placements(piece.outline, @turns).filter(placement => {
    piece.factory_edges.all(side => is_factory_edge(placement.edge_on_tile(side), @tile_size))
  })

  allowed.max_by(placement => {
    (saw.largest_leftover(stock, piece.on_tile(placement), @kerf) / 1e6).round()
  })
}

// Adds the step that cuts a piece from its stock, and shelves the leftovers.
fn Bench.add_step(
  edit self,
  tile: Int,
  piece: Wanted,
  stock: Offcut,
  source: Int?,
  placement: Placement,
) {
  var cuts = List<SawCut>()
  for index, cut in saw.cut_out(stock, piece.on_tile(placement), @kerf) {
    cuts.push(SawCut { path: cut.path, stop_short: cut.stop_short })
    @shelf.keep(cut.leftover, Spare { tile, step: @tiles[tile].steps.size, cut: index })
  }

  @tiles[tile].steps.push(Step { piece: piece.index, source, placement, cuts })
}
