// A cutting plan. It names pieces by their index in the layout.
import ./factory_edge { is_factory_edge }
import ./geometry { Point, Segment, Shape }
import ./grid { Gap, Grid }
import ./joints { Joint }
import ./layout { Layout, Run }
import ./placement { Placement, Turn }

// `turns` are those that the installer listed. :straight is allowed whether or not it's among them,
// since that's how whole tiles are laid.
pub data Rules { kerf: Gap, turns: List<Turn> = [] }

pub fn Rules.allows(self, turn: Turn) -> Bool { turn is :straight or @turns.has(turn) }

// The blade runs along the right of the path. `kept_for` is the piece that's cut from the leftover.
// Both of a notch's cuts end `stop_short` before its corner, which is 0 unless it's a sharp one.
pub data SawCut { path: List<Point>, stop_short: Int = 0, kept_for: Int? = none }

// Cuts one piece. `source` is the earlier piece whose offcut it uses, or none for a new tile.
pub data Step { piece: Int, source: Int?, placement: Placement, cuts: List<SawCut> }

pub data CutTile { steps: List<Step> }

// `joints` lists each piece's joint edges, or is none if any edge may lie at a joint.
pub data Plan {
  grid: Grid,
  rules: Rules,
  layout: Layout,
  joints: List<List<Joint>>? = none,
  cut_tiles: List<CutTile>,
}

pub fn Plan.tile_count(self) -> Int { @layout.whole_count() + @cut_tiles.size }

pub fn Plan.reused_count(self) -> Int { @layout.pieces.size - @cut_tiles.size }

// A step, and the index of its tile.
pub data TileStep { tile: Int, step: read Step }

// Each piece is cut once, so its step is at its own index.
pub fn Plan.steps_by_piece(self) -> List<TileStep> {
  var steps = List<TileStep>()
  for index, tile in @cut_tiles {
    for step in tile.steps { steps.push(TileStep { tile: index, step }) }
  }

  steps.sort_by_int(found => found.step.piece)
  steps
}

pub fn Plan.shape_on_tile(self, step: Step) -> Shape {
  spec needed = @layout.pieces[step.piece].shape

  // What's marked on the tile is the piece's own shape, moved by its placement, holes and all.
  claim result.outline == needed.outline.map(p => step.placement.on_tile(p))
  claim result.holes == needed.holes.map(hole => hole.map(p => step.placement.on_tile(p)))

  @layout.pieces[step.piece].shape.mapped(p => step.placement.on_tile(p))
}

pub fn Plan.shape_on_floor(self, step: Step) -> Shape {
  piece = @layout.pieces[step.piece]
  piece.shape.mapped(p => @grid.to_room(piece.cell, p))
}

// Returns the piece's joint edges that aren't factory edges, measured from the corner of its cell.
pub fn Plan.sawn_joints(self, step: Step) -> List<Segment> {
  joints = @joints else return []
  joints[step.piece]
    .map(joint => joint.edge)
    .filter(side => not is_factory_edge(step.placement.edge_on_tile(side), @grid.tile_size()))
}

pub fn Plan.sawn_joints_on_tile(self, step: Step) -> List<Segment> {
  @sawn_joints(step).map(side => step.placement.edge_on_tile(side))
}

pub fn Plan.sawn_joints_on_floor(self, step: Step) -> List<Segment> {
  @sawn_joints(step).map(side => @grid.edge_in_room(@layout.pieces[step.piece].cell, side))
}

pub fn piece_number(index: Int) -> Int { index + 1 }

pub spec fn last_number(entry: (Int, Run)) -> Int {
  entry.0 + entry.1.last_column - entry.1.first_column
}

// Pairs each run with the number of its first tile. The cut tiles count from 1, and these follow.
pub fn Plan.numbered_runs(self) -> List<(Int, Run)> {
  // Every run is listed, and the numbers go on without a gap or a repeat, up to the count.
  claim result.size == @layout.runs.size and every i, entry in result { entry.1 == @layout.runs[i] }
  claim every i, entry in result {
    entry.0 == 1 + if i == 0 { @cut_tiles.size } else { last_number(result[i - 1]) }
  }

  claim @tile_count()
    == if result.last() is some(entry) { last_number(entry) } else { @cut_tiles.size }

  var numbered = List<(Int, Run)>(), next = @cut_tiles.size + 1
  for at, run in @layout.runs {
    invariant next == 1 + if at == 0 { @cut_tiles.size } else { last_number(numbered[at - 1]) }
    invariant next
      == 1
        + @cut_tiles.size
        + @layout.runs[..at].sum(done => done.last_column - done.first_column + 1)

    numbered.push((next, run))
    next += run.count()
  }

  numbered
}
