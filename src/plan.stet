// A cutting plan. It names pieces by their index in the layout.
import ./geometry { Point, Shape }
import ./grid { Gap, Grid }
import ./layout { Layout, Run }
import ./placement { Placement, Turn }

// `turns` are those that the installer allows besides :straight, which is how whole tiles are laid.
pub data Rules { kerf: Gap, turns: List<Turn> = [] }

pub fn Rules.allows(self, turn: Turn) -> Bool { turn is :straight or @turns.has(turn) }

// The blade runs along the right of the path. `kept_for` is the piece that's cut from the leftover.
pub data SawCut { path: List<Point>, kept_for: Int? = none }

// Cuts one piece. `source` is the earlier piece whose offcut it uses, or none for a new tile.
pub data Step { piece: Int, source: Int?, placement: Placement, cuts: List<SawCut> }

pub data CutTile { steps: List<Step> }

pub data Plan { grid: Grid, rules: Rules, layout: Layout, cut_tiles: List<CutTile> }

pub fn Plan.tile_count(self) -> Int { @layout.whole_count() + @cut_tiles.size }

pub fn Plan.reused_count(self) -> Int { @layout.pieces.size - @cut_tiles.size }

pub fn Plan.shape_on_tile(self, step: Step) -> Shape {
  @layout.pieces[step.piece].shape.mapped(p => step.placement.on_tile(p))
}

pub fn Plan.shape_on_floor(self, step: Step) -> Shape {
  piece = @layout.pieces[step.piece]
  piece.shape.mapped(p => @grid.to_room(piece.cell, p))
}

pub fn piece_number(index: Int) -> Int { index + 1 }

// Pairs each run with the number of its first tile. The cut tiles count from 1, and these follow.
pub fn Plan.numbered_runs(self) -> List<(Int, Run)> {
  var numbered = List<(Int, Run)>(), next = @cut_tiles.size + 1
  for run in @layout.runs {
    numbered.push((next, run))
    next += run.count()
  }

  numbered
}
