// The plan as JSON, for other programs. README.md describes the fields.
import json { Json }
import ./geometry { Point, Shape }
import ./plan { Plan, Step, piece_number }
import ./units { millimetres }

pub data Report is Json { tile_count: Int, cut_tiles: List<TileEntry>, whole_tiles: List<RunEntry> }

pub data TileEntry { tile: Int, pieces: List<PieceEntry> }

pub data PieceEntry {
  piece: Int,
  from_offcut_of: Int?,
  cuts: List<CutEntry>,
  on_tile: ShapeEntry,
  sawn_joints: List<List<(F64, F64)>>?,
  turn: Int,
  column: Int,
  row: Int,
  on_floor: ShapeEntry,
}

pub data CutEntry { path: List<(F64, F64)>, stop_short: F64?, offcut_for: Int? }

pub data ShapeEntry { outline: List<(F64, F64)>, holes: List<List<(F64, F64)>> }

pub data RunEntry { first_tile: Int, row: Int, first_column: Int, last_column: Int }

pub fn render(plan: Plan) -> Text {
  var cut_tiles = List<TileEntry>()
  for index, tile in plan.cut_tiles {
    cut_tiles.push(TileEntry {
      tile: index + 1,
      pieces: tile.steps.map(step => piece_entry(plan, step)),
    })
  }

  whole_tiles = plan.numbered_runs().map(((first_tile, run)) => RunEntry {
    first_tile,
    row: run.row,
    first_column: run.first_column,
    last_column: run.last_column,
  })

  json.encode(Report { tile_count: plan.tile_count(), cut_tiles, whole_tiles }) + "\n"
}

fn piece_entry(plan: Plan, step: Step) -> PieceEntry {
  cell = plan.layout.pieces[step.piece].cell
  sawn = plan.sawn_joints_on_tile(step).map(side => pairs([side.from, side.to]))
  PieceEntry {
    piece: piece_number(step.piece),
    from_offcut_of: step.source.map(piece => piece_number(piece)),
    cuts: step.cuts.map(cut => CutEntry {
      path: pairs(cut.path),
      stop_short: if cut.stop_short > 0 { millimetres(cut.stop_short) } else { none },
      offcut_for: cut.kept_for.map(piece => piece_number(piece)),
    }),
    on_tile: shape_entry(plan.shape_on_tile(step)),
    sawn_joints: if sawn.is_empty() { none } else { sawn },
    turn: step.placement.turn.degrees,
    column: cell.column,
    row: cell.row,
    on_floor: shape_entry(plan.shape_on_floor(step)),
  }
}

fn shape_entry(shape: Shape) -> ShapeEntry {
  ShapeEntry { outline: pairs(shape.outline), holes: shape.holes.map(hole => pairs(hole)) }
}

fn pairs(points: [Point]) -> List<(F64, F64)> {
  points.map(p => (millimetres(p.x), millimetres(p.y)))
}
