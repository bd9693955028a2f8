// The command: reads the options and the room, and prints the plan.
import cli
import io
import json
import system
import ./audit
import ./cover
import ./geometry { Point }
import ./grid { Grid }
import ./joints { Joint }
import ./json_report
import ./layout { Layout }
import ./nest
import ./options { Degrees, Position, TileSize, Turns, Width }
import ./plan { Plan, Rules }
import ./room { Room }
import ./svg_report
import ./text_report { Order }

type Format = text | json | svg
type JointEdges = any | factory

// Fits a tile grid to a room, and plans the cuts. All lengths are in millimetres.
data Options {
  // a JSON file with the room's outline and holes, or - for standard input
  room: cli.FileOrDash,
  // the tile's size, such as 600x300
  tile: TileSize,
  // the gap between tiles
  grout: Width,
  // the width that the blade destroys
  kerf: Width,
  // how far the grid is turned counterclockwise
  angle: Degrees = 0,
  // where in the room one tile has its lower left corner
  start: Position = Position { at: Point { x: 0, y: 0 } },
  // the turns that the pattern allows, such as 180 or 90,180,270
  turns: Turns = Turns { allowed: [:straight] },
  // which edges may lie at a joint that shows
  joints: JointEdges = :any,
  // how far the skirting reaches over the floor
  skirting: Width = Width { length: 0 },
  // how to print the plan
  format: Format = :text,
  // whether the text goes tile by tile, or row by row
  order: Order = :tile,
}

Options is cli.Cli {
  room as "ROOM",
  tile as "--tile WxH",
  grout as "--grout MM",
  kerf as "--kerf MM",
  angle as "--angle DEGREES",
  start as "--start X,Y",
  turns as "--turns LIST",
  joints as "--joints",
  skirting as "--skirting MM",
  format as "--format",
  order as "--order"
}

fn Options.grid(self) -> Grid {
  Grid {
    width: @tile.width,
    height: @tile.height,
    grout: @grout.length,
    degrees: @angle,
    start: @start.at,
  }
}

fn Options.joints_in(self, site: Room, laid: Layout) -> List<List<Joint>>? {
  match @joints {
    :any => none
    :factory => joints.find(site, @grid(), laid, @skirting.length)
  }
}

fn render(site: Room, nested: Plan, format: Format, order: Order) -> Text {
  match format {
    :text => text_report.render(nested, order)
    :json => json_report.render(nested)
    :svg => svg_report.render(nested, site)
  }
}

fn report_error(exit_code: u8, message: Str) -> u8 {
  io.report(exit_code, "tilenest: {system.unquoted_line(message)}")
}

fn main() -> u8 {
  // A plan is only printed if it passed both checks, for the room and the options that were read.
  claim before render(site, nested, _, _) {
    audit.is_sound(nested) and cover.is_exact(site, nested.grid, nested.layout)
  }

  claim before render(site, nested, _, _) {
    any room.parse(_) returned parsed { parsed == site }
      and any cli.read<Options>(_, _, _, _, _) returned given {
        identical(nested.grid, given.grid())
          and nested.rules.kerf == given.kerf.length
          and nested.rules.turns == given.turns.allowed
          and nested.joints == given.joints_in(site, nested.layout)
      }
  }

  claim never uses text_report.render except [render]
  claim never uses json_report.render except [render]
  claim never uses svg_report.render except [render]

  given = cli.read<Options>("tilenest") catch e { return cli.report(e) }
  text = io.reader_or_stdin(given.room.path()).read_all() catch e { return report_error(2, "{e}") }

  site = room.parse(text) catch failure {
    return match failure {
      json.Error(e) => report_error(1, "bad room: {e}")
      room.RoomError(e) => report_error(1, "bad room: {e.message()}")
    }
  }

  rules = Rules { kerf: given.kerf.length, turns: given.turns.allowed }
  laid = layout.lay_out(site, given.grid())
  nested = nest.nest(given.grid(), laid, rules, given.joints_in(site, laid))
  io.with_stdout(add => add(render(site, nested, given.format, given.order))) catch e {
    return report_error(3, "the plan is incomplete: {e}")
  }

  0
}
