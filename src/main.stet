// The command: reads the options and the room, and prints the plan.
import cli
import io
import json
import system
import ./geometry { Point }
import ./grid { Grid }
import ./layout
import ./options { Degrees, Position, TileSize, Width }
import ./room

// Fits a tile grid to a room, and plans the cuts. All lengths are in millimetres.
data Options {
  room: cli.FileOrDash,  // a JSON file with the room's outline and holes, or - for standard input
  tile: TileSize,        // the tile's size, such as 600x300
  grout: Width,          // the gap between tiles
  angle: Degrees = 0,    // how far the grid is turned counterclockwise
  // where a tile has its lower left corner
  start: Position = Position { at: Point { x: 0, y: 0 } },
}

Options is cli.Cli {
  room as "ROOM",
  tile as "--tile WxH",
  grout as "--grout MM",
  angle as "--angle DEGREES",
  start as "--start X,Y"
}

fn Options.grid(self) -> Grid {
  Grid {
    width: @tile.width,
    height: @tile.height,
    grout: @grout.length,
    degrees: @angle,
    start: @start.at,
  }
}

fn report_error(exit_code: u8, message: Str) -> u8 {
  io.report(exit_code, "tilenest: {system.unquoted_line(message)}")
}

fn main() -> u8 {
  given = cli.read<Options>("tilenest") catch e { return cli.report(e) }
  text = io.reader_or_stdin(given.room.path()).read_all() catch e { return report_error(2, "{e}") }

  site = room.parse(text) catch failure {
    return match failure {
      json.Error(e) => report_error(1, "bad room: {e}")
      room.RoomError(e) => report_error(1, "bad room: {e.message()}")
    }
  }

  laid = layout.lay_out(site, given.grid())
  Console.print("{laid.whole_count()} whole, {laid.pieces.size} cut")
  0
}
