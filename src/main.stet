// The command: reads the options and the room, and prints the plan.
import cli
import io
import json
import system
import ./room
import ./units

// Fits a tile grid to a room, and plans the cuts. All lengths are in millimetres.
data Options {
  room: cli.FileOrDash,  // a JSON file with the room's outline and holes, or - for standard input
}

Options is cli.Cli { room as "ROOM" }

fn report_error(exit_code: u8, message: Str) -> u8 {
  io.report(exit_code, "tilenest: {system.unquoted_line(message)}")
}

fn main() -> u8 {
  options = cli.read<Options>("tilenest") catch e { return cli.report(e) }
  text = io.reader_or_stdin(options.room.path()).read_all() catch e {
    return report_error(2, "{e}")
  }

  site = room.parse(text) catch failure {
    return match failure {
      json.Error(e) => report_error(1, "bad room: {e}")
      room.RoomError(e) => report_error(1, "bad room: {e.message()}")
    }
  }

  Console.print("Floor: {units.square_metres(site.floor.twice_area()).to_fixed(2)} m²")
  0
}
