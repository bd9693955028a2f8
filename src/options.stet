// The values that the command's options take.
import ./geometry { Point }
import ./grid { Gap, TileSide }
import ./placement { Turn }
import ./units { micrometres, millimetres }

pub data TileSize { width: TileSide, height: TileSide }

pub TileSize is Shown {
  fn text(self) -> Text { "{millimetres(@width)}x{millimetres(@height)}" }
}

pub TileSize is FromText {
  misfit = "must be WIDTHxHEIGHT, each from 1 to 100000 mm"

  fn read(text: Str) -> TileSize? {
    (width, height) = text.cut('x')
    TileSize {
      width: try TileSide.of(try read_length(width)),
      height: try TileSide.of(try read_length(try height)),
    }
  }
}

pub data Width { length: Gap }

pub Width is Shown {
  fn text(self) -> Text { "{millimetres(@length)}" }
}

pub Width is FromText {
  misfit = "must be from 0 to 100000 mm"

  fn read(text: Str) -> Width? { Width { length: try Gap.of(try read_length(text)) } }
}

pub data Position { at: Point }

pub Position is Shown {
  fn text(self) -> Text { "{millimetres(@at.x)},{millimetres(@at.y)}" }
}

pub Position is FromText {
  misfit = "must be X,Y in mm, each within 10 km of 0"

  fn read(text: Str) -> Position? {
    (x, y) = text.cut(',')
    Position { at: Point { x: try read_length(x), y: try read_length(try y) } }
  }
}

pub data Turns { allowed: List<Turn> }

pub Turns is Shown {
  fn text(self) -> Text { @allowed.map(turn => "{turn.degrees}").join(",") }
}

pub Turns is FromText {
  misfit = "must list some of 0, 90, 180 and 270, such as 90,180,270"

  fn read(text: Str) -> Turns? {
    var allowed = List<Turn>()
    for word in text.split(',') {
      degrees = try word.trim().to_int()
      allowed.push_unique(try Turn.all.first_where(turn => turn.degrees == degrees))
    }

    Turns { allowed }
  }
}

pub type Degrees = F64 where it.is_finite(), "must be a number of degrees"

fn read_length(text: Str) -> Int? { micrometres(try text.trim().to_float()) }
