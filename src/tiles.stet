// How each thing on the map looks. A tile is two columns wide, so that a cell is about square, and
// each kind has its own characters, so that the map can be read without color.
import extra/tui { Color, Style }
import ./geometry { Cell, Heading, Square, compass }
import ./ground { Terrain }
import ./site { Site, Vehicle }

pub data Tile { text: Text, style: Style }

// The colors are from the usual palette of 256.
fn tile(text: Str, color: u8, background: u8) -> Tile {
  Tile { text, style: Style { color: :numbered(color), background: :numbered(background) } }
}

fn marker(text: Str, color: u8, background: u8) -> Tile {
  Tile { text, style: Style { ..tile(text, color, background).style, bold: true } }
}

const black: u8 = 16
const white: u8 = 231
const sand: u8 = 180
const night: u8 = 236

pub fn trainee() -> Tile { marker("@@", white, 21) }

pub fn unseen_trainee() -> Tile { marker("()", white, 21) }

pub fn belief() -> Tile { marker("??", black, 226) }

// She's unseen, and he believes that she's just where she is.
pub fn believed_trainee() -> Tile { marker("(?", 226, 21) }

pub fn blind() -> Tile { tile("//", 124, 52) }

pub fn shadow() -> Tile { tile("░░", 238, 234) }

pub fn path() -> Tile { marker("<>", 230, 172) }

// The ground of a cell that the driver can't see into. Landmarks and his path still show through.
pub fn hidden(lit: Tile, cover: Tile) -> Tile {
  if lit == terrain(:open) or lit == tracks() { return cover }
  Tile {
    text: lit.text,
    style: Style {
      color: :numbered(if lit == path() { 214 } else { 242 }),
      background: cover.style.background,
    },
  }
}

pub fn errand() -> Tile { marker("**", white, 127) }

pub fn sign(text: Str) -> Tile { tile(text, 253, 238) }

pub fn tracks() -> Tile { tile(". ", 94, 137) }

pub fn terrain(kind: Terrain) -> Tile {
  match kind {
    :open => tile("  ", black, sand)
    :walkway => tile("==", 71, 28)
    :crossing => tile("▀▀", white, 242)
    :rock => tile("▓▓", 240, 95)
    :building => tile("▒▒", 67, 60)
    :outside => Tile { text: "  ", style: Style {} }
  }
}

pub fn ground(site: Site, cell: Cell) -> Tile {
  kind = site.ground.at(cell)
  if kind is :open and site.tracks.has(cell) { tracks() } else { terrain(kind) }
}

table arrow(point: Str) -> Str {
  "north"     => "↑"
  "northeast" => "↗"
  "east"      => "→"
  "southeast" => "↘"
  "south"     => "↓"
  "southwest" => "↙"
  "west"      => "←"
  else        => "↖"
}

pub fn lamps() -> Tile { marker("!!", white, 196) }

// A part of the body. The tail is dark, and its lamps are lit while the vehicle reverses.
pub fn body(vehicle: Vehicle, square: Square, is_reversing: Bool) -> Tile {
  paint = [u8(220), 208, 45][(vehicle.number - 1) % 3]
  if vehicle.drawing.body.has(Square { ..square, ahead: square.ahead - 1 }) {
    return tile("██", paint, paint)
  }

  if is_reversing { lamps() } else { tile("##", paint, night) }
}

// The cab has the vehicle's number, and the way that it faces on the screen.
pub fn cab(vehicle: Vehicle, heading: Heading) -> Tile {
  marker("{vehicle.number}{arrow(compass(heading))}", black, white)
}

pub fn Tile.pointing(self, mark: Str) -> Tile {
  Tile { ..self, text: "{@text.first_bytes(1)}{mark}" }
}

pub fn Tile.run(self) -> tui.Run { tui.Run { text: @text, style: @style } }
