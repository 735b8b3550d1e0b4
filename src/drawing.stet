// The instructor's drawing of a vehicle and its blind areas.
//
// It's drawn once, facing up, and is never turned. A cell of the site is looked up in it through
// the vehicle's pose, so the body and the blind areas can't turn apart.
import ./geometry { Cell, Passage, Pose, Square }

// What a square of the drawing is.
pub type Zone = clear | blind | body

pub table Flaw   | message: Str {
  unknown_symbol | "a drawing may only have . x # C and +"
  ragged         | "every row of a drawing has to be the same width"
  not_one_cab    | "a drawing needs exactly one C, for the cab"
  not_one_pivot  | "a drawing needs exactly one +, for the point that the vehicle turns about"
}

pub type Drawing {
  // What was drawn as blind, and as part of the vehicle.
  pub readonly blind: Set<Square>,
  pub readonly body: Set<Square>,
  pub readonly cab: Square,
  // The corners of the paper.
  pub readonly front_left: Square,
  pub readonly back_right: Square,
  // How many columns or rows from the pivot the body can be, at most.
  pub readonly reach: Int,
}
  claim every square in @body { square.reach() <= @reach }

// The column and row of each copy of a letter.
pub fn places_of(rows: [Text], letter: u8) -> List<Cell> {
  var places = List<Cell>()
  for y, row in rows {
    for x, byte in row.bytes {
      if byte == letter { places.push(Cell { x, y }) }
    }
  }

  places
}

fn square_from(pivot: Cell, place: Cell) -> Square {
  Square { right: place.x - pivot.x, ahead: pivot.y - place.y }
}

pub fn Drawing.parse(rows: [Text]) -> Drawing {
  if rows.any(row => row.bytes.any(byte => byte is not '.' | 'x' | '#' | 'C' | '+')) {
    fail Flaw.unknown_symbol
  }

  if rows.any(row => row.size != rows[0].size) { fail Flaw.ragged }
  [cab] = places_of(rows, 'C') else fail Flaw.not_one_cab
  [pivot] = places_of(rows, '+') else fail Flaw.not_one_pivot

  body = (places_of(rows, '#') + [cab, pivot]).map(place => square_from(pivot, place))
  Drawing {
    blind: Set.of(places_of(rows, 'x').map(place => square_from(pivot, place))),
    body: Set.of(body),
    cab: square_from(pivot, cab),
    front_left: square_from(pivot, Cell { x: 0, y: 0 }),
    back_right: square_from(pivot, Cell { x: rows[0].size - 1, y: rows.size - 1 }),
    reach: body.map(square => square.reach()).max() else panic("it has a cab"),
  }
}

// A blind area that reaches the edge of the paper carries on outward, so a square that's off the
// paper is as blind as the nearest one on it.
pub fn Drawing.is_blind(self, square: Square) -> Bool {
  @blind.has(Square {
    right: max(@front_left.right, min(square.right, @back_right.right)),
    ahead: max(@back_right.ahead, min(square.ahead, @front_left.ahead)),
  })
}

pub fn Drawing.zone(self, square: Square) -> Zone {
  if @body.has(square) { :body } else if @is_blind(square) { :blind } else { :clear }
}

// What the drawing says of a cell of the site, when the vehicle stands at `pose`.
pub fn Drawing.zone_at(self, pose: Pose, cell: Cell) -> Zone { @zone(pose.square_of(cell)) }

// The cells that the body covers.
pub fn Drawing.footprint(self, passage: Passage) -> Set<Cell> {
  var cells = Set<Cell>()
  for square in @body {
    // A turned square can hold the middle of its own cell or of a neighbor.
    middle = passage.cell_of(square)
    for y in middle.y - 1..=middle.y + 1 {
      for x in middle.x - 1..=middle.x + 1 {
        if passage.square_of(Cell { x, y }) == square { _ = cells.add(Cell { x, y }) }
      }
    }
  }

  cells
}
