// Places on the site, and how they look from a vehicle that has turned.
//
// There are no floats here. Each heading comes from a right triangle with whole sides and a
// hypotenuse of 25, so a turn is exact, and nothing drifts however often a vehicle goes around.

pub const meters_per_cell = 2

// The length of every heading's vector, and the number of parts that a pose divides a cell into.
pub const fine = 25

// A square of the site's map. x runs east and y runs south.
pub data Cell { x: Int, y: Int }

// A square of a grid that's fixed to a vehicle, counted from its pivot.
pub data Square { right: Int, ahead: Int }

// Twentieths of a full turn, clockwise from north.
pub type Heading = Int where 0 <= it < 20

pub const quarter_turn = 5

// Where a vehicle's pivot is, in 25ths of a cell, and which way the vehicle faces.
pub data Pose { x: Int, y: Int, heading: Heading }

pub table Direction | dx: Int | dy: Int | heading: Heading {
  north             | 0       | -1      | 0
  east              | 1       | 0       | 5
  south             | 0       | 1       | 10
  west              | -1      | 0       | 15
}

pub fn Cell.toward(self, direction: Direction) -> Cell {
  Cell { x: @x + direction.dx, y: @y + direction.dy }
}

// The straight-line distance, in whole meters.
pub fn Cell.meters_to(self, other: Cell) -> Int {
  (dx, dy) = ((other.x - @x) * meters_per_cell, (other.y - @y) * meters_per_cell)
  (dx * dx + dy * dy).isqrt()
}

// How many columns or rows apart two cells are, whichever is more.
pub fn Cell.span_to(self, other: Cell) -> Int { max((other.x - @x).abs(), (other.y - @y).abs()) }

// They're at least `span` columns or rows apart.
pub spec fn is_apart(one: Cell, other: Cell, span: Int) -> Bool {
  (one.x - other.x).abs() >= span or (one.y - other.y).abs() >= span
}

// However the vehicle is turned, this square is no more columns or rows than this from its pivot.
// The sum covers the square's middle. A cell's middle can be 0.71 of a cell beyond that, and
// `Pose.pivot` rounds down by less than a cell. Those come to under 2, which is 1 in whole cells.
pub fn Square.reach(self) -> Int { @right.abs() + @ahead.abs() + 1 }

// How far east and south a heading points.
pub table vector(heading: Heading) -> (Int, Int) {
  0    => (0, -25)
  1    => (7, -24)
  2    => (15, -20)
  3    => (20, -15)
  4    => (24, -7)
  5    => (25, 0)
  6    => (24, 7)
  7    => (20, 15)
  8    => (15, 20)
  9    => (7, 24)
  10   => (0, 25)
  11   => (-7, 24)
  12   => (-15, 20)
  13   => (-20, 15)
  14   => (-24, 7)
  15   => (-25, 0)
  16   => (-24, -7)
  17   => (-20, -15)
  18   => (-15, -20)
  else => (-7, -24)
}

// Turns clockwise by `steps` twentieths, or the other way if it's negative.
pub fn turned(heading: Heading, steps: Int) -> Heading { (heading + steps).floor_mod(20) }

// The nearest of the eight points of the compass.
pub table compass(heading: Heading) -> Str {
  19 or 0 or 1 => "north"
  2 or 3       => "northeast"
  4..=6        => "east"
  7 or 8       => "southeast"
  9..=11       => "south"
  12 or 13     => "southwest"
  14..=16      => "west"
  else         => "northwest"
}

pub fn Pose.at(cell: Cell, heading: Heading) -> Pose {
  Pose { x: cell.x * fine, y: cell.y * fine, heading }
}

// Rounds 625ths of a cell to whole cells. 625 is odd, so there are no ties to favor one side.
fn nearest(parts: Int) -> Int { (parts + 312).floor_div(625) }

// The square of the vehicle's own grid that the middle of `cell` is in.
pub fn Pose.square_of(self, cell: Cell) -> Square {
  (east, south) = vector(@heading)
  (dx, dy) = (cell.x * fine - @x, cell.y * fine - @y)
  Square { right: nearest(dy * east - dx * south), ahead: nearest(dx * east + dy * south) }
}

// Whether the middle of `cell` is in `square`. This can't overflow, so a claim can ask it of a cell
// that the code never looks up.
pub spec fn Pose.puts(self, square: Square, cell: Cell) -> Bool {
  (east, south) = vector(@heading)
  (dx, dy) = (cell.x * 25 - @x, cell.y * 25 - @y)
  -312 <= dy * east - dx * south - 625 * square.right <= 312
    and -312 <= dx * east + dy * south - 625 * square.ahead <= 312
}

// The cell of the site that the middle of `square` is over.
pub fn Pose.cell_of(self, square: Square) -> Cell {
  (east, south) = vector(@heading)
  Cell {
    x: nearest((@x + square.ahead * east - square.right * south) * fine),
    y: nearest((@y + square.ahead * south + square.right * east) * fine),
  }
}

pub fn Pose.pivot(self) -> Cell { Cell { x: @x.floor_div(fine), y: @y.floor_div(fine) } }

// Where a vehicle is partway through a second, which may be between two headings. Its pivot is at
// (x, y), and (east, south) is one square ahead of that. All four are in `unit`ths of a cell.
pub type Passage { x: Int, y: Int, east: Int, south: Int, unit: Int }

// Each point of the vehicle has gone `part` out of `whole` of the way, in a straight line.
pub fn Passage.between(from: Pose, to: Pose, part: Int, whole: Int) -> Passage {
  (before, after, rest) = (vector(from.heading), vector(to.heading), whole - part)
  Passage {
    x: from.x * rest + to.x * part,
    y: from.y * rest + to.y * part,
    east: before.0 * rest + after.0 * part,
    south: before.1 * rest + after.1 * part,
    unit: fine * whole,
  }
}

fn rounded(parts: Int, whole: Int) -> Int { (2 * parts + whole).floor_div(2 * whole) }

pub fn Passage.square_of(self, cell: Cell) -> Square {
  (dx, dy) = (cell.x * @unit - @x, cell.y * @unit - @y)
  whole = @east * @east + @south * @south
  Square {
    right: rounded(dy * @east - dx * @south, whole),
    ahead: rounded(dx * @east + dy * @south, whole),
  }
}

pub fn Passage.cell_of(self, square: Square) -> Cell {
  Cell {
    x: rounded(@x + square.ahead * @east - square.right * @south, @unit),
    y: rounded(@y + square.ahead * @south + square.right * @east, @unit),
  }
}

// No heading stretches or shrinks what's fixed to the vehicle.
pub proof fn headings_keep_lengths(heading: Heading) {
  claim vector(heading).0 * vector(heading).0 + vector(heading).1 * vector(heading).1 == 625
}

// Take any point that's fixed to a vehicle, `ahead` and `right` of its pivot in 625ths of a cell.
// Wherever the vehicle stands and whichever way it faces, if that point is the middle of a cell,
// then the cell is looked up in the square that holds the point.
pub proof fn squares_turn_with_the_vehicle(pose: Pose, cell: Cell, right: Int, ahead: Int) {
  require (cell.x * 25 - pose.x) * 625
    == ahead * vector(pose.heading).0 - right * vector(pose.heading).1
  require (cell.y * 25 - pose.y) * 625
    == ahead * vector(pose.heading).1 + right * vector(pose.heading).0

  claim -312 <= right - 625 * pose.square_of(cell).right <= 312
  claim -312 <= ahead - 625 * pose.square_of(cell).ahead <= 312
}
