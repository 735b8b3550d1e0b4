// The parts of the site that don't move.
import ./geometry { Cell, Direction }

pub table Terrain | is_walkable: Bool | is_drivable: Bool {
  open            | true              | true
  walkway         | true              | false
  crossing        | true              | true
  rock            | false             | false
  building        | false             | false
  outside         | false             | false
}

pub type Ground { rows: List<List<Terrain>> }

// A letter is an errand's spot, @ is where the trainee starts, and a digit is where a vehicle does.
table terrain_for(symbol: u8) -> Terrain? {
  '.' or '1'..='9'        => :open
  '=' or '@' or 'A'..='Z' => :walkway
  ':'                     => :crossing
  '#'                     => :rock
  '%'                     => :building
  else                    => none
}

pub data UnknownSymbol { cell: Cell }

pub fn Ground.parse(lines: [Text]) -> Ground {
  var rows = List<List<Terrain>>()
  for y, line in lines {
    var row = List<Terrain>()
    for x, symbol in line.bytes {
      row.push(terrain_for(symbol) else fail UnknownSymbol { cell: Cell { x, y } })
    }

    rows.push(row)
  }

  Ground { rows }
}

pub fn Ground.height(self) -> Int { @rows.size }

pub fn Ground.width(self) -> Int { @rows.map(row => row.size).max() else 0 }

pub fn Ground.at(self, cell: Cell) -> Terrain {
  row = @rows.get(cell.y) else return :outside
  row.get(cell.x) else :outside
}

// Every cell that someone on foot can get to.
pub fn Ground.reachable_from(self, start: Cell) -> Set<Cell> {
  var reached = Set.of([start]), pending: List<Cell> = [start]
  while pending.pop() is some(cell) {
    for direction in Direction.all {
      next = cell.toward(direction)
      if @at(next).is_walkable and reached.add(next) { pending.push(next) }
    }
  }

  reached
}

test "the map's symbols are read, and all around it is outside" {
  ground = Ground.parse([".=:", "#%A1"])
  expect (ground.width(), ground.height()) == (4, 2)
  expect ground.rows == [[:open, :walkway, :crossing], [:rock, :building, :walkway, :open]]
  expect ground.at(Cell { x: 2, y: 0 }) == :crossing
  expect ground.at(each(Cell { x: -1, y: 0 }, Cell { x: 3, y: 0 }, Cell { x: 0, y: 2 })) == :outside
}

expect Ground.parse(["@Z9"]).rows == [[:walkway, :walkway, :open]]
expect Terrain.all.filter(kind => kind.is_walkable) == [:open, :walkway, :crossing]
expect Ground.parse(["..", ".?"]) fails UnknownSymbol { cell: Cell { x: 1, y: 1 } }
