import ./drawing { Drawing }
import ./fixtures { at, yard_text }
import ./geometry { Pose }
import ./route { Route }
import ./site { Vehicle }
import ./site_file

// The yard, with a hut and a parked van, and the truck at column 5 facing east.
test "a driver sees all but his blind areas and what's behind something" {
  text = yard_text
    .replace(
      "..##................\n  ....................",
      "..##.........%......\n  .......2............",
    )
    .replace("sign 0 6 Yard", "  ....................\nvehicle 2 Van\n C+\nroute 2 north\n wait 1")
  site = site_file.parse(text)
  traffic = [Driver.new(site.vehicles[0], 5), Driver.new(site.vehicles[1], 0)]
  picture = List.filled_by(
    8,
    y => List
      .filled_by(20, x => match look(site.ground, traffic, traffic[0], at(x, y)) {
        :seen => "."
        :blind_area => "x"
        :under_vehicle => "#"
        :behind_rock => "r"
        :behind_building => "b"
        :behind_vehicle => "v"
      })
      .join(""),
  )
  expect picture == [
    "xxxx................",
    "xxxx###x............",
    "xxxx###x............",
    "xxxx###x............",
    "xxxx................",
    "..............b.....",
    ".rr...........bbb...",
    "rrr...vv........bbb.",
  ]
}

test "a driver can't see through a wall that runs at a slant" {
  site = site_file.parse("""
    site Slant
    map
      .1.#.
      ..#..
      .#@A.
      #....
    errand A Go
    vehicle 1 Van
      C
      +
    route 1 west
      wait 1
    """)
  driver = Driver.new(site.vehicles[0], 0)
  expect look(site.ground, [driver], driver, site.start) is :behind_rock
}

// A vehicle that's parked facing north.
fn parked(ground: Ground, number: Int, rows: [Text], pivot: Cell) -> Driver {
  shape = Drawing.parse(rows)
  round = Route.plan(ground, shape, Pose.at(pivot, 0), [:wait(1)])
  Driver.new(Frozen.of(Vehicle { number, name: "Van", drawing: shape, route: round }), 0)
}

type Filling = air | rock | building | vehicle

// A patch of five by five cells, which is clear wherever the cab or the trainee is.
data Patch { fillings: [Filling; 25], from: Cell, to: Cell }

fn Patch.at(self, cell: Cell) -> Filling {
  if cell == @from or cell == @to { :air } else { @fillings[5 * cell.y + cell.x] }
}

fn Patch.rows(self, symbol_for: fn(Cell) -> Text) -> List<Text> {
  List.filled_by(5, y => List.filled_by(5, x => symbol_for(at(x, y))).join(""))
}

// Both vehicles have their pivots on open ground to the south of the patch.
fn Patch.sight(self) -> Sight {
  ground = Ground.parse(
    @rows(cell => match @at(cell) {
      :rock => "#"
      :building => "%"
      :air | :vehicle => "."
    }) + List.filled(6, ".....")
  )
  viewer = parked(ground, 1, ["C", ".", ".", ".", ".", "+"], at(@from.x, @from.y + 5))
  body = @rows(cell => if @at(cell) is :vehicle { "#" } else { "." })
  other = parked(ground, 2, body + List.filled(5, ".....") + ["+C..."], at(0, 10))
  look(ground, [viewer, other], viewer, @to)
}

// Whether it's in the rectangle that has the cab and the trainee at its corners.
fn Patch.is_between(self, cell: Cell) -> Bool {
  (cell.x - @from.x) * (cell.x - @to.x) <= 0 and (cell.y - @from.y) * (cell.y - @to.y) <= 0
}

// Whether the true line from the middle of the cab's cell to the middle of hers touches this one.
fn Patch.is_on_line(self, cell: Cell) -> Bool {
  (dx, dy) = (@to.x - @from.x, @to.y - @from.y)
  @is_between(cell)
    and 2 * ((cell.x - @from.x) * dy - (cell.y - @from.y) * dx).abs() <= dx.abs() + dy.abs()
}

test "he sees only through a gap that she could walk, and is blocked only by what's on the line" (
  fillings: [Filling; 25],
) {
  cells = List.filled_by(25, index => at(index % 5, index / 5))
  for from in [at(0, 0), at(4, 1), at(2, 4)] {
    for to in cells.filter(cell => cell != from) {
      patch = Patch { fillings, from, to }
      between = cells.filter(cell => patch.is_between(cell)).map(cell => patch.at(cell))
      gaps = Ground.parse(patch.rows(cell => if patch.is_between(cell) and patch.at(cell) is :air {
        "."
      } else {
        "#"
      }))

      view = patch.sight()
      expect view is :seen
        or cells.any(cell => patch.is_on_line(cell) and patch.at(cell) is not :air)
      expect match view {
        :seen => gaps.reachable_from(from).has(to)
        :behind_rock => between.has(:rock)
        :behind_building => between.has(:building)
        :behind_vehicle => between.has(:vehicle)
        :blind_area | :under_vehicle => false
      }
    }
  }
}
