// What a driver can see from his cab.
import ./driver { Driver }
import ./geometry { Cell, is_apart }
import ./ground { Ground }

pub table Sight   | phrase: Str {
  seen            | "in plain view"
  blind_area      | "in a blind area"
  under_vehicle   | "under his vehicle"
  behind_rock     | "behind the rock"
  behind_building | "behind a building"
  behind_vehicle  | "behind another vehicle"
}

// `part` out of `whole` of the way from one number to another, to the nearest.
fn between(from: Int, to: Int, part: Int, whole: Int) -> Int {
  claim if whole > 0 {
    -whole < 2 * ((result - from) * whole - (to - from) * part) <= whole
  }

  from + (2 * (to - from) * part + whole).floor_div(2 * whole)
}

// The cells that a straight line crosses, one for each row or column. Step 0 is `from`.
fn line_cell(from: Cell, to: Cell, step: Int, steps: Int) -> Cell {
  Cell { x: between(from.x, to.x, step, steps), y: between(from.y, to.y, step, steps) }
}

// `here` and `next` are what `between` gives for two parts in a row.
proof fn moves_by_one_at_most(from: Int, to: Int, part: Int, whole: Int, here: Int, next: Int) {
  require whole > 0 and -whole <= to - from <= whole
  require -whole < 2 * ((here - from) * whole - (to - from) * part) <= whole
  require -whole < 2 * ((next - from) * whole - (to - from) * (part + 1)) <= whole

  claim -1 <= next - here <= 1
}

// Each cell of a line touches the next, at a side or a corner.
proof fn line_has_no_gaps(from: Cell, to: Cell, step: Int, steps: Int, cell: Cell, next: Cell) {
  require steps > 0 and not is_apart(from, to, steps + 1)
  require cell == line_cell(from, to, step, steps) and next == line_cell(from, to, step + 1, steps)

  claim not is_apart(cell, next, 2)

  // The same reason holds for the column and for the row.
  moves_by_one_at_most(from.x, to.x, step, steps, cell.x, next.x)
  moves_by_one_at_most(from.y, to.y, step, steps, cell.y, next.y)
}

spec fn blocks_view(ground: Ground, traffic: [Driver], viewer: Driver, cell: Cell) -> Bool {
  ground.at(cell) is :rock | :building or any other in traffic {
    other.vehicle.number != viewer.vehicle.number and other.is_over(cell)
  }
}

// A diagonal step from `last` to `next` would go between two obstacles that touch at their corners.
spec fn is_pinched(
  ground: Ground,
  traffic: [Driver],
  viewer: Driver,
  last: Cell,
  next: Cell,
) -> Bool {
  last.x != next.x
    and last.y != next.y
    and blocks_view(ground, traffic, viewer, Cell { x: last.x, y: next.y })
    and blocks_view(ground, traffic, viewer, Cell { x: next.x, y: last.y })
}

// No rock, building or other vehicle is on the line from his cab, however long that is.
pub spec fn has_clear_line(ground: Ground, traffic: [Driver], viewer: Driver, to: Cell) -> Bool {
  from = viewer.cab()
  steps = max((to.x - from.x).abs(), (to.y - from.y).abs())
  every step in 0..steps {
    (step == 0 or not blocks_view(ground, traffic, viewer, line_cell(from, to, step, steps)))
      and not is_pinched(
        ground,
        traffic,
        viewer,
        line_cell(from, to, step, steps),
        line_cell(from, to, step + 1, steps),
      )
  }
}

// What would block his view in this cell. His own vehicle doesn't, since his drawing allows for it.
fn obstacle_in(ground: Ground, traffic: [Driver], viewer: Driver, cell: Cell) -> Sight? {
  claim (result is not none) == blocks_view(ground, traffic, viewer, cell)
  claim result is none or result is :behind_rock | :behind_building | :behind_vehicle

  if ground.at(cell) is :rock { return :behind_rock }
  if ground.at(cell) is :building { return :behind_building }
  if traffic.any(other => other.vehicle.number != viewer.vehicle.number and other.covers(cell)) {
    return :behind_vehicle
  }

  none
}

// What would block his view on one step of a line. The first step starts in his cab, where nothing
// can.
fn obstacle_on_step(
  ground: Ground,
  traffic: [Driver],
  viewer: Driver,
  cell: Cell,
  next: Cell,
  is_first: Bool,
) -> Sight? {
  claim (result is not none)
    == ((not is_first and blocks_view(ground, traffic, viewer, cell))
      or is_pinched(ground, traffic, viewer, cell, next))
  claim result is none or result is :behind_rock | :behind_building | :behind_vehicle

  if not is_first and obstacle_in(ground, traffic, viewer, cell) is some(obstacle) {
    return obstacle
  }

  if cell.x == next.x or cell.y == next.y { return none }

  // A wall that runs at a slant has no gaps between its cells' corners.
  beside = try obstacle_in(ground, traffic, viewer, Cell { x: cell.x, y: next.y })
  if obstacle_in(ground, traffic, viewer, Cell { x: next.x, y: cell.y }) is none {
    none
  } else {
    beside
  }
}

// Every vehicle but the viewer's is at least `clearance` columns or rows from `cell`.
spec fn is_clear_around(cell: Cell, clearance: Int, traffic: [Driver], viewer: Driver) -> Bool {
  every other in traffic {
    if other.vehicle.number != viewer.vehicle.number {
      every covered: Cell {
        if other.is_over(covered) { is_apart(cell, covered, clearance) }
      }
    }
  }
}

fn clearance_at(cell: Cell, traffic: [Driver], viewer: Driver) -> Int {
  claim is_clear_around(cell, result, traffic, viewer)

  var clearance = Int.max_value()
  for other in traffic {
    if other.vehicle.number != viewer.vehicle.number {
      clearance = min(clearance, other.clearance(cell))
    }
  }

  clearance
}

// A step looks only at the cell that it starts from, and at cells that are 1 from that.
fn is_in_reach_of_step(clearance: Int) -> Bool { clearance <= 1 }

// If no vehicle is in reach, a step finds the same obstacles without looking for any.
proof fn far_traffic_blocks_nothing(
  ground: Ground,
  traffic: [Driver],
  viewer: Driver,
  cell: Cell,
  next: Cell,
  clearance: Int,
) {
  require not is_apart(cell, next, 2) and is_clear_around(cell, clearance, traffic, viewer)

  claim if clearance > 1 {
    blocks_view(ground, [], viewer, cell) == blocks_view(ground, traffic, viewer, cell)
      and is_pinched(ground, [], viewer, cell, next)
        == is_pinched(ground, traffic, viewer, cell, next)
  }
}

// The first thing that's in the way.
//
// The replay follows a line to every cell on the screen, so it can't afford to look for the
// vehicles in every cell of each. A step brings the line at most one cell nearer to them, so it
// counts down their clearance, and measures that again only when they may be in reach.
fn along_line(ground: Ground, traffic: [Driver], viewer: Driver, to: Cell) -> Sight {
  claim (result is :seen) == has_clear_line(ground, traffic, viewer, to)

  from = viewer.cab()
  steps = from.span_to(to)
  if steps == 0 { return :seen }
  var cell = line_cell(from, to, 0, steps), clearance = 0
  for step in 0..steps {
    invariant cell == line_cell(from, to, step, steps)
    invariant clearance <= 1 or is_clear_around(cell, clearance, traffic, viewer)

    next = line_cell(from, to, step + 1, steps)
    if is_in_reach_of_step(clearance) { clearance = clearance_at(cell, traffic, viewer) }
    near: [Driver] = if is_in_reach_of_step(clearance) { traffic } else { [] }

    proof line_has_no_gaps(from, to, step, steps, cell, next)
    proof far_traffic_blocks_nothing(ground, traffic, viewer, cell, next, clearance)

    if obstacle_on_step(ground, near, viewer, cell, next, step == 0) is some(obstacle) {
      return obstacle
    }

    (cell, clearance) = (next, clearance - 1)
  }

  :seen
}

// Whether `viewer` would see someone at `cell`. `traffic` is every driver on the site.
pub fn look(ground: Ground, traffic: [Driver], viewer: Driver, cell: Cell) -> Sight {
  // He never sees into a square that was drawn as blind, and nowhere else is called a blind area.
  claim (result is :blind_area) == viewer.vehicle.drawing.is_blind(viewer.pose().square_of(cell))

  // Anywhere else but under his own vehicle, he sees her unless something is in the way.
  claim (result is :seen)
    == (not viewer.vehicle.drawing.is_blind(viewer.pose().square_of(cell))
      and not viewer.covers(cell)
      and has_clear_line(ground, traffic, viewer, cell))

  if viewer.vehicle.drawing.is_blind(viewer.pose().square_of(cell)) { return :blind_area }
  if viewer.covers(cell) { return :under_vehicle }
  along_line(ground, traffic, viewer, cell)
}
