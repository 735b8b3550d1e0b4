// What a driver can see from his cab.
import ./driver { Driver }
import ./geometry { Cell }
import ./ground { Ground }

pub table Sight   | phrase: Str {
  seen            | "in plain view"
  blind_area      | "in a blind area"
  under_vehicle   | "under his vehicle"
  behind_rock     | "behind the rock"
  behind_building | "behind a building"
  behind_vehicle  | "behind another vehicle"
}

// `part` out of `whole` of the way from one number to another, to the nearest.
fn between(from: Int, to: Int, part: Int, whole: Int) -> Int {
  claim if whole > 0 {
    -whole < 2 * ((result - from) * whole - (to - from) * part) <= whole
  }

  from + (2 * (to - from) * part + whole).floor_div(2 * whole)
}

// The cells that a straight line crosses, one for each row or column, without its two ends.
fn line_cell(from: Cell, to: Cell, step: Int, steps: Int) -> Cell {
  Cell { x: between(from.x, to.x, step, steps), y: between(from.y, to.y, step, steps) }
}

spec fn blocks_view(ground: Ground, traffic: [Driver], viewer: Driver, cell: Cell) -> Bool {
  ground.at(cell) is :rock | :building or any other in traffic {
    other.vehicle.number != viewer.vehicle.number and other.covers(cell)
  }
}

// No rock, building or other vehicle is on the line from his cab, however long that is.
pub spec fn has_clear_line(ground: Ground, traffic: [Driver], viewer: Driver, to: Cell) -> Bool {
  from = viewer.cab()
  steps = max((to.x - from.x).abs(), (to.y - from.y).abs())
  every step in 1..steps {
    not blocks_view(ground, traffic, viewer, line_cell(from, to, step, steps))
  }
}

// The first thing that's in the way. His own vehicle isn't, since his drawing allows for that.
fn along_line(ground: Ground, traffic: [Driver], viewer: Driver, to: Cell) -> Sight {
  claim (result is :seen) == has_clear_line(ground, traffic, viewer, to)

  from = viewer.cab()
  steps = max((to.x - from.x).abs(), (to.y - from.y).abs())
  for step in 1..steps {
    cell = line_cell(from, to, step, steps)
    if ground.at(cell) is :rock { return :behind_rock }
    if ground.at(cell) is :building { return :behind_building }
    if traffic.any(other => other.vehicle.number != viewer.vehicle.number and other.covers(cell)) {
      return :behind_vehicle
    }
  }

  :seen
}

// Whether `viewer` would see someone at `cell`. `traffic` is every driver on the site.
pub fn look(ground: Ground, traffic: [Driver], viewer: Driver, cell: Cell) -> Sight {
  // He never sees into a square that was drawn as blind, and nowhere else is called a blind area.
  claim (result is :blind_area) == viewer.vehicle.drawing.is_blind(viewer.pose().square_of(cell))

  // Anywhere else but under his own vehicle, he sees her unless something is in the way.
  claim (result is :seen)
    == (not viewer.vehicle.drawing.is_blind(viewer.pose().square_of(cell))
      and not viewer.covers(cell)
      and has_clear_line(ground, traffic, viewer, cell))

  if viewer.vehicle.drawing.is_blind(viewer.pose().square_of(cell)) { return :blind_area }
  if viewer.covers(cell) { return :under_vehicle }
  along_line(ground, traffic, viewer, cell)
}
