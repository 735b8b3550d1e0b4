// What a driver can see from his cab.
import ./driver { Driver }
import ./geometry { Cell }
import ./ground { Ground }

pub table Sight   | phrase: Str {
  seen            | "in plain view"
  blind_area      | "in a blind area"
  behind_rock     | "behind the rock"
  behind_building | "behind a building"
  behind_vehicle  | "behind another vehicle"
}

// `part` out of `whole` of the way from one number to another, to the nearest.
fn between(from: Int, to: Int, part: Int, whole: Int) -> Int {
  from + (2 * (to - from) * part + whole).floor_div(2 * whole)
}

// The first thing that's in the way. His own vehicle isn't, since his drawing allows for that.
fn along_line(ground: Ground, traffic: [Driver], viewer: Driver, to: Cell) -> Sight {
  from = viewer.cab()
  steps = max((to.x - from.x).abs(), (to.y - from.y).abs())
  for step in 1..steps {
    cell = Cell { x: between(from.x, to.x, step, steps), y: between(from.y, to.y, step, steps) }
    if ground.at(cell) is :rock { return :behind_rock }
    if ground.at(cell) is :building { return :behind_building }
    if traffic.any(other => other.vehicle.number != viewer.vehicle.number and other.covers(cell)) {
      return :behind_vehicle
    }
  }

  :seen
}

// Whether `viewer` would see someone at `cell`. `traffic` is every driver on the site.
pub fn look(ground: Ground, traffic: [Driver], viewer: Driver, cell: Cell) -> Sight {
  // He never sees into a square that was drawn as blind.
  claim if viewer.vehicle.drawing.is_blind(viewer.pose().square_of(cell)) { result is :blind_area }

  if viewer.vehicle.drawing.mark_at(viewer.pose(), cell) is not :clear { return :blind_area }
  along_line(ground, traffic, viewer, cell)
}
