// Phrases that several screens use.
import ./driver { Driver }
import ./geometry { Cell }
import ./walk { Walk }

pub fn clock(second: Int) -> Text { "{second / 60}:{(second % 60).zero_pad(2)}" }

// How far `to` is from `from`, and which way, as in "12 m northwest".
pub fn bearing(from: Cell, to: Cell) -> Text {
  (dx, dy) = (to.x - from.x, to.y - from.y)
  north_south = if 2 * dy.abs() < dx.abs() or dy == 0 {
    ""
  } else if dy < 0 {
    "north"
  } else {
    "south"
  }

  east_west = if 2 * dx.abs() < dy.abs() or dx == 0 { "" } else if dx < 0 { "west" } else { "east" }
  if from == to { "here" } else { "{from.meters_to(to)} m {north_south}{east_west}" }
}

pub fn activity(driver: Driver) -> Str {
  if driver.is_stopped { "stopped" } else { driver.leg().work.name }
}

// How the walk ended, or none if it hasn't.
pub fn ending(taken: Walk) -> Text? {
  match try taken.outcome {
    :finished => "You finished your errands."
    :abandoned => "You ended the walk."
    :struck => {
      driver = taken.now().struck_by() else panic("the walk ended with an accident")
      "You were struck by {driver.vehicle.title()}."
    }
  }
}

expect clock(605) == "10:05"
expect bearing(Cell { x: 5, y: 5 }, Cell { x: 2, y: 1 }) == "10 m northwest"
expect bearing(Cell { x: 5, y: 5 }, Cell { x: 15, y: 6 }) == "20 m east"
expect bearing(Cell { x: 5, y: 5 }, Cell { x: 5, y: 6 }) == "2 m south"
