// The round that a vehicle drives over and over, worked out a second at a time.
import ./drawing { Drawing }
import ./geometry { Cell, Direction, Passage, Pose, fine, quarter_turn, turned, vector }
import ./ground { Ground }

// A driver can't hear the radio over falling rock.
pub table Work | is_moving: Bool | is_noisy: Bool {
  hauling      | true            | false
  driving      | true            | false
  turning      | true            | false
  reversing    | true            | false
  loading      | false           | true
  tipping      | false           | true
  waiting      | false           | false
}

// A number of cells or seconds.
pub type Count = Int where 1 <= it <= 999

pub table Gear | sign: Int {
  forward      | 1
  reverse      | -1
}

pub table Side | sign: Int {
  left         | -1
  right        | 1
}

pub type Order =
  | straight(Gear, Count)            // one cell a second
  | haul(Count)                      // two cells a second
  | turn(Gear, Side, radius: Count)  // a quarter of a circle in five seconds
  | load(Count)
  | tip(Count)
  | wait(Count)

// One second of a route. `order` is the position of its order, `pose` is where it ends, and `swept`
// is all that the body passes over.
pub data Leg { order: Size, work: Work, pose: Pose, swept: Set<Cell> }

pub type Route { pub readonly legs: List<Leg> } where legs.size > 0

// The leg that's driven after `progress` others, however many rounds that makes.
pub fn Route.leg(self, progress: Int) -> read Leg { @legs[progress.floor_mod(@legs.size)] }

pub fn Route.passes_over(self, cell: Cell) -> Bool { @legs.any(leg => leg.swept.has(cell)) }

pub fn Route.tracks(self) -> Set<Cell> {
  claim every cell: Cell {
    result.has(cell) == any leg in @legs { leg.swept.has(cell) }
  }

  var cells = Set<Cell>()
  for leg in @legs { cells.add_all(leg.swept) }
  cells
}

// Two cells that touch at their corners, and the order that takes a vehicle between them.
pub data Gap { order: Size, sides: [Cell; 2] }

// Where a narrow body goes between two cells that aren't part of its tracks. It has to be on both
// sides of them in one second, since over several it may have gone around.
pub fn Route.gaps(self) -> List<Gap> {
  tracks = @tracks()
  var gaps = List<Gap>()
  for leg in @legs {
    for cell in leg.swept {
      for way in [Direction.west, :east] {
        sides = [cell.toward(way), cell.toward(:south)]
        if not sides.any(side => tracks.has(side))
            and leg.swept.has(cell.toward(way).toward(:south)) {
          gaps.push(Gap { order: leg.order, sides })
        }
      }
    }
  }

  gaps
}

// It never passes over a walkway, or anything solid.
pub spec fn Route.keeps_to_roads(self, ground: Ground) -> Bool {
  every leg in @legs {
    every cell in leg.swept { ground.at(cell) is :open | :crossing }
  }
}

// `order` is the position of the order that's at fault.
pub type Flaw = empty | blocked(order: Size, Cell) | not_closed(end: Pose)

fn moved(pose: Pose, cells: Int) -> Pose {
  (east, south) = vector(pose.heading)
  Pose { ..pose, x: pose.x + cells * east, y: pose.y + cells * south }
}

// The pose after `steps` twentieths of a circle, whose center is `radius` cells off to one side.
fn swung(pose: Pose, gear: Gear, side: Side, radius: Int, steps: Int) -> Pose {
  center = moved(Pose { ..pose, heading: turned(pose.heading, side.sign * quarter_turn) }, radius)
  turn = gear.sign * side.sign * steps
  rim = moved(Pose { ..center, heading: turned(center.heading, turn) }, -radius)
  Pose { ..rim, heading: turned(pose.heading, turn) }
}

// What the vehicle does in each second of an order, and where that leaves it.
fn seconds_of(order: Order, from: Pose) -> List<(Work, Pose)> {
  match order {
    :straight(gear, cells) => {
      work: Work = if gear is :forward { :driving } else { :reversing }
      List.filled_by(cells, i => (work, moved(from, gear.sign * (i + 1))))
    }
    :haul(cells) =>
      List.filled_by(cells.ceil_div(2), i => (Work.hauling, moved(from, min(2 * (i + 1), cells))))
    :turn(gear, side, radius) => {
      work: Work = if gear is :forward { :turning } else { :reversing }
      List.filled_by(quarter_turn, i => (work, swung(from, gear, side, radius, i + 1)))
    }
    :load(seconds) => List.filled(seconds, (Work.loading, from))
    :tip(seconds) => List.filled(seconds, (Work.tipping, from))
    :wait(seconds) => List.filled(seconds, (Work.waiting, from))
  }
}

// How far any square of the body goes, at most, in 25ths of a cell. In a turn, the nose of a long
// vehicle goes much farther than its pivot.
fn farthest_travel(drawing: Drawing, from: Pose, to: Pose) -> Int {
  (before, after) = (vector(from.heading), vector(to.heading))
  (east, south) = (after.0 - before.0, after.1 - before.1)
  var farthest = 0
  for square in drawing.body {
    dx = to.x - from.x + square.ahead * east - square.right * south
    dy = to.y - from.y + square.ahead * south + square.right * east
    farthest = max(farthest, dx.abs() + dy.abs())
  }

  farthest
}

// Moves the body a little at a time, so that no part of it can jump over anyone: a cell on a
// straight, and half of one in a turn, where it crosses the cells at a slant.
fn sweep(drawing: Drawing, from: Pose, to: Pose) -> Set<Cell> {
  stride = if from.heading == to.heading { fine } else { fine / 2 }
  steps = farthest_travel(drawing, from, to).ceil_div(stride)
  var cells = drawing.footprint(Passage.between(from, to, 0, 1))
  for step in 1..=steps {
    cells.add_all(drawing.footprint(Passage.between(from, to, step, steps)))
  }

  cells
}

// Where the vehicle is after the first `count` legs.
spec fn pose_after(start: Pose, legs: [Leg], count: Int) -> Pose {
  if count == 0 { start } else { legs[count - 1].pose }
}

// Each leg has all that's swept on the way from the one before it, and a vehicle that isn't said to
// be moving really stands still.
spec fn legs_follow_on(drawing: Drawing, start: Pose, legs: [Leg]) -> Bool {
  every index, leg in legs {
    identical(leg.swept, sweep(drawing, pose_after(start, legs, index), leg.pose))
      and (leg.work.is_moving or leg.pose == pose_after(start, legs, index))
  }
}

// Refuses a route that touches a walkway or anything solid, or doesn't end as it began.
pub fn Route.plan(ground: Ground, drawing: Drawing, start: Pose, orders: [Order]) -> Route {
  claim if succeeds { result.keeps_to_roads(ground) }
  claim if succeeds { legs_follow_on(drawing, start, result.legs) }
  claim if succeeds { result.legs[result.legs.size - 1].pose == start }

  var legs = List<Leg>(), here = start
  for index, order in orders {
    invariant legs_follow_on(drawing, start, legs) and here == pose_after(start, legs, legs.size)

    spec from = here
    for (work, pose) in seconds_of(order, here) {
      invariant legs_follow_on(drawing, start, legs) and here == pose_after(start, legs, legs.size)
      invariant if order is :load(_) | :tip(_) | :wait(_) { here == from }

      swept = sweep(drawing, here, pose)
      for cell in swept {
        if not ground.at(cell).is_drivable { fail Flaw.blocked(index, cell) }
      }

      legs.push(Leg { order: index, work, pose, swept })
      here = pose
    }
  }

  if legs.is_empty() { fail Flaw.empty }
  if here != start { fail Flaw.not_closed(here) }
  Route { legs }
}
