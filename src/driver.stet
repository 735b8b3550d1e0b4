// A driver in his cab. This module is never given the trainee's place: he has only his `News`.
import ./geometry { Cell, Direction, Pose, is_apart }
import ./ground { Ground }
import ./route { Leg }
import ./site { Vehicle }

// A vehicle's path is the ground that it will cover in this many seconds.
pub const path_seconds = 6

// How long a driver keeps track of someone that he can't see.
pub const memory_seconds = 8

pub type Call = hold | clear

// What reaches a driver in one second. A radio call says where she's standing, and a wave that he
// sees is a call to hold.
pub type News = nothing | seen(Cell) | called(Call, Cell)

pub data Belief {
  cell: Cell,
  // The way that she was walking, if he saw her take a step.
  stride: Direction? = none,
  // The seconds since he saw or heard her.
  age: Size = 0,
}

pub type Driver {
  pub readonly vehicle: Frozen<Vehicle>,
  // The leg of the route that he drove last.
  pub readonly progress: Size,
  // He spent the last second standing for her, and not on his route.
  pub readonly is_stopped: Bool = false,
  // He has acknowledged her call or her wave, and she hasn't yet called clear.
  pub readonly is_holding: Bool = false,
  // Where he thinks she is, or none if he thinks that nobody is about.
  pub readonly belief: Belief? = none,
}

pub fn Driver.new(vehicle: Frozen<Vehicle>, progress: Size) -> Driver {
  Driver { vehicle, progress }
}

pub fn Driver.leg(self) -> read Leg { @vehicle.route.leg(@progress) }

pub fn Driver.pose(self) -> Pose { @leg().pose }

pub fn Driver.cab(self) -> Cell { @pose().cell_of(@vehicle.drawing.cab) }

pub spec fn Driver.is_over(self, cell: Cell) -> Bool {
  any square in @vehicle.drawing.body { @pose().puts(square, cell) }
}

pub fn Driver.covers(self, cell: Cell) -> Bool {
  claim result == @is_over(cell)

  @vehicle.drawing.zone_at(@pose(), cell) is :body
}

// All of the vehicle is at least this many columns or rows from `cell`.
pub fn Driver.clearance(self, cell: Cell) -> Int {
  claim every covered: Cell {
    if @is_over(covered) { is_apart(cell, covered, result) }
  }

  cell.span_to(@pose().pivot()) - @vehicle.drawing.reach
}

pub fn Driver.has_moved(self) -> Bool { not @is_stopped and @leg().work.is_moving }

pub fn Driver.can_hear(self) -> Bool { @is_stopped or not @leg().work.is_noisy }

// Whether the vehicle ran over this cell in the last second.
pub fn Driver.has_hit(self, cell: Cell) -> Bool { @has_moved() and @leg().swept.has(cell) }

pub fn Driver.path_has(self, cell: Cell) -> Bool {
  claim result == any ahead in 1..=6 { @vehicle.route.leg(@progress + ahead).swept.has(cell) }

  for ahead in 1..=path_seconds {
    if @vehicle.route.leg(@progress + ahead).swept.has(cell) { return true }
  }

  false
}

fn Driver.is_due_to_move(self) -> Bool { @vehicle.route.leg(@progress + 1).work.is_moving }

fn Driver.believes_path_is_blocked(self) -> Bool {
  @belief is some(belief) and @path_has(belief.cell)
}

fn Driver.will_stop(self) -> Bool {
  @is_holding or (@is_due_to_move() and @believes_path_is_blocked())
}

pub fn Driver.will_move(self) -> Bool { @is_due_to_move() and not @will_stop() }

// The driver after a second's work. He acts on what he believed as the second began.
pub fn Driver.driven(self) -> Driver {
  // He keeps his word, and never drives over the place where he believes she is.
  claim if @is_holding {
    result.is_holding and result.pose() == @pose() and not result.has_moved()
  }

  claim if @belief is some(belief) { not result.has_hit(belief.cell) }

  // He stops for nothing else.
  claim if not @is_holding and not (@belief is some(belief) and @path_has(belief.cell)) {
    result.progress == @progress + 1 and not result.is_stopped
  }

  claim result.has_moved() == @will_move()

  // The other claims speak of moving and hitting, so these tie those words to the route.
  claim result.has_moved() == (result.progress != @progress and result.leg().work.is_moving)
  claim every cell: Cell {
    result.has_hit(cell) == (result.has_moved() and result.leg().swept.has(cell))
  }

  if @will_stop() { return Driver { ..self, is_stopped: true } }
  Driver { ..self, progress: @progress + 1, is_stopped: false }
}

fn Driver.stride_to(self, cell: Cell) -> Direction? {
  last = try @belief
  if last.age > 0 { return none }
  Direction.all.first_where(direction => last.cell.toward(direction) == cell)
}

// With no news, he supposes that she carried on as she was going, until something was in her way.
// In the end he supposes that she has left, unless he has a reason to wait for her.
fn Driver.guess(self, ground: Ground) -> Belief? {
  last = try @belief
  older = Belief { ..last, age: last.age + 1 }
  if older.age > memory_seconds {
    return if @is_holding or @path_has(last.cell) { older } else { none }
  }

  next = last.cell.toward(last.stride else return older)
  if ground.at(next).is_walkable and not @covers(next) {
    Belief { ..older, cell: next }
  } else {
    older
  }
}

pub fn Driver.told(self, news: News, ground: Ground) -> Driver {
  claim result.progress == @progress
    and result.is_stopped == @is_stopped
    and identical(result.vehicle, @vehicle)

  // He believes his eyes and ears, and only being `called` starts or ends a hold.
  claim if news is :seen(cell) | :called(_, cell) {
    result.belief is some(belief) and belief.cell == cell and belief.age == 0
  }

  // She stands still to call, so he doesn't suppose that she's walking.
  claim if news is :called(_, _) { result.belief?.stride is none }

  // With no news, he never dreams her up, and moves her only by the stride that he saw.
  claim if news is :nothing and result.belief is some(guessed) {
    @belief is some(last)
      and guessed.age == last.age + 1
      and guessed.stride == last.stride
      and (guessed.cell == last.cell
        or (last.stride is some(way) and guessed.cell == last.cell.toward(way)))
  }

  // Guessing never tells him anything: with no news, he knows of no place that he didn't before.
  claim if news is :nothing {
    every cell: Cell {
      if result.knows(cell) { @knows(cell) and @is_holding }
    }
  }

  // He keeps her in mind for 8 seconds, and for as long as he's holding or she may be in his path.
  claim if news is :nothing and @belief is some(last) {
    (result.belief is not none) == (last.age < 8 or @is_holding or @path_has(last.cell))
  }

  claim result.is_holding == if news is :called(call, _) { call is :hold } else { @is_holding }

  match news {
    :nothing => Driver { ..self, belief: @guess(ground) }
    :seen(cell) => Driver { ..self, belief: Belief { cell, stride: @stride_to(cell) } }
    :called(call, cell) => Driver { ..self, belief: Belief { cell }, is_holding: call is :hold }
  }
}

// Whether he knows that she's at `cell`. A guess that happens to be right doesn't count. While he
// holds for her, he goes on knowing where she was standing, but not where she has walked to.
pub fn Driver.knows(self, cell: Cell) -> Bool {
  @belief is some(belief)
    and belief.cell == cell
    and (belief.age == 0 or (@is_holding and belief.stride is none))
}
