// The rules that must always hold, tried on whole walks around the built-in quarry.
import ./driver { Driver }
import ./geometry { Cell, Direction, Pose }
import ./review { path_steps }
import ./scene { Action }
import ./sight
import ./walk { Instant, Walk }

test "the built-in site has no mistakes" {
  expect load().vehicles.map(vehicle => vehicle.title())
    == ["Haul truck 1", "Loader 2", "Dump truck 3"]
}

type Number = Int where 1 <= it <= 3
type Times = Int where 1 <= it <= 12
type Move = go(Direction, Times) | stand(Times) | call(Number) | wave

// She starts from the edge of one of the three roads, since few random walks would find them.
fn wander(road: Number, attempt: u8, moves: [Move]) -> Walk {
  var site = load()
  site.start = [Cell { x: 17, y: 7 }, Cell { x: 8, y: 10 }, Cell { x: 30, y: 10 }][road - 1]
  var taken = Walk.new(Frozen.of(site), attempt)
  opening = [Move.go(if road == 1 { :north } else { :south }, 3)]
  for move in (copy opening[..]) + moves.first_items(25) {
    (action, times) = match move {
      :go(direction, count) => (Action.step(direction), count)
      :stand(count) => (Action.wait, count)
      :call(number) => (Action.radio(number), 1)
      :wave => (Action.wave, 1)
    }

    for _ in 0..times {
      taken.act(action) catch _ { break }
    }
  }

  taken
}

test "a driver does the same if he's given only what he saw and answered" (
  road: Number,
  attempt: u8,
  moves: List<Move>,
) {
  taken = wander(road, attempt, moves)
  for index, first in taken.scenes[0].cabs {
    var alone = first.driver
    for scene in taken.scenes[1..] {
      cab = scene.cabs[index]
      news: driver.News = if cab.reply is :radio {
        :called(if alone.is_holding { :clear } else { :hold }, scene.trainee)
      } else if cab.sight is :seen {
        if cab.reply is :lights { :called(:hold, scene.trainee) } else { :seen(scene.trainee) }
      } else {
        :nothing
      }

      alone = alone.driven().told(news, taken.site.ground)
      expect (alone.progress, alone.belief) == (cab.driver.progress, cab.driver.belief)
    }
  }
}

test "a driver who has flashed his lights doesn't move until she calls his number" (
  road: Number,
  attempt: u8,
  moves: List<Move>,
) {
  taken = wander(road, attempt, moves)
  var promised = Map<Int, Pose>()
  for second, event in taken.events {
    for cab in taken.scenes[second + 1].cabs {
      number = cab.driver.vehicle.number
      if promised.get(number) is some(pose) { expect cab.driver.pose() == pose }
      if cab.reply is :lights { promised[number] = cab.driver.pose() }
      if event == :act(:radio(number)) { _ = promised.swap_remove(number) }
    }
  }
}

test "a step is listed if the truck would have hit her within six seconds, had nobody braked" (
  road: Number,
  attempt: u8,
  moves: List<Move>,
) {
  taken = wander(road, attempt, moves)
  listed = path_steps(taken.scenes)
  for second in 1..taken.scenes.size {
    (before, scene) = (taken.scenes[second - 1], taken.scenes[second])
    for index, cab in scene.cabs {
      if cab.driver.pose() == before.cabs[index].driver.pose() { continue }
      for ahead in 0..=6 {
        if Driver.new(cab.driver.vehicle, cab.driver.progress + ahead).covers(scene.trainee) {
          expect listed.has(Instant { second, cab: index })
        }
      }
    }
  }
}

test "she's never under a vehicle without an accident, nor hurt on a walkway" (
  road: Number,
  attempt: u8,
  moves: List<Move>,
) {
  taken = wander(road, attempt, moves)
  for second, scene in taken.scenes {
    if scene.cabs.any(cab => cab.driver.covers(scene.trainee)) {
      expect second == taken.second() and taken.outcome == :struck
    }
  }

  if taken.outcome == :struck {
    expect taken.site.ground.at(taken.now().trainee) is :open | :crossing
  }
}

// The symbol that the file has under a cell, worked out by trigonometry.
fn symbol_in_file(number: Int, pose: Pose, cell: Cell) -> u8 {
  (_, some(below)) = source.cut_text("\nvehicle {number} ") else panic("no such vehicle")
  rows = below.cut_text("\n\n").0.lines()[1..].map(row => row.trim())
  pivot_row = rows.find_where(row => row.contains("+")) else panic("no pivot")
  pivot_column = rows[pivot_row].find('+') else panic("no pivot")

  (east, south) = geometry.vector(pose.heading)
  angle = F64(east).atan2(F64(-south))
  (dx, dy) = (F64(cell.x) - F64(pose.x) / 25.0, F64(cell.y) - F64(pose.y) / 25.0)
  column = (dx * angle.cos() + dy * angle.sin() + F64(pivot_column)).round()
  row = (dy * angle.cos() - dx * angle.sin() + F64(pivot_row)).round()
  rows[row.to_int_clamped(0, rows.size - 1)][column.to_int_clamped(0, rows[0].size - 1)]
}

test "all along each route, a driver is blind just where the file says" {
  site = load()
  vehicle = site.vehicles[each(0..3)]
  for progress, leg in vehicle.route.legs {
    if not leg.work.is_moving { continue }
    viewer = Driver.new(vehicle, progress)
    for y in 0..18 {
      for x in y % 3..40 by 3 {
        cell = Cell { x, y }
        view = sight.look(site.ground, [viewer], viewer, cell)
        symbol = symbol_in_file(vehicle.number, leg.pose, cell)
        expect (view is :blind_area) == (symbol == 'x')
        expect (view is :under_vehicle) == (symbol is '#' | 'C' | '+')
      }
    }
  }
}

// The first step of a shortest way to her errand, around the vehicles.
fn way_to_errand(taken: Walk) -> Direction {
  now = taken.now()
  goal = taken.errand()?.spot else panic("there's no errand left")
  var queue: List<Cell> = [goal], next = 0
  var reached = Set.of([goal])
  loop {
    cell = queue[next]
    next += 1
    for direction in Direction.all {
      from = Cell { x: cell.x - direction.dx, y: cell.y - direction.dy }
      if from == now.trainee { return direction }
      if taken.site.ground.at(from).is_walkable
          and not now.cabs.any(cab => cab.driver.covers(from))
          and reached.add(from) {
        queue.push(from)
      }
    }
  }
}

test "a trainee who gets every driver's acknowledgment finishes with no step in a path" {
  var taken = Walk.new(Frozen.of(load()), each(0..6))
  for index, vehicle in load().vehicles {
    while not taken.now().cabs[index].driver.is_holding { taken.act(:radio(vehicle.number)) }
  }

  while taken.outcome is none { taken.act(:step(way_to_errand(taken))) }
  expect taken.outcome == :finished and path_steps(taken.scenes).is_empty()
}
