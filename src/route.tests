import ./geometry { Direction }

fn facing(direction: Direction, x: Int, y: Int) -> Pose {
  Pose.at(Cell { x, y }, direction.heading)
}

// A cart, two cells long, starts at (5, 5) facing east. The east edge is a walkway.
fn plan(orders: [Order]) -> Route {
  ground = Ground.parse(List.filled(14, "..............="))
  Route.plan(ground, Drawing.parse(["C", "+"]), facing(:east, 5, 5), orders)
}

fn end_of(order: Order) -> Pose? { seconds_of(order, facing(:east, 5, 5)).last()?.1 }

test "a turn ends on a whole cell, a quarter of the way around" {
  expect end_of(:turn(:forward, :right, 3)) == facing(:south, 8, 8)
  expect end_of(:turn(:forward, :left, 3)) == facing(:north, 8, 2)
  expect end_of(:turn(:reverse, :right, 2)) == facing(:north, 3, 7)
  expect end_of(:turn(:reverse, :left, 2)) == facing(:south, 3, 3)
}

test "four turns make a closed circle" {
  turn = Order.turn(each(Gear.all), each(Side.all), each(1, 2))
  expect plan([turn, turn, turn, turn]).legs.size == 20
}

test "a route takes a leg for each second, and then starts again" {
  route = plan([:load(1), :haul(3), :tip(1), :straight(:reverse, 3), :wait(1)])
  expect route.legs.map(leg => (leg.work.name, leg.pose.x / 25)) == [
    ("loading", 5),
    ("hauling", 7),
    ("hauling", 8),
    ("tipping", 8),
    ("reversing", 7),
    ("reversing", 6),
    ("reversing", 5),
    ("waiting", 5),
  ]
  expect route.leg(9) == route.legs[1]
}

test "a fast vehicle sweeps the cells that it passes between two seconds" {
  swept = sweep(Drawing.parse(["C+"]), facing(:east, 5, 5), facing(:east, 7, 5))
  expect swept.has(Cell { x: 6, y: 5 }) and swept.size == 6
}

expect plan([]) fails Flaw.empty
expect plan([:straight(:forward, 1)]) fails Flaw.not_closed(_)
expect plan([:wait(1), :haul(8)]) fails Flaw.blocked(1, Cell { x: 14, y: 5 })
expect plan([:straight(:reverse, 999)]) fails Flaw.blocked(0, Cell { x: -1, y: 5 })
