fn facing(direction: Direction, x: Int, y: Int) -> Pose {
  Pose.at(Cell { x, y }, direction.heading)
}

// A cart, two cells long, starts at (5, 5) facing east. The east edge is a walkway.
fn plan(orders: [Order]) -> Route {
  ground = Ground.parse(List.filled(14, "..............="))
  Route.plan(ground, Drawing.parse(["C", "+"]), facing(:east, 5, 5), orders)
}

fn end_of(order: Order) -> Pose? { seconds_of(order, facing(:east, 5, 5)).last()?.1 }

test "a turn ends on a whole cell, a quarter of the way around" {
  expect end_of(:turn(:forward, :right, 3)) == facing(:south, 8, 8)
  expect end_of(:turn(:forward, :left, 3)) == facing(:north, 8, 2)
  expect end_of(:turn(:reverse, :right, 2)) == facing(:north, 3, 7)
  expect end_of(:turn(:reverse, :left, 2)) == facing(:south, 3, 3)
}

test "four turns make a closed circle" {
  turn = Order.turn(each(Gear.all), each(Side.all), each(1, 2))
  expect plan([turn, turn, turn, turn]).legs.size == 20
}

test "a route takes a leg for each second, and then starts again" {
  route = plan([:load(1), :haul(3), :tip(1), :straight(:reverse, 3), :wait(1)])
  expect route.legs.map(leg => (leg.work.name, leg.pose.x / 25)) == [
    ("loading", 5),
    ("hauling", 7),
    ("hauling", 8),
    ("tipping", 8),
    ("reversing", 7),
    ("reversing", 6),
    ("reversing", 5),
    ("waiting", 5),
  ]
  expect route.leg(9) == route.legs[1]
}

test "a vehicle is said to be moving in just the seconds that it moves" {
  turns = [Order.turn(:forward, :right, 2), :turn(:reverse, :right, 2)]
  legs = plan([Order.load(1), :haul(2), :tip(1), :straight(:reverse, 2), :wait(1)] + turns).legs
  for index in 1..legs.size {
    expect legs[index].work.is_moving == (legs[index].pose != legs[index - 1].pose)
  }

  expect legs.last_items(10).map(leg => leg.work)
    == List.filled(5, Work.turning) + List.filled(5, Work.reversing)
}

test "a fast vehicle sweeps the cells that it passes between two seconds" {
  swept = sweep(Drawing.parse(["C+"]), facing(:east, 5, 5), facing(:east, 7, 5))
  expect swept.has(Cell { x: 6, y: 5 }) and swept.size == 6
}

test "a narrow vehicle can't haul over a walkway between two seconds" {
  ground = Ground.parse(List.filled(8, "......=......."))
  expect Route.plan(ground, Drawing.parse(["C+"]), facing(:east, 5, 3), [
    :haul(2),
  ]) fails Flaw.blocked(0, Cell { x: 6, .. })
}

test "a long vehicle can't swing its nose across a walkway" {
  var rows = List.filled(30, ".".repeat(30))
  rows[7] = "................=............."
  boom = Drawing.parse(["C"] + List.filled(8, "#") + ["+"])
  turns = List.filled(4, Order.turn(:forward, :right, 1))
  expect Route.plan(Ground.parse(rows), boom, facing(:north, 12, 15), turns) fails Flaw.blocked(
    0,
    Cell { x: 16, y: 7 },
  )
}

type Overhang = Int where 0 <= it <= 9
type Radius = Int where 1 <= it <= 6

// A rectangular body, by how many squares it has on each side of its pivot.
data Oblong { front: Overhang, back: Overhang, left: Bool }

fn Oblong.drawing(self) -> Drawing {
  (row, middle) = if @left { ("###", "#+C") } else { ("##", "+C") }
  Drawing.parse(List.filled(@front, row) + [middle] + List.filled(@back, row))
}

// How far inside the body a cell is, in cells, when the vehicle has swung by `angle` on a true arc.
// It started at (0, 0) facing north, and the arc's center is `center` cells to its right.
fn Oblong.depth(self, center: F64, angle: F64, cell: Cell) -> F64 {
  (dx, dy) = (F64(cell.x) - center, F64(cell.y))
  right = center + dx * angle.cos() + dy * angle.sin()
  ahead = dx * angle.sin() - dy * angle.cos()
  across = min(1.0 - right, right + if @left { 1.0 } else { 0.0 })
  0.5 + min(across, min(F64(@front) - ahead, ahead + F64(@back)))
}

fn angle_of(pose: Pose) -> F64 {
  (east, south) = vector(pose.heading)
  F64(east).atan2(F64(-south))
}

test "a turn sweeps what the body passes over on a true arc, to within half a cell" (
  body: Oblong,
  gear: Gear,
  side: Side,
  radius: Radius,
) {
  var from = facing(:north, 0, 0)
  for (_, to) in seconds_of(:turn(gear, side, radius), from) {
    swept = sweep(body.drawing(), from, to)
    (start, end) = (angle_of(from), angle_of(to))
    for y in -16..=16 {
      for x in -16..=16 {
        cell = Cell { x, y }
        var depth = -99.0
        for part in 0..=12 {
          angle = start + (end - start) * F64(part) / 12.0
          depth = max(depth, body.depth(F64(side.sign * radius), angle, cell))
        }

        expect if swept.has(cell) { depth > -0.5 } else { depth < 0.45 }
      }
    }

    from = to
  }
}

expect plan([]) fails Flaw.empty
expect plan([:straight(:forward, 1)]) fails Flaw.not_closed(_)
expect plan([:wait(1), :haul(8)]) fails Flaw.blocked(1, Cell { x: 14, y: 5 })
expect plan([:straight(:reverse, 999)]) fails Flaw.blocked(0, Cell { x: -1, y: 5 })
