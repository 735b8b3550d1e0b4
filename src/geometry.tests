import math { tau }

type Near = Int where -30 <= it <= 30

test "headings go clockwise from north in nearly even steps" {
  heading = each(0..20)
  (east, south) = vector(heading)
  angle = F64(heading) * tau / 20.0
  expect (F64(east) - 25.0 * angle.sin()).abs() < 1.0
  expect (F64(south) + 25.0 * angle.cos()).abs() < 1.0
}

test "a direction's heading points its way" {
  direction = each(Direction.all)
  expect vector(direction.heading) == (direction.dx * 25, direction.dy * 25)
}

test "a vehicle that faces east has south on its right" {
  pose = Pose.at(Cell { x: 10, y: 10 }, Direction.east.heading)
  expect pose.square_of(Cell { x: 13, y: 11 }) == Square { right: 1, ahead: 3 }
  expect pose.cell_of(Square { right: 1, ahead: 3 }) == Cell { x: 13, y: 11 }
}

test "halfway through a turn, five cells ahead is three across and four up" {
  pose = Pose.at(Cell { x: 0, y: 0 }, 2)
  expect pose.square_of(Cell { x: 3, y: -4 }) == Square { right: 0, ahead: 5 }
  expect pose.cell_of(Square { right: 5, ahead: 0 }) == Cell { x: 4, y: 3 }
}

test "turning the site and the vehicle together changes nothing" (
  heading: Heading,
  x: Near,
  y: Near,
  cell_x: Near,
  cell_y: Near,
) {
  before = Pose { x, y, heading }
  after = Pose { x: -y, y: x, heading: turned(heading, quarter_turn) }
  expect before.square_of(Cell { x: cell_x, y: cell_y })
    == after.square_of(Cell { x: -cell_y, y: cell_x })
}

expect turned(1, -3) == 18
expect Cell { x: 1, y: 1 }.meters_to(Cell { x: 4, y: 5 }) == 10
