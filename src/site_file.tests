import ./fixtures { cross_text, pit_text, roadside_text, wall_text, yard_text }

// What the instructor is told about a site.
fn verdict(text: Str) -> Text {
  _ = parse(text) catch e {
    return if e.line is some(line) { "{line}: {e.message}" } else { e.message }
  }

  "accepted"
}

// The same, for the yard with one thing changed.
fn complaint(from: Str, to: Str) -> Text {
  expect yard_text.contains(from)
  verdict(yard_text.replace(from, to))
}

test "a site is read" {
  yard = parse(yard_text)
  expect yard.name == "Yard" and yard.start == Cell { x: 9, y: 0 }
  expect yard.errands == [
    Errand { spot: Cell { x: 9, y: 4 }, task: "Cross the road" },
    Errand { spot: Cell { x: 18, y: 4 }, task: "Go along it" },
  ]
  expect yard.signs == [Sign { cell: Cell { x: 0, y: 6 }, text: "Yard" }]
  expect yard.vehicles.map(vehicle => (vehicle.title(), vehicle.route.legs.size))
    == [("Truck 1", 31)]
  expect yard.tracks.size == 17 * 3
  expect parse(yard_text.replace("errand A", "errand @")).errands[0].spot == yard.start
}

test "comments, tabs and a Windows editor's habits are accepted" {
  expect complaint("\n", "\r\n") == "accepted"
  expect complaint("site Yard", "\u{feff}// By Ann\n\nsite Yard") == "accepted"
  expect complaint("  load 3", "\tload\t3 ") == "accepted"
}

test "a route may not touch a walkway or meet another route" {
  expect complaint("forward 14", "forward right 2")
    == "22: the vehicle can't drive on column 3, row 4 (walkway)"
  second = yard_text.replace("..1......:...", "..1......:..2")
    + "\nvehicle 2 Van\n C+\nroute 2 west\n wait 1"
  expect parse(second) fails Mistake {
    line: 26,
    message: "the route meets another at column 12, row 3",
  }
}

test "a route may not meet one that was read before the last" {
  text = yard_text.replace("..1......:...", "..1......:..3").replace("..##....", "..##...2")
    + "\nvehicle 2 Van\n C+\nroute 2 north\n wait 1\nvehicle 3 Van\n C+\nroute 3 west\n wait 1"
  expect parse(text) fails Mistake {
    line: 30,
    message: "the route meets another at column 12, row 3",
  }
}

test "two routes may not cross between the corners of each other's tracks" {
  expect verdict(cross_text).starts_with("23: the route meets another at column ")
}

test "a route may not go through a wall that runs at a slant" {
  (symbol, name) = each(("#", "rock"), ("%", "building"), ("=", "walkway"))
  expect verdict(wall_text.replace("#", symbol))
    == "18: the vehicle can't drive on column 7, row 3 ({name})"
}

test "the order that goes through a wall is the one that's blamed" {
  expect verdict(wall_text.replace("north", "north\n  wait 7\n  load 1"))
    .starts_with("20: the vehicle can't")
}

test "a route may pass one corner of a wall" {
  expect verdict(wall_text.replace("........#.......", "................")) == "accepted"
}

// The van starts with its cab in the nook between the rocks, and later passes behind them.
test "a route may come to both sides of two corners, if it goes around them" {
  expect verdict("""
    site Nook
    errand A Go
    map
      ........
      ........
      .#......
      ..#.....
      .1......
      ........
      ........
      ......@A
    vehicle 1 Van
      C
      +
    route 1 north
      reverse 3
      forward right 4
      reverse left 3
      forward left 3
      reverse right 4
      forward 3
    """)
    == "accepted"
}

// What a wall's cells are made of. A parked fence is another vehicle, so its cells are tracks.
table Stuff | symbol: Str {
  rock      | "#"
  building  | "%"
  walkway   | "="
  fence     | "."
}

type Radius = Int where 1 <= it <= 9
type Body = Int where 0 <= it < 5

// A van's turn from the middle of a field of 27 by 27, and what the walls to try are made of, in
// even rows and odd ones.
data Field {
  body: Body,
  gear: Gear,
  side: Side,
  radius: Radius,
  stuff: [Stuff; 2],
  is_van_first: Bool,
}

fn grid(symbol_at: fn(Cell) -> Text) -> Text {
  List
    .filled_by(27, y => " {List.filled_by(27, x => symbol_at(Cell { x, y })).join("")}\n")
    .join("")
}

// The last section is the route of whichever vehicle has the higher number.
fn Field.text(self, wall: [Cell]) -> Text {
  (van, other) = if @is_van_first { (1, 2) } else { (2, 1) }
  fence = wall.filter(cell => @stuff[cell.y % 2] is :fence)
  map = grid(cell => if cell == Cell { x: 13, y: 13 } {
    "{van}"
  } else if cell == fence.first() {
    "{other}"
  } else if wall.has(cell) {
    @stuff[cell.y % 2].symbol
  } else {
    "."
  })

  back = if @gear is :forward { "reverse" } else { "forward" }
  drawing = ["C\n +", "+\n C", "C\n +\n #", "C+", "C.\n .+"][@body]
  var parts = [
    "vehicle {van} Van\n {drawing}\nroute {van} north\n {@gear.name} {@side.name} {@radius}\n {back} {@side.name} {@radius}\n",
  ] + List<Text>()
  if not fence.is_empty() {
    posts = grid(cell => if cell == fence.first() {
      "+"
    } else if cell == fence.last() {
      "C"
    } else if fence.has(cell) {
      "#"
    } else {
      "."
    })

    parts.insert(other - 1, "vehicle {other} Fence\n{posts}route {other} north\n wait 1\n")
  }

  "site Field\nerrand A Go\nmap\n{map} {".".repeat(27)}\n @A{".".repeat(25)}\n{parts.join("")}"
}

test "a route is accepted just if it stays on its own side of an unbroken wall" (field: Field) {
  tracks = parse(field.text([])).tracks.keys()
  for slant in [-1, 1] {
    for offset in -14..=14 {
      if offset == 0 { continue }
      wall = List
        .filled_by(27, y => Cell { x: 13 + offset + slant * (y - 13), y })
        .filter(cell => 0 <= cell.x < 27)
      sides = Set.of(tracks.map(cell => (cell.x - 13 - offset - slant * (cell.y - 13)).sign()))
      text = field.text(wall)
      said = verdict(text)
      expect (said == "accepted") == (sides == Set.of([-offset.sign()]))

      // It goes between two of the wall's cells. Two routes that meet are blamed on the later.
      if sides == Set.of([-1, 1]) {
        last_route = text.lines().find_last_where(line => line.starts_with("route"))
          else panic("there's a route")
        expect said.starts_with(
          if field.stuff.has(:fence) {
            "{last_route + 1}: the route meets another at "
          } else {
            "{last_route + 2}: the vehicle can't drive on "
          }
        )
      }
    }
  }
}

const no_room = "the last errand leaves no room to call clear"

test "the last errand may not be beside the tracks" {
  expect verdict(roadside_text()) == "2: {no_room}"
  expect verdict(roadside_text().replace("errand A", "errand @ Sign in\nerrand A"))
    == "3: {no_room}"

  // This one is at the end of the tipper's tracks.
  expect verdict(pit_text.replace("A..", "...").replace(".2...", ".2..A")) == "2: {no_room}"
}

test "an earlier errand may be beside the tracks, and the last may touch them at a corner" {
  expect verdict(roadside_text().replace("map", "errand @ Sign back in\nmap")) == "accepted"
  expect verdict(pit_text.replace("A.........\n  .......:..", "..........\n  .......:.A"))
    == "accepted"
}

test "a sign that's off the map is reported before a wall, and that before the last errand" {
  text = wall_text.replace("@A....", "@.....").replace("......1", ".....A1")
  expect verdict("{text}\nsign 99 0 X") == "20: the sign is off the map"
  expect verdict(text) == "18: the vehicle can't drive on column 7, row 3 (rock)"
  expect verdict(text.replace("#", ".")) == "2: {no_room}"
}

test "each mistake is explained, with its line" {
  expect complaint("site Yard", "") == "there's no site line"
  expect complaint("sign 0 6 Yard", "map") == "10: there's more than one map"
  expect complaint("sign", "sing") == "10: expected site, map, sign, errand, vehicle or route"
  expect complaint("errand A", " errand A")
    == "11: only a map, a vehicle or a route has indented rows"
  expect complaint("..##.", "..##")
    == "8: every row of the map has to be the same width, in plain ASCII"
  expect complaint("..##.", "..#?.") == "8: the map may only have . = : # % @, capitals and 1 to 9"
  expect complaint("B=", "@=") == "2: the map needs exactly one @"
  expect complaint("sign 0 6", "sign 0") == "10: expected sign COLUMN ROW TEXT"
  expect complaint("sign 0 6", "sign 0 7") == "10: the sign is off the map"
  expect complaint("errand A", "errand a") == "11: expected errand LETTER TASK"
  expect complaint("errand A", "errand C") == "2: the map needs exactly one C"
  expect complaint("=@==========\n  .........:", "#@#=========\n  .........#")
    == "11: nobody can walk to A from @"
  expect complaint("errand", "// errand") == "there's no errand"
  expect complaint("vehicle 1", "vehicle 10") == "13: expected a number from 1 to 9 after vehicle"
  expect complaint("1 Truck", "1") == "13: expected vehicle NUMBER NAME"
  expect complaint("route 1", "route 2") == "there's no route 1"
  expect complaint("C##", "###") == "13: a drawing needs exactly one C, for the cab"
  expect complaint("east", "up") == "20: expected route NUMBER and north, east, south or west"
  expect complaint("load 3", each("load 0", "load 1000", "load", "fly 3"))
    == "21: expected an order and a number from 1 to 999, such as reverse left 3"
  expect complaint("reverse 14", "reverse 13")
    == "20: the route has to end as it began, but ends at column 3, row 2, facing east"
}

test "a damaged file is read or refused, and never crashes the program" (
  at: u16,
  length: u8,
  inserted: Text,
) {
  start = Int(at) % yard_text.size
  end = min(start + length % 8, yard_text.size)
  _ = parse("{yard_text[..start]}{inserted}{yard_text[end..]}") catch _ { return }
}
