// The sites and walks that several tests use.
import ./geometry { Cell }
import ./keys { actions_for }
import ./record { Record }
import ./record_file
import ./site { Site }
import ./site_file
import ./walk { Event, Walk }

// A truck loads for three seconds, drives east over a crossing, and
// reverses back. It's blind behind, and just in front.
pub const yard_text = """
  site Yard
  map
    =========@==========
    .........:..........
    ..1......:..........
    .........:..........
    =========A========B=
    ..##................
    ....................
  sign 0 6 Yard
  errand A Cross the road
  errand B Go along it
  vehicle 1 Truck
    .......
    ..xxx..
    ..C##..
    ..#+#..
    ..###..
    .xxxxx.
  route 1 east
    load 3
    forward 14
    reverse 14
  """

pub fn yard() -> Site { site_file.parse(yard_text) }

// In the yard, she waits for the truck to pass, trusts its driver, and crosses behind it as it
// reverses.
pub const lucky_crossing = "________________↓y↓↓↓↓"

// A van drives to and fro over the one crossing, which is between her and her only errand.
pub const crossing_text = """
  site Crossing
  errand A Post the log
  map
    .......A....
    .......:....
    .1.....:....
    .......:....
    .......@....
  vehicle 1 Van
    ...
    .C.
    .+.
    .x.
  route 1 east
    forward 8
    reverse 8
  """

pub fn crossing() -> Site { site_file.parse(crossing_text) }

// The keys for a walk over that crossing that passes.
pub const good_walk = "1↑↑y↑↑1↑"

// The same walk, as a record has it.
pub const good_events: List<Event> = [
  :act(:radio(1)),
  :act(:step(:north)),
  :answer(0, true),
  :act(:step(:north)),
  :act(:step(:north)),
  :act(:radio(1)),
  :act(:step(:north)),
]

// The same crossing, with a van that's loading at first, and a tipper to her east.
pub const pit_text = """
  site Pit
  errand A Post the log
  map
    .......A.........
    .......:.........
    .1.....:.........
    .......:.........
    .......@.....2...
  vehicle 1 Van
    ...
    .C.
    .+.
    .x.
  route 1 east
    load 5
    forward 6
    reverse 6
  vehicle 2 Tipper
    ...
    .C.
    .+.
    .x.
  route 2 west
    reverse 2
    tip 4
    forward 2
  """

pub fn pit() -> Site { site_file.parse(pit_text) }

// The keys for a walk in the pit that passes, with a wave in place of a call.
pub const waved_walk = "h↑↑yy↑↑1↑"

// The van's driver can see nothing at all.
pub fn blind_pit_text() -> Text {
  pit_text.replace("Van\n  ...\n  .C.\n  .+.\n  .x.", "Van\n  xxx\n  xCx\n  x+x\n  xxx")
}

// The errand is just off the van's tracks.
pub fn roadside_text() -> Text {
  pit_text.replace("A.........\n  .......:", "..........\n  .......A")
}

// Two vans, each one cell wide, turn toward each other. Their tracks cross, but share no cell.
pub const cross_text = """
  site Cross
  errand A Post the log
  map
    ................
    ................
    ................
    ................
    ................
    ................
    ................
    ................
    ......1..2......
    @A..............
  vehicle 1 Van
    C
    +
  route 1 north
    forward right 7
    reverse right 7
  vehicle 2 Van
    C
    +
  route 2 north
    forward left 7
    reverse left 7
  """

// The first of those vans turns through a wall, and touches none of its cells.
pub const wall_text = """
  site Wall
  errand A Post the log
  map
    ....#...........
    .....#..........
    ......#.........
    .......#........
    ........#.......
    .........#......
    ..........#.....
    ...........#....
    ......1.....#...
    @A...........#..
  vehicle 1 Van
    C
    +
  route 1 north
    forward right 7
    reverse right 7
  """

// A van drives to and fro between the trainee and a parked crane. Their numbers aren't 1 and 2.
pub fn lanes() -> Site {
  site_file.parse("""
    site Lanes
    map
      =========@=========A
      ....................
      .7..................
      ....................
      ....................
      .........4..........
    errand A Go to the end
    vehicle 4 Crane
      C+
    route 4 north
      wait 1
    vehicle 7 Van
      C
      #
      +
    route 7 east
      forward 14
      reverse 14
    """)
}

// Trucks drive to and fro side by side, south of a wide walkway. The first hides her from the rest.
pub fn busy_text(trucks: Int, name: Str = "Truck", task: Str = "Go") -> Text {
  (walkway, open) = ("=".repeat(20), ".".repeat(20))
  var text = "site Busy\nerrand A {task}\nmap\n {walkway[1..]}A\n {walkway}\n @{walkway[1..]}\n"
  for number in 1..=trucks { text.add(" {open}\n ..{number}{open[3..]}\n {open}\n") }
  for number in 1..=trucks {
    text.add("vehicle {number} {name}\n C##\n #+#\n ###\n")
    text.add("route {number} east\n forward 12\n reverse 12\n")
  }

  text
}

pub fn busy(trucks: Int, name: Str = "Truck", task: Str = "Go") -> Site {
  site_file.parse(busy_text(trucks, name, task))
}

pub fn at(x: Int, y: Int) -> Cell { Cell { x, y } }

// A first walk, in which nobody asks her any questions.
pub fn walked(keys: Str, site: Site = yard()) -> Walk {
  var taken = Walk.new(Frozen.of(site), 0)
  for action in actions_for(keys) { taken.act(action) }
  taken
}

// The file of a record that has these walks.
pub fn record_text(site_text: Str, walks: [List<Event>]) -> Text {
  var file = record_file.blank(site_text)
  var end = record_file.read(file).end
  for attempt, events in walks {
    for event in events { file.add(end.line_for(attempt, event)) }
  }

  file
}

pub fn record_of(site_text: Str, walks: [List<Event>]) -> Record {
  Record.read(record_text(site_text, walks))
}
