import ./fixtures { at, yard_text }
import ./site_file

// The yard, with a hut and a parked van, and the truck at column 5 facing east.
test "a driver sees all but his blind areas and what's behind something" {
  text = yard_text
    .replace(
      "..##................\n  ....................",
      "..##.........%......\n  .......2............",
    )
    .replace("sign 0 6 Yard", "  ....................\nvehicle 2 Van\n C+\nroute 2 north\n wait 1")
  site = site_file.parse(text)
  traffic = [Driver.new(site.vehicles[0], 5), Driver.new(site.vehicles[1], 0)]
  picture = List.filled_by(
    8,
    y => List
      .filled_by(20, x => match look(site.ground, traffic, traffic[0], at(x, y)) {
        :seen => "."
        :blind_area => "x"
        :under_vehicle => "#"
        :behind_rock => "r"
        :behind_building => "b"
        :behind_vehicle => "v"
      })
      .join(""),
  )
  expect picture == [
    "xxxx................",
    "xxxx###x............",
    "xxxx###x............",
    "xxxx###x............",
    "xxxx................",
    "..............b.....",
    ".rr...........bbb...",
    "rrr...vv........bbb.",
  ]
}

test "a driver can't see through a wall that runs at a slant" {
  site = site_file.parse("""
    site Wall
    map
      .1.#.
      ..#..
      .#@A.
      #....
    errand A Go
    vehicle 1 Van
      C
      +
    route 1 west
      wait 1
    """)
  driver = Driver.new(site.vehicles[0], 0)
  expect look(site.ground, [driver], driver, site.start) is :behind_rock
}
