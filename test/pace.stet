// Times the replay in the built program, PROGRAM, on large sites and a large terminal.
import error
import io
import settings
import ./keyboard { play }

// The site is 1 km across.
const side = 500

const large: (u16, u16) = (240, 60)

// An open square, with her and her errand in its southeast corner. Nine trucks start facing east,
// each at the column and row that `place_of` gives for 0 to 8.
fn site_text(place_of: fn(Int) -> (Int, Int)) -> Text {
  var rows = List.filled(side, List.filled(side, u8('.'))), trucks = ""
  rows[side - 2][side - 2] = '@'
  rows[side - 2][side - 5] = 'A'
  for index, digit in "123456789".bytes {
    (x, y) = place_of(index)
    rows[y][x] = digit
    trucks.add("vehicle {index + 1} Truck\n C##\n #+#\n xxx\n")
    trucks.add("route {index + 1} east\n haul 40\n reverse 40\n")
  }

  "site Big\nerrand A Go\nmap\n{rows.map(row => " {row.utf8_lossy()}\n").join("")}{trucks}"
}

fn expect_within(limit: Duration, time: Duration, what: Str) {
  if time > limit { fail error.other("{what} took {time}") }
}

// A walk of two minutes is replayed to its end. It's then started again, and left partway.
fn check_pace(program: Path) {
  io.save("big.txt", site_text(index => (4, 4 + 8 * index)))
  steps: List<(Text, Text)> = [
    ("\r{" ".repeat(120)}e\r", "0 of 1 errands in 2:00"),
    ("r", "2:00 of 2:00"),
    (" ", " 0:1"),
    ("\x1b", "Review:"),
  ]
  times = play("{program} big.txt", steps, size: large)
  expect_within(40s, times[1], "the replay")
  expect_within(500ms, times[3], "Esc")
}

// Wherever the trucks are, each cab's screen comes within half a second, in either view.
fn check_keys(program: Path, layout: Str, place_of: fn(Int) -> (Int, Int)) {
  io.save("big.txt", site_text(place_of))
  var steps: List<(Text, Text)> = [("\r e\rr ", "From the cab of Truck 1")]
  for view in ["", "v"] {
    for cab in 1..=9 {
      steps.push(("{if cab == 1 { view } else { "" }}\t", "From the cab of Truck {cab % 9 + 1}"))
    }
  }

  for time in play("{program} big.txt", steps, size: large)[1..] {
    expect_within(500ms, time, "a key, with the trucks {layout},")
  }
}

fn main() {
  program = settings.path("PROGRAM") else panic("PROGRAM isn't set")
  check_pace("{program}")
  check_keys("{program}", "in the far corner", index => (4, 4 + 8 * index))
  check_keys(
    "{program}",
    "all over the site",
    index => (4 + 220 * (index % 3), 4 + 240 * (index / 3)),
  )
  check_keys("{program}", "along the lines of sight", index => (4 + 50 * index, 4 + 55 * index))
  check_keys("{program}", "beside her", index => (450, 430 + 8 * index))
}
