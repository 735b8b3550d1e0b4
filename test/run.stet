// Types into the built program, PROGRAM, on a terminal of its own, and checks what it draws.
import exec
import io
import settings
import ./keyboard { drive, play }

// Nine trucks, each on a road that's a kilometer long.
fn large_site() -> Text {
  var text = "site Large\nerrand A Go to the far end\nmap\n @{"=".repeat(518)}A\n"
  for number in 1..=9 {
    text.add(" {".".repeat(520)}\n".repeat(20))
    text.add(" .....{number}{".".repeat(514)}\n")
  }

  text.add(" {".".repeat(520)}\n".repeat(20))
  for number in 1..=9 {
    text.add("vehicle {number} Truck\n .....\n .C##.\n .#+#.\n .###.\n xxxxx\n")
    text.add("route {number} east\n load 999\n haul 500\n reverse 500\n")
  }

  text
}

fn main() {
  program = settings.path("PROGRAM") else panic("PROGRAM isn't set")
  (up, left) = ("\x1b[A", "\x1b[D")
  _ = play("{program}", [
    ("\r", "Errand 1 of 5"),
    (left.repeat(3) + up.repeat(4), "does the driver of Haul truck 1 know where you are?"),
    ("yn{up}e\r", "0:07  IN PATH  Haul truck 1"),
    ("r", "0:03 of 0:07"),
  ])

  // An hour of waits and waves on the large site.
  io.save("large.txt", large_site())
  var steps: List<(Text, Text)> = [("\r", "0:00")]
  for minute in 1..=60 { steps.push((" h".repeat(30), "{minute}:00")) }
  steps.push(("e\r", "0 of 1 errands in 60:00"))
  steps.push(("r", "0:02 of 60:00"))
  _ = play("{program} large.txt", steps)

  // The same walk on a record, and then one that's cut off by a kill.
  steps.push(("\x1b", "Review:"))
  steps.push(("w1", "No answer from 1."))
  _ = drive("{program} --record ann large.txt", "blind areas", steps, (child, _) => {
    if exec.run("{program} --record ann").code() != 1 { panic("a second run wasn't refused") }
    _ = Exec.signal(child, :kill, false)
    _ = exec.wait_for_end(child)
  })

  io.remove("large.txt")
  _ = play("{program} --record ann", [("\r", "0:00")])
  report = exec.output("{program} --report ann")
  if report
      != "Large\nWalk 1, 60:00: fail (unfinished)\nWalk 2, 0:01: fail (unfinished)\nNot signed off: 0 of 3 passes in a row\n" {
    panic("the report was {report}")
  }

  _ = play(
    "{program} --open ann",
    [("\r", "0 of 1 errands in 60:00"), ("r", "0:02 of 60:00")],
    first: "2 walks",
  )
}
