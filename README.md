# Where the Driver Can't See

A quarry induction trainer for the terminal. You run errands on foot among trucks that load, turn and reverse, and at each road's edge you judge whether the driver knows where you are. Afterward, a review lists every step that you took inside a moving vehicle's path, and the walk is replayed from each cab, showing when you vanished and where the driver believed you had gone.

    stet build
    tmp/main

It needs a terminal of 80 by 24 or more, and looks best with 256 colors. The site and its radio procedure are invented.

| Screen | Keys |
|-|-|
| Briefing | Tab shows the next vehicle's blind areas, ← and → turn it, and Enter starts. |
| Walk | The arrows step, Space waits, and a vehicle's number radios it. Each takes a second, and nothing moves until you press one. If the driver answers, he holds until you press his number again. y and n answer a question, ? goes back to the briefing, and e ends the walk early. |
| Review | ↑ and ↓ choose a row, and Enter shows that second from the cab. r replays from the start, and w walks again. |
| Replay | Space plays or stops, ← and → step, Tab changes cab, and n goes to the next time that you vanished. v turns the view with the cab, and Esc goes back. In the strip below the map, ━ is seen, · is unseen and ! is in his path. |

q quits from anywhere. Nothing is saved.

## For the instructor
A site is a text file with a map, errands, and a route and a drawing for each vehicle. The built-in one explains the format in its comments, so start from a copy:

    tmp/main --print-site > my-site.txt
    tmp/main my-site.txt

Draw a vehicle facing up, with `x` wherever its driver is blind, `#` for the body, `C` for the cab and `+` for the point that it turns about:

    ...xx..
    ..C##xx
    ..#+#xx
    ..###..
    .xxxxx.

## What's proved
- **Drivers react only to what they saw or answered.** In a second when a driver neither sees you nor answers you, what he does and believes doesn't depend on where you are or what you did. If he does see or answer you, he knows where you are.
- **Blind areas turn exactly with their vehicles.** At every position and heading, a cell is looked up in the square of the drawing that has turned over it, and the driver doesn't see you if that square is blind.
- **A driver who has acknowledged you doesn't move** until he has answered your next call. No driver runs over the cell where he believed you were as the second began, and he stops only for a hold or a belief that you're in his path.
- **The review's list has every second in a moving vehicle's path,** with or without an accident.
- **Each step, wait or call adds the second that really followed to the record,** and leaves the earlier seconds alone.

These take as given the drawing, and each second of a route: whether the vehicle moves, and what ground it sweeps. Working those out from the site file is only tested. So are lines of sight past rock, buildings and other vehicles, a driver's guess at where you went, the marking of your judgments, and all that's drawn on the screen, including the review and the replay.

That no vehicle touches a walkway or another's route is checked each time that a site is loaded.
