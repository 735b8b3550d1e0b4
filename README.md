# Where the Driver Can't See

A quarry induction trainer for the terminal. You run errands on foot among trucks that load, turn and reverse, and at each road's edge you judge whether the driver knows where you are. Afterward, a review lists every step that you took inside a moving vehicle's path, and the walk is replayed from each cab, showing when you vanished and where the driver believed you had gone. Each walk is marked, and three passes in a row sign you off. NOTES.md has the reasons that a walk can fail.

    stet build
    tmp/main

It needs a terminal of 80 by 24 or more, and looks best with 256 colors. The site and its radio procedure are invented.

| Screen | Keys |
|-|-|
| Briefing | Tab shows the next vehicle's blind areas, ← and → turn it, and Enter starts. |
| Walk | The arrows step, Space waits, a vehicle's number radios it, and h waves to the nearest vehicle within 20 m. Each takes a second, and nothing moves until you press one. If the driver answers, he holds until you next press his number. He can't hear a call while he loads or tips. He answers a wave even then, but only if he can see you. y and n answer a question, ? goes back to the briefing, and e ends the walk early. |
| Review | ↑ and ↓ choose a row, and Enter shows that second from the cab. r replays from the start, and w walks again. |
| Replay | Space plays or stops, ← and → step, Tab changes cab, and n goes to the next time that you vanished. v turns the view with the cab, and Esc goes back. In the strip below the map, ━ is seen, · is unseen and ! is in his path. |

q quits from anywhere. Nothing is saved unless you keep a record.

## For the instructor
### Records
Give each trainee a record of her own. It has a copy of the site, and every second and answer of her walks.

    tmp/main --record ann.rec [SITE]   # she walks, or carries on from last time
    tmp/main --report ann.rec          # prints each walk's mark, and her standing
    tmp/main --open ann.rec            # shows that report as a list

In the list, ↑ and ↓ choose a walk, Enter opens its review and replays, and Esc comes back. A record's checksums catch damage and casual edits, but it isn't signed, so it's no proof against forgery.

### Sites
A site is a text file with a map, errands, and a route and a drawing for each vehicle. The built-in one explains the format in its comments, so start from a copy:

    tmp/main --print-site > my-site.txt
    tmp/main my-site.txt

Draw a vehicle facing up, with `x` wherever its driver is blind, `#` for the body, `C` for the cab and `+` for the point that it turns about:

    ...xx..
    ..C##xx
    ..#+#xx
    ..###..
    .xxxxx.

## What's proved
These hold for any site and any walk, in every call that doesn't panic.
- **Drivers react only to what they saw or answered.** In a second when a driver neither sees you nor answers you, what he does and believes doesn't depend on where you are or what you did. His guess then stays put, or moves by the stride that he remembers. Guessing never makes him know a place that he didn't know before. If he does see or answer you, he knows where you are.
- **Blind areas turn exactly with their vehicles.** At every position and heading, a cell is looked up in the square of the drawing that has turned over it, and the driver doesn't see you if that square is blind. Nowhere else is called a blind area. Anywhere else outside his own vehicle, however far, he sees you just when no rock, building or other vehicle is on his line of sight, and it doesn't pass between two that touch at their corners.
- **The review lists every second in a moving vehicle's path,** with or without an accident, and every judgment, as you gave it. The list is always the one for the walk that's shown, and the screen's list is given a row for each entry.
- **A driver who has acknowledged you, by radio or with his lights, doesn't move** until he has answered your next call to his number. He answers every call to his number, unless he's loading or tipping. No driver runs over the cell where he believed you were as the second began, and he stops only for a hold or a belief that you're in his path.
- **A driver flashes his lights just when he sees your wave, and it's for him:** as the second began he was within 20 m, and nobody was nearer, or as near with a lower number. That leaves him as answering a call to hold would, and never ends a hold. To every other driver, a wave is the same as a wait.
- **Nothing hits you on a walkway.** A site is checked as it's loaded, and the proof shows that the check covers all the ground that each route sweeps, for every second of every walk. A walk ends in an accident just when a moving vehicle sweeps your cell.
- **The replay is of the walk that you took.** Each step, wait, call or wave that's accepted adds the second that really followed, and nothing else changes it until you walk again. The seconds at which you vanished from a cab are the ones in that walk.
- **You step onto a vehicle's tracks only once you've judged** its driver, and every other within 20 m, in that second. You're asked about nobody else.
- **A mark has each of the seven reasons just when it applies.** In a walk that passes, you were never in a moving vehicle's path. The review is given the mark of the walk that it shows.
- **You're signed off just by your first three passes in a row,** whatever comes after them. Until then, the count is of your passes since your last fail.
- **A walk changes only by adding an event:** a second, an answer or its end. No event is lost from it. Each walk that's read from a record is marked, and reopened, by taking its own events again with its own number. Getting those events to the file and back, and that they give the same walk, is only tested.
- **Without `--record`, no file is written.** With it, the code that keeps a walk only adds to the file, and syncs what it adds. Nobody can walk from a reopened walk.

## What's only tested
The proofs stop at the things below, and take them as given.
- **Reading the site file:** the map, the orders, and which squares of a drawing are blind, including those beyond its edges.
- **The ground that a body covers and sweeps,** where its cab is, and how many whole meters that is from you. Turns are compared with true arcs, to within half a cell, for radii of up to 6 cells and bodies of up to 19. On a wider turn, a vehicle cuts inside the arc between one second and the next, by up to about a sixtieth of the radius.
- **Which cells make up a line of sight,** which obstacle is named as hiding you, the stride that a driver takes from seeing you, and what stops his guess.
- **Which steps and calls are refused,** the errands, where each new walk starts the vehicles, whether a driver counts as having known when you judged him, the reason given for an accident or for what he knew, and the order of the review's rows and of a mark's reasons.
- **The record's file, and its refusals.** A small record is cut at every byte, and has each byte before its last newline changed. On a simulated machine, the program meets kills, signals, power cuts, a failing disk and a second run, and the file has to have every second that was shown. Generated walks on the quarry, waves included, are reopened, and their reviews and replays are compared with the text that the trainee saw. One small record from before waves, and one with them, are kept as they were written.
- **The keys, the report's words, and all that's drawn.** Every row of a 300-row review is read from the screen. From each of the quarry's three cabs, the replay's sentences and marks are compared with the walk in every second of two walks, and its shading in every seventh second of one. The walk, review and replay at 80 by 24 are compared with a larger screen's, for up to nine vehicles with long names.

That no two routes share ground is checked each time that a site is loaded.
