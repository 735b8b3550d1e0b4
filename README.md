# Where the Driver Can't See

A quarry induction trainer for the terminal. You run errands on foot among trucks that load, turn and reverse, and at each road's edge you judge whether the driver knows where you are. Afterward, a review lists every step that you took inside a moving vehicle's path, and the walk is replayed from each cab, showing when you vanished and where the driver believed you had gone. Each walk is marked, and three passes in a row sign you off. NOTES.md has the reasons that a walk can fail.

    stet build
    tmp/main

It needs a terminal of 80 by 24 or more, and looks best with 256 colors. The site and its radio procedure are invented.

| Screen | Keys |
|-|-|
| Briefing | Tab shows the next vehicle's blind areas, ← and → turn it, and Enter starts. |
| Walk | The arrows step, Space waits, a vehicle's number radios it, and h waves to the nearest vehicle within 20 m. Each takes a second, and nothing moves until you press one. If the driver answers, he holds until you call clear by pressing his number again, which you can't do from his tracks. He can't hear a call while he loads or tips. He answers a wave even then, but only if he can see you. y and n answer a question, ? goes back to the briefing, and e ends the walk early. |
| Review | ↑ and ↓ choose a row, and Enter shows that second from the cab. r replays from the start, and w walks again. |
| Replay | Space plays or stops, ← and → step, Tab changes cab, and n goes to the next time that you vanished. v turns the view with the cab, and Esc goes back. In the strip below the map, ━ is seen, · is unseen and ! is in his path. |

q quits from anywhere. Nothing is saved unless you keep a record.

## For the instructor
### Records
Give each trainee a record of her own. It has a copy of the site, and every second and answer of her walks.

    tmp/main --record ann.rec [SITE]   # she walks, or carries on from last time
    tmp/main --report ann.rec          # prints each walk's mark, and her standing
    tmp/main --open ann.rec            # shows that report as a list

In the list, ↑ and ↓ choose a walk, Enter opens its review and replays, and Esc comes back. A record's checksums catch damage and casual edits. An unreadable end is dropped if it's no longer than one entry, and otherwise the record is refused. A record isn't signed, so it's no proof against forgery.

### Sites
A site is a text file with a map, errands, and a route and a drawing for each vehicle. The built-in one explains the format in its comments, so start from a copy:

    tmp/main --print-site > my-site.txt
    tmp/main my-site.txt

Draw a vehicle facing up, with `x` wherever its driver is blind, `#` for the body, `C` for the cab and `+` for the point that it turns about:

    ...xx..
    ..C##xx
    ..#+#xx
    ..###..
    .xxxxx.

A route may not go between two cells that touch at their corners, if each is rock, a building, a walkway or another vehicle's tracks. The last errand's spot may not share a side with any vehicle's tracks, since she needs room to call clear.

### Limits
- A record that's cut short, even by its last newline, reads as a shorter one.
- She can rehearse a walk, since the same keys always give the same one. Every answer counts, even if she then stays back.
- The briefing crops a large drawing, and a very long vehicle name can push out its number.

## What's proved
These hold for any site and any walk, unless the program stops on an internal error. They rely on the jobs in the next section, which are only tested.
- **Drivers react only to what they saw or answered.** In a second when a driver neither sees you nor answers you, what he does and believes doesn't depend on where you are or what you did. His guess then stays put, or moves one cell the way that he remembers you walking. A guess never counts as knowing a new place. If he does see or answer you, he knows where you are.
- **Blind areas turn exactly with their vehicles.** Wherever a vehicle stands and whichever way it faces, its blind areas are just those in its drawing, and its driver never sees you in one. Anywhere else outside his own vehicle, however far, he sees you unless rock, a building or another vehicle is in the way. He can't see between two of those that touch at their corners.
- **The review lists every second that you spent in a moving vehicle's path,** with or without an accident, and every judgment, as you gave it. The path is the ground that it covers in the next 6 seconds of its route. A vehicle counts as moving if it has just moved or is just about to, so time in front of one that stays stopped for you isn't listed.
- **A driver who has acknowledged you, by radio or with his lights, doesn't move** until he has answered your next call to his number. He answers every call to his number that isn't refused, unless he's loading or tipping. No driver runs over the cell where he believed you were as the second began, and he stops only for a hold or a belief that you're in his path.
- **As you walk, no driver's hold ends while you're on his tracks.** An older record may have such a clear call, and that stands.
- **A driver flashes his lights if your wave is for him and he sees it,** and never otherwise. It's for the nearest vehicle within 20 m as you wave, or on a tie the lowest number. He then holds as if he had answered your call. A wave never ends a hold, and to every other driver it's the same as a wait.
- **Nothing hits you on a walkway.** A marked crossing isn't a walkway. A walk ends in an accident when a moving vehicle passes over your cell, and never otherwise.
- **The replay is of the walk that you took.** Each step, wait, call or wave that's accepted adds the second that really followed, and nothing else changes it until you walk again. The seconds at which you vanished from a cab are the ones in that walk.
- **You step onto a vehicle's tracks only once you've judged** its driver, and every other within 20 m, in that second. Nobody else has to be judged.
- **A walk's mark gives each of the seven reasons to fail that applies, and no other.** In a walk that passes, you were never in a moving vehicle's path. For `trusted` and `misjudged`, the counting is proved, but whether each judgment was right is only tested. So is counting the errands for `unfinished`.
- **You're signed off by your first three passes in a row,** and by nothing else, whatever comes after them. Until then, the count is of your passes since your last fail.
- **Each walk that's read from a record is marked and reopened from its own seconds and answers,** with its own walk number. Nobody can go on walking from a reopened walk. That the file gives back every walk as you took it, and that your passes carry over to the next run, is only tested.
- **Without `--record`, no file is written.** With it, saving a second or an answer only adds to the file, and waits until that's on the disk. Opening the record isn't covered: `--record` first cuts off a half-written last entry, and that's only tested.

## What's only tested
The proofs stop at the things below, and take them as given.
- **Reading the site file:** the map, the orders, and which squares of a drawing are blind, including those beyond its edges.
- **The ground that a body covers and sweeps,** where its cab is, and how many whole meters that is from you. Turns are compared with true arcs, to within half a cell, for radii of up to 6 cells and bodies of up to 19. On a wider turn, a vehicle cuts inside the arc between one second and the next, by up to about a sixtieth of the radius.
- **Which cells make up a line of sight,** which obstacle is named as hiding you, the stride that a driver takes from seeing you, and what stops his guess.
- **Which steps and calls are refused,** the errands, where each new walk starts the vehicles, whether a driver counts as having known when you judged him, the reason given for an accident or for what he knew, and the order of the review's rows and of a mark's reasons.
- **The record's file, and its refusals.** A small record is cut at every byte, and has each byte before its last newline changed. Generated runs of rubbish are written over it and past its end, and may cost its last entry at most. On a simulated machine, the program meets kills, signals, power cuts, a failing disk and a second run, and the file has to have every second that was shown. Generated walks on the quarry, waves included, are reopened, and their reviews and replays are compared with the text that the trainee saw. Records from earlier versions are kept as they were written: one from before waves, one with them, and four with a clear call or a site that would now be refused.
- **The keys, the report's words, and all that's drawn.** Every row of a 300-row review is read from the screen. From each of the quarry's three cabs, the replay's sentences and marks are compared with the walk in every second of two walks, and its shading in every seventh second of one. The walk, review and replay at 80 by 24 are compared with a larger screen's, for up to nine vehicles with long names, in a walk with no accident.

The replay's speed is timed on a site of 1 km with nine trucks, at 240 by 60. Each screen takes longer on a larger site or terminal.

That no two routes share ground is checked each time that a site is loaded. Two more rules are checked each time that a site file is read, but not for a record's copy of its site. One is that no tracks share a side with the last errand, and that check is proved to miss none. The other is that no route goes between two corners that it may not drive on, and that's tested with generated turns against slanted walls.
