# Where the Driver Can't See

New quarry workers tend to assume that a truck they can see can also see them. This trainer for the terminal shows them otherwise. You run errands on foot among trucks that load, turn and reverse, and at each road's edge you judge whether the driver knows where you are. Afterward you see your walk from each cab, with the moment when you vanished and the place where the driver believed you had gone.

To pass a walk, finish your errands, keep out of the way of moving vehicles, and never trust a driver who doesn't know where you are. Three passes in a row sign you off. The site and its radio procedure are invented.

## Take a first walk
You need a terminal of 80 by 24 or more, and it looks best with 256 colors.

```sh
stet build
tmp/main
```

The program opens at a briefing. Tab shows the next vehicle's blind areas, ← and → turn it, and Enter starts the walk. q quits from anywhere, and nothing is saved unless you keep a record.

**Walk to the errand.** You're `@@` on the map, and your errand is `**`. The arrows take a step, and Space waits. Each takes a second, and nothing moves until you press a key. Walkways are safe, but crossings aren't. ? goes back to the briefing, and e ends the walk early.

**Ask the driver to hold before you cross.** Press a vehicle's number to radio it. If the driver answers, he holds until you call clear by pressing his number again, which you can't do from his tracks. He can't hear the radio while he loads or tips, so you can also wave with h. A wave is for the nearest vehicle within 20 m, and if its driver sees you, he flashes his lights and holds in the same way. A call or a wave takes a second.

**Judge the driver.** Before you step onto a vehicle's tracks, you're asked whether its driver knows where you are, and the same of any other within 20 m. Answer with y or n, or press Esc to stay back. Answering takes no time, and doesn't take the step for you. You learn whether you were right in the review.

**Read the review.** When the walk is over, Enter opens a review, which lists each judgment and each step that you took inside a moving vehicle's path. ↑ and ↓ choose a row, and Enter shows that second from the cab. r replays the whole walk, and w starts a new one.

**Watch the replay.** Space plays or stops it, and ← and → go a second at a time. Tab changes cab, n goes to the next time that you vanished, v turns the view with the cab, and Esc goes back to the review. In the strip below the map, ━ means that he saw you, · that he didn't, and ! that you were in his path.

## How a walk is marked
A walk passes unless one of these reasons applies. The review gives all that do, in this order.

| Reason | What happened |
|-|-|
| `struck` | A vehicle hit you, which ends the walk. |
| `unfinished` | The walk ended in any other way with errands left. |
| `in a path` | You were struck, or spent a second in a moving vehicle's path. |
| `trusted` | You said yes of a driver who didn't know where you were. |
| `misjudged` | Fewer than three quarters of your judgments were right. Having none is fine. |
| `long hold` | A hold lasted over 30 seconds, from the driver's answer until he answered your clear call or the walk ended. |
| `no clear` | A driver was still holding at the end. |

A vehicle's path is the ground that it covers in the next 6 seconds of its route. It counts as moving if it has just moved or is just about to, so standing in front of one that stays stopped for you doesn't count against you.

Your first three passes in a row sign you off, and later walks don't undo that. Every review shows where you stand after that walk.

## An example
This builds the program, draws a site with one van and one crossing, and starts a new record for Ann. Run it from the top of the project.

```sh
stet build
cat > tmp/crossing.txt <<'END'
site Crossing
errand A Post the log
map
  .......A....
  .......:....
  .1.....:....
  .......:....
  .......@....
vehicle 1 Van
  ...
  .C.
  .+.
  .x.
route 1 east
  forward 8
  reverse 8
END
tmp/main --record tmp/ann.rec tmp/crossing.txt
```

Then press these keys.

| Keys | What happens |
|-|-|
| Enter | The walk starts. |
| 1 | You radio the van, and its driver says that he's stopping. |
| ↑ ↑ | You reach the road's edge, and are asked whether he knows where you are. |
| y | You say that he does. |
| ↑ ↑ | You cross the road. |
| 1 | You call clear. |
| ↑ | You finish your errand. |
| Enter | The review says `Mark: pass`. |
| q | The program quits. |

Now print her report.

```sh
tmp/main --report tmp/ann.rec
```
```text
Crossing
Walk 1, 0:06: pass
Not signed off: 1 of 3 passes in a row
```

## For the instructor
### Keep a record
Give each trainee a record of her own. It holds a copy of the site, and every second and answer of her walks. If you name no site, a new record uses the built-in quarry.

```sh
tmp/main --record ann.rec [SITE]   # she walks, or carries on from last time
tmp/main --report ann.rec          # prints each walk's mark, and her standing
tmp/main --open ann.rec            # shows that report as a list
```

In the list, ↑ and ↓ choose a walk, Enter opens its review and replays, and Esc comes back.

Checksums catch damage and casual edits. If a crash leaves the last entry half written, that entry is dropped and the rest opens. A record with any other damage is refused, and left untouched.

### Draw a site
A site is a text file with a map, some errands, and a drawing and a route for each vehicle. The built-in quarry explains the format in its comments, so start from a copy of it.

```sh
tmp/main --print-site > my-site.txt
tmp/main my-site.txt
```

Draw each vehicle facing up. Put `x` wherever its driver is blind, `#` for the body, `C` for the cab and `+` for the point that it turns about.

```text
...xx..
..C##xx
..#+#xx
..###..
.xxxxx.
```

If the file has a mistake, the program refuses it and names the line. Check these four things as you lay it out.
- A route has to end as it began, and keep off rock, buildings and walkways.
- Two routes may not share any ground, since drivers stop only for the trainee.
- A route may not go between two cells that touch at their corners, if each is rock, a building, a walkway or another vehicle's tracks.
- The last errand's spot may not share a side with any vehicle's tracks, since she needs room to call clear.

## Limits
- A record isn't signed, so it's no proof against forgery.
- A record that's cut short, even by its last newline, reads as a shorter one.
- A trainee can rehearse a walk, since the same keys always give the same one. Every answer counts, even if she then stays back.
- The briefing crops a large drawing, and a very long vehicle name can push out its number.
- On a wide turn, a vehicle cuts inside the true arc between one second and the next, by up to about a sixtieth of the radius.
- The replay's speed is tested on a site of 1 km with nine trucks, at 240 by 60. Each screen takes longer on a larger site or terminal.

## What's proved
These hold for any site and any walk, unless the program stops on an internal error. They rely on the jobs in the next section, which are only tested.
- **Drivers react only to what they saw or answered.** If a driver sees or answers you, he knows where you are. In any other second, what he does and believes doesn't depend on where you are or what you do in it. His guess stays put, or moves one cell the way that he remembers you walking, and it never counts as knowing a new place.
- **Blind areas turn exactly with their vehicles,** and a driver never sees you in one. Anywhere else outside his own vehicle, however far, he sees you unless rock, a building or another vehicle is in the way. He can't see between two of those that touch at their corners.
- **The review lists every second that you spent in a moving vehicle's path,** with or without an accident, and every judgment as you gave it.
- **A driver who has acknowledged you doesn't move** until he has answered your next call to his number. He answers every call to his number that isn't refused, unless he's loading or tipping. No driver runs over the cell where he believed you were as the second began, and he stops only for a hold or a belief that you're in his path.
- **No hold ends while you're on that driver's tracks.** An older record may have such a clear call, and that stands.
- **A driver flashes his lights if your wave is for him and he sees it,** and never otherwise. He then holds as if he had answered your call. A wave never ends a hold, and to every other driver it's the same as a wait.
- **Nothing hits you on a walkway.** A walk ends in an accident when a moving vehicle passes over your cell, and never otherwise.
- **The replay is of the walk that you took.** Each step, wait, call or wave that's accepted adds the second that really followed, and nothing else changes the walk until you start another. The seconds at which you vanished are the ones in that walk.
- **You step onto a vehicle's tracks only once you've judged** its driver, and every other within 20 m, in that second. Nobody else has to be judged.
- **A mark gives each reason to fail that applies, and no other.** In a walk that passes, you were never in a moving vehicle's path.
- **You're signed off by your first three passes in a row,** and by nothing else. Until then, the count is of your passes since your last fail.
- **Each walk that's read from a record is marked and reopened from its own seconds and answers.** Nobody can go on walking from a reopened walk.
- **Without `--record`, no file is written.** With it, saving a second or an answer only adds to the file, and waits until that's on the disk.

Two rules for a site are checked as it's read, and it's proved that the checks miss nothing. One is that no two routes share ground. The other is that no tracks share a side with the last errand, though a record's copy of its site is spared that check.

## What's only tested
- **Reading a site is tested.** That includes which squares of a drawing are blind, and that no route goes between two corners. A record's copy of its site is spared that check too.
- **The shapes are tested.** These are the ground that a vehicle covers and sweeps, where its cab is, how far that is from you, and which cells make up a line of sight. Turns are compared with true arcs, to within half a cell, for radii of up to 6 cells and bodies of up to 19.
- **Whether a driver counts as having known where you were is tested,** so for `trusted` and `misjudged` only the counting is proved. The stride that he takes from seeing you, what stops his guess, and the review's explanations are also only tested.
- **The rest of a walk's rules are tested.** These are which steps and calls are refused, counting the errands, where each walk starts the vehicles, and the order of the review's rows and of a mark's reasons.
- **The record's file is tested.** That covers giving back every walk as you took it, carrying your passes over to the next run, dropping a half-written entry and refusing damage. The tests include crashes, power cuts, a failing disk, two runs at once, and records that earlier versions wrote.
- **The keys, the report's words and all that's drawn are tested.**

`stet prove --thorough` checks the proofs, and `stet test --thorough --scripts` runs the tests. NOTES.md has the finer rules.
