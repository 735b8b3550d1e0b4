# Notes

## Rules that must always hold
1. A driver reacts only to what he saw or acknowledged by radio. What I do unseen and unheard changes nothing in his cab.
2. Blind areas turn exactly with their vehicles, and a driver never sees me inside one.
3. Every step that I take inside a moving truck's path is listed in the review, even when luck prevented an accident.
4. A driver who has acknowledged me, by radio or by flashing his lights, doesn't move until I call clear, and no driver drives over the place where he believes I am.
5. Nothing hits me on a marked walkway.
6. The replay shows the walk that I really took, and what each driver really believed.
7. A walk that I have begun is never lost from the record or changed. It reopens as exactly the walk that I took, with the same traffic, review, replay and mark, whichever version recorded it. So a clear call that I was once allowed to make from the tracks stands, and I can carry on with a record whose site would now be refused.
8. I'm signed off only by three passes in a row, and no walk with a step in a moving vehicle's path passes.
9. Opening a record never drops more than one half-written last entry. An unreadable end counts as that only if it's no longer than an entry could be at that point, which is 56 bytes, and one more after 10 walks, after 100, and so on. The rest then opens. Anything longer is damage.
10. In a new walk, no driver is ever called clear while I'm on his tracks. Pressing his number there is refused with `Get off his tracks before you call clear.` It takes no time and isn't recorded, and he hears nothing. I may still ask for a hold from there, and call other drivers.

## Other rules
### The walk
- She walks one cell, 2 m, in a second. She and the vehicles move at once, so a driver needs a second to react, and then stops at once.
- A vehicle's path is the ground that it covers in the next 6 seconds of its route. It counts as moving if it has just moved or is just about to.
- Every quarter turn takes 5 seconds, in five straight stretches, however wide it is.
- Within a second, each part of a vehicle goes in a straight line. The ground that its nose or tail swings over in a turn is part of its path, and may not be a walkway.
- Stepping into rock, a building or a vehicle, or calling a number that no vehicle has, is refused and takes no time.
- Distance alone never hides her. Blind areas, rock, buildings and other vehicles do, and there's no gap between two that touch at their corners.
- A driver who loses sight of her supposes that she kept walking as he last saw her, while no rock, building, edge of the site or part of his own vehicle was in her way. After 8 seconds he supposes that she has left, unless he's holding for her or believes that she's in his path. Then he waits until he sees or hears her, however long that is, even if he can see that the place is empty. His guess can pass through another vehicle.
- A driver knows where she is when he sees her or has just heard her, or when he's holding for her and she's where he last saw or heard her standing. A guess that happens to be right isn't knowing, even while he holds.
- A driver who is loading or tipping doesn't answer, and learns nothing from the call. A call that he answers tells him where she's standing, and only he hears it.
- Before she steps onto a vehicle's tracks, she has to judge its driver, and any other whose cab is within 20 m, in the whole meters that the screen gives, so 20.9 m counts. That takes no time, doesn't take the step for her, and is asked again if a second passes. She learns the answer only in the review.
- Standing in a moving vehicle's path is listed like stepping there, once for each second and vehicle. The path of a vehicle that's stopped for her isn't listed.
- The review puts an accident down to what the driver knew a second before it, and counts that step as unknown to him.
- Errands are done in order, by reaching their spots. An accident ends the walk.
- Each new walk in a run, or in a record, starts the vehicles at other points of their routes, and none repeats a point until it has used them all. At 0:00 of the first walk, each has done the first second of its route. There's no chance in the program, so the same keys always give the same walk.
- The replay shows a second of the walk every 0.3 s, and takes a key within half a second, even on a site of 500 by 500 cells at 240 by 60.
- A name or a task that doesn't fit the screen is shortened, and the words around it aren't, except that a very long vehicle name can push out its number.
- The instructor draws in a text file. There's no editor in the program.
- A site has 1 to 9 vehicles, one for each radio key, and the number in a route's order is from 1 to 999. Routes may not share ground, since drivers stop only for her.
- A route may not pass between two cells that touch at their corners, if it may drive on neither: rock, building, walkway or another vehicle's tracks, in any mix. If either is tracks, the route with the higher number `meets another`, and otherwise the order is blocked. Passing one such corner, or going around the pair, is allowed.
- The last errand's spot may not share a side with any vehicle's tracks. That's refused at the errand's line, with `the last errand leaves no room to call clear`. Touching at a corner is fine, and earlier errands may be anywhere.
- A site file with a mistake is refused with its line, and exit code 1. A wrong letter in a drawing gives the `vehicle` line, and a short first row of the map gives the second row's. A digit on the map with no vehicle is open ground.

### The wave
- h waves. It takes a second, in which she stands still, and does nothing while a question is up.
- It's for the nearest vehicle, by the whole meters on the screen as she presses the key, if that's 20 m or less. On a tie, it's for the lowest number.
- If its driver sees her in that second, once the vehicles have moved, he flashes his lights and holds, just as if he had answered her call. Noise doesn't matter. The screen says `Van 1 flashes his lights and holds.`
- If he doesn't see her, or no vehicle is that near, the second passes like a wait, even if another driver can see her. The screen says `No answer. A wave isn't an acknowledgment.`
- A wave never ends a hold. A driver who's already holding flashes again if he sees it, and the hold's time runs on from when it began.
- If a driver who's holding knew where she was without seeing her, the review says `he knew by your wave` or `he knew by radio`, by which he last answered.
- The briefing and the walk's line of keys tell her about it, and fit 80 by 24.

### The mark
- A walk passes unless some of these reasons apply. All that do are given, in this order.
  - `struck`
  - `unfinished`: it ended in any other way with errands left.
  - `in a path`: the review lists a step in a moving vehicle's path, or an accident.
  - `trusted`: she said yes of a driver who didn't know.
  - `misjudged`: fewer than three quarters of her judgments were right. Having none is fine.
  - `long hold`: a hold lasted over 30 seconds, from the driver's answer until he answered her clear call or the walk ended. He still holds until she calls.
  - `no clear`: a driver was still holding at the end.
- The first three passes in a row sign her off, and later walks don't undo that.
- The briefing says what it takes. Every review shows the mark, its reasons and her standing after that walk, with or without a record. All of that fits 80 by 24.

### The record
- A walk counts from her first second or answer, or when she ends it with e.
- Each second and each answer is in the file before the screen shows what followed. If it can't be written, the program restores the terminal and stops.
- A walk that's cut off by q, a signal or a crash stands as if she had ended it there.
- Running again carries on with the next walk's number and traffic, and her passes still count.
- The record keeps its own copy of the site. Naming a site whose text differs is refused.
- A file that can't be read as a record is refused and left untouched. So is an empty file, a record with any other damage, and one that another run is recording to.
- The instructor may read a record while she's still walking. The walk that she's on is shown as if she had ended it there, so its line can still change.
- A new record is created only if the file is missing, before the briefing, and never for a site that has a mistake.
- With a record, a bug in a screen ends the run, as a crash does. Without one, it only undoes that key.
- `--report` and `--open` never change the file, take no other arguments and refuse a missing file. Nobody can walk from `--open`.
- Each refusal or failure about a file is one line on standard error, with exit code 1. A wrong command line has exit code 2.
