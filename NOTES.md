# Notes

## Rules that must always hold
1. A driver reacts only to what he saw or acknowledged by radio. What I do unseen and unheard changes nothing in his cab.
2. Blind areas turn exactly with their vehicles, and a driver never sees me inside one.
3. Every step that I take inside a moving truck's path is listed in the review, even when luck prevented an accident.
4. A driver who has acknowledged me, by radio or by flashing his lights, doesn't move until I call clear, and no driver drives over the place where he believes I am.
5. Nothing hits me on a marked walkway.
6. The replay shows the walk that I really took, and what each driver really believed.
7. A walk that I have begun is never lost from the record or changed. It reopens as exactly the walk that I took, with the same traffic, review, replay and mark, whichever version recorded it. So a clear call that I was once allowed to make from the tracks stands, and I can carry on with a record whose site would now be refused.
8. I'm signed off only by three passes in a row, and no walk with a step in a moving vehicle's path passes.
9. Opening a record never drops more than one half-written last entry. An unreadable end counts as that only if it's no longer than an entry could be at that point, which is 56 bytes, and one more after 10 walks, after 100, and so on. The rest then opens. Anything longer is damage.
10. In a new walk, no driver is ever called clear while I'm on his tracks. Pressing his number there is refused with `Get off his tracks before you call clear.` It takes no time and isn't recorded, and he hears nothing. I may still ask for a hold from there, and call other drivers.

## Other rules
These are the ones that neither SPEC.md nor README.md gives.

### The walk
- She walks one cell, 2 m, in a second. She and the vehicles move at once, so a driver needs a second to react, and then stops at once.
- Every quarter turn takes 5 seconds, in five straight stretches, however wide it is. Within a second, each part of a vehicle goes in a straight line. The ground that its nose or tail swings over is part of its path, and may not be a walkway.
- Stepping into rock, a building or a vehicle, or calling a number that no vehicle has, is refused and takes no time.
- Errands are done in order, by reaching their spots, and at most one in a second.
- A distance is to the cab, in the whole meters that the screen gives, so 20.9 m is within 20 m.
- She's asked to judge again if a second passes before she steps out. While a question is up, she can't step, wait, call or wave.
- Each new walk in a run, or in a record, starts the vehicles at other points of their routes, and none repeats a point until it has used them all. At 0:00 of the first walk, each has done the first second of its route.

### The drivers
- A driver who loses sight of her supposes that she kept walking as he last saw her, while no rock, building, edge of the site or part of his own vehicle was in her way. After 8 seconds he supposes that she has left, unless he's holding for her or believes that she's in his path. Then he waits until he sees or hears her, however long that is, even if he can see that the place is empty. His guess can pass through another vehicle.
- A driver knows where she is when he sees her or has just heard her, or when he's holding for her and she's where he last saw or heard her standing. A guess that happens to be right isn't knowing, even while he holds.
- A call that he answers tells him where she's standing, and only he hears it. He learns nothing from one that he doesn't answer.
- She stands still to call or wave. A wave is for the vehicle that's nearest as she presses the key, or on a tie the lowest number. Its driver has to see her in that second, once the vehicles have moved, and the screen then says `Van 1 flashes his lights and holds.`
- If he doesn't see her, or no vehicle is near enough, the second passes like a wait, even if another driver can see her. The screen says `No answer. A wave isn't an acknowledgment.`
- A driver who's already holding flashes again if he sees her wave, and the hold's time runs on from when it began.

### The screens
- The review lists a step in a path once for each second and vehicle, whether she stepped there or stood there.
- It puts an accident down to what the driver knew a second before it, and counts that step as unknown to him.
- If a driver who's holding knew where she was without seeing her, it says `he knew by your wave` or `he knew by radio`, by which he last answered.
- The replay shows a second of the walk every 0.3 s, and takes a key within half a second, even on a site of 500 by 500 cells at 240 by 60.
- The briefing tells her how to wave and what it takes to be signed off. It fits 80 by 24, as do the walk's line of keys and the review's mark, reasons and standing.
- A name or a task that doesn't fit the screen is shortened, and the words around it aren't.

### The site
- A site has 1 to 9 vehicles, one for each radio key, and the number in a route's order is from 1 to 999. A digit on the map with no vehicle is open ground.
- When two routes share ground, or one passes between two corners of which either is the other's tracks, the route with the higher number `meets another`. Between any other two corners that it may not drive on, the order is blocked. Passing one such corner, or going around the pair, is allowed.
- A last errand beside the tracks is refused at its line, with `the last errand leaves no room to call clear`. Touching them at a corner is fine, and earlier errands may be anywhere.
- A wrong letter in a drawing is reported at the `vehicle` line, and a short first row of the map at the second row's.

### The record
- A walk counts from her first second or answer, or when she ends it with e. One that's cut off by q, a signal or a crash stands as if she had ended it there.
- Each second and each answer is in the file before the screen shows what followed. If it can't be written, the program restores the terminal and stops.
- Running again carries on with the next walk's number and traffic. Naming a site whose text differs from the record's copy is refused.
- A file that isn't a record is refused and left untouched. So is an empty file, and a record that another run is recording to.
- The instructor may read a record while she's still walking. The walk that she's on is shown as if she had ended it there, so its line can still change.
- A new record is created only if the file is missing, before the briefing, and never for a site that has a mistake.
- With a record, a bug in a screen ends the run, as a crash does. Without one, it only undoes that key.

### The command line
- `--report` and `--open` never change the file, and refuse a missing one. They take no other arguments, and nor does `--print-site`.
- Each refusal or failure about a site or a record is one line on standard error, with exit code 1. A wrong command line has exit code 2.
