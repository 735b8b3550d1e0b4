# Notes

## Open questions about the spec
- **How does the instructor draw?** In a text file, with a picture of each vehicle and its blind areas. There's no editor in the program.
- **How far does a truck's path reach?** It's the ground that the vehicle covers in the next 6 seconds of its route. A vehicle counts as moving if it has just moved or is just about to.
- **When does a driver "know" where she is?** When he sees her or has just heard her, or when he's holding for her by radio and she's where he last saw or heard her standing. A guess that happens to be right isn't knowing, even while he holds.
- **What does an acknowledgment promise?** That the vehicle stays still until she radios that she's clear. A real site's procedure may differ.
- **Should a driver give up a guess when he can see that the place is empty?** He doesn't. If his guess lands in his path, he waits until he sees or hears her, however long that is, and a guess can pass through another vehicle. He could drop it instead, but would then drive on with her unaccounted for.
- **Should a wide turn take longer?** Every quarter turn takes 5 seconds, so a radius of 20 cells is taken at 45 km/h and one of 40 at 90 km/h, in five straight stretches. Turns could go at a set speed instead, or a wide one could be refused.
- **Is 20.9 m "within 20 m"?** It is, since the screen gives it as 20 m. The limit could be exact instead, and she'd then not be asked about some drivers who are shown at 20 m.

## Rules that must always hold
1. A driver reacts only to what he saw or acknowledged by radio. What I do unseen and unheard changes nothing in his cab.
2. Blind areas turn exactly with their vehicles, and a driver never sees me inside one.
3. Every step that I take inside a moving truck's path is listed in the review, even when luck prevented an accident.
4. A driver who has acknowledged me doesn't move until I call clear, and no driver drives over the place where he believes I am.
5. Nothing hits me on a marked walkway.
6. The replay shows the walk that I really took, and what each driver really believed.

## Other rules
- She walks one cell, 2 m, in a second. She and the vehicles move at once, so a driver needs a second to react, and then stops at once.
- Within a second, each part of a vehicle goes in a straight line. The ground that its nose or tail swings over in a turn is part of its path, and may not be a walkway.
- Stepping into rock, a building or a vehicle, or calling a number that no vehicle has, is refused and takes no time.
- Distance alone never hides her. Blind areas, rock, buildings and other vehicles do, and there's no gap between two that touch at their corners.
- A driver who loses sight of her supposes that she kept walking as he last saw her, while no rock, building, edge of the site or part of his own vehicle was in her way. After 8 seconds he supposes that she has left, unless he's holding for her or believes that she's in his path. Then he waits until he sees or hears her.
- A driver who is loading or tipping doesn't answer, and learns nothing from the call. A call that he answers tells him where she's standing, and only he hears it.
- Before she steps onto a vehicle's tracks, she has to judge its driver, and any other whose cab is within 20 m, in the whole meters that the screen gives. That takes no time, doesn't take the step for her, and is asked again if a second passes. She learns the answer only in the review.
- Standing in a moving vehicle's path is listed like stepping there, once for each second and vehicle. The path of a vehicle that's stopped for her isn't listed.
- The review puts an accident down to what the driver knew a second before it, and counts that step as unknown to him.
- Errands are done in order, by reaching their spots. An accident ends the walk.
- Each new walk in a run starts the vehicles at other points of their routes, and none repeats a point until it has used them all. At 0:00 of the first walk, each has done the first second of its route. There's no chance in the program, so the same keys always give the same walk.
- A name or a task that doesn't fit the screen is shortened, and the words around it aren't.
- A site has 1 to 9 vehicles, one for each radio key, and the number in a route's order is from 1 to 999. Routes may not share ground, since drivers stop only for her.
- A site file with a mistake is refused with its line, and exit code 1.
