# Notes

## Open questions about the spec
- **How does the instructor draw?** In a text file, with a picture of each vehicle and its blind areas. There's no editor in the program.
- **How far does a truck's path reach?** It's the ground that the vehicle covers in the next 6 seconds of its route. A vehicle counts as moving if it has just moved or is just about to.
- **When does a driver "know" where she is?** When he sees her or has just heard her, or when he's holding for her by radio and has her place right. A guess that happens to be right isn't knowing.
- **What does an acknowledgment promise?** That the vehicle stays still until she radios that she's clear. A real site's procedure may differ.

## Rules that must always hold
1. A driver reacts only to what he saw or acknowledged by radio. What I do unseen and unheard changes nothing in his cab.
2. Blind areas turn exactly with their vehicles, and a driver never sees me inside one.
3. Every step that I take inside a moving truck's path is listed in the review, even when luck prevented an accident.
4. A driver who has acknowledged me doesn't move until I call clear, and no driver drives over the place where he believes I am.
5. Nothing hits me on a marked walkway.
6. The replay shows the walk that I really took, and what each driver really believed.
