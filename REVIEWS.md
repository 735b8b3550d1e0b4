# Reviews

## 2027-01-09, after waves
I ran the built program on a terminal, at 80 by 24 unless it says otherwise. Keys follow the briefing's Enter, and `_` is Space. *Pit* and the *waved walk* (`h ↑ ↑ y y ↑ ↑ 1 ↑`) are from the ticket for waves. *Blind Pit* is Pit with the van drawn as `xxx`, `xCx`, `x+x`, `xxx`.

### Bugs
1. **A record whose end has been zeroed loses walks and a sign-off with no warning, and `--record` then cuts the file.**
   - Input: with `--record ann.rec` on Pit, end walk 1 with e and take the waved walk three times. The report says `Signed off: walks 2 to 4`. Now zero the file's last 512 of 1,663 bytes, as a bad sector or an unfinished copy might: `truncate -s -512 ann.rec; truncate -s +512 ann.rec`. That covers ten entries.
   - Right answer: it's refused as damaged, with exit code 1, and left untouched. NOTES.md drops only "a last entry that was only half written", and refuses "a record with any other damage". No entry is nearly 512 bytes long, and rule 7 says that a walk is never lost or changed.
   - What it did: `--report` exits with 0. Walk 4 is gone, walk 3's pass reads `Walk 3, 0:04: fail (unfinished, no clear)`, and she's `Not signed off: 0 of 3 passes in a row`. `--record ann.rec` opens as usual and cuts the file to 1,133 bytes, so the sign of the damage goes too.
   - The same happens if the zeros stop short of the end: zeroing all but the first 512 and last 20 bytes left two of the four walks. So does zeroing just the last newline but one, which drops two whole entries and fails walk 4. Zeros in bytes 512 to 1,023 alone are rightly refused.
2. **A long vehicle name pushes out its number, and the words after it** (minor).
   - Input: Blind Pit, with the van named `Caterpillar 777G rigid haul truck`. Look at the briefing, and then press `↑ ↑ n n ↑`, seven waits and Enter.
   - Right answer: the briefing's panel still ends in `1: blind areas`, and the review's title in `1.` NOTES.md says that a name "is shortened, and the words around it aren't". The number is all that tells two trucks of one model apart.
   - What it did: the panel reads `Caterpillar 777G rigid haul truck 1…`, and the title `Review: You were struck by Caterpillar 777G rigid haul…`. With a name of 76 letters, the panel and the walk's own `You were struck by` line lose the number too.

### For the owner to decide
- **She can remove a failed walk, and be signed off.** On Pit, I passed twice, failed walk 3, deleted the last lines with `sed -i '/"attempt":2/d'`, and passed again. The report has three passes and `Signed off: walks 1 to 3`. A file that was cut short in copying likewise reads as a shorter record. README.md said that checksums catch casual edits, and now names this gap. Is that enough?
- **Losing only the last newline turns a pass into a fail.** In bug 1's sound record, removing that one byte gives `Walk 4, 0:05: fail (unfinished)` and no sign-off, although the entry and its checksum are whole. NOTES.md counts it as half written. Should she or the instructor be told when an entry is dropped?
- **She can call clear while she's standing unseen in his path, and pass.** On Blind Pit, `↑ _ _ _ 1 ↑ y y ↑ 1` gives `Copy, you're clear.` with her on the crossing in front of the van. After 60 waits there, `↑ ↑` gives `pass` and `You never stepped inside a moving vehicle's path.` That follows NOTES.md, since he stays stopped for her, and was still stopped two minutes after she had left. But it rewards a false clear call, and it gets around `long hold`.
- **A wave that the nearest driver can't see gets no answer,** though the ticket says that he flashes. On Blind Pit, `h` from 10 m gives `No answer.` while he loads, and he can't hear the radio then either. NOTES.md already asks about this. Settle it before many waves are recorded, since a change would alter those walks.

### Tried, with nothing found
- **Walks:** the ticket's cases but the fifth, and 75 walks of random keys on three sites. Each one's review and a second of its replay were the same from `--open`. Resizing from 1 by 1 to 300 by 90 during a question and a replay, Ctrl-C, and closing the terminal.
- **Records:** replaced, moved, removed, cut or added to while in use; a second run by the same name, a symbolic link and a hard link; a limit on the file's size; a folder, a pipe and a link to nowhere; CRLF, and the same record twice in one file; a report piped into `--report`.
- **Sites:** a BOM, CRLF, Latin-1, wide letters and escape codes in names, the same site twice in one file, and numbers past each limit.
- **Size:** a map of 2,020 by 2,020 with turns of radius 999 opens in 1 s. A record of 1,000 five-minute walks reports in 0.5 s, and a ten-hour walk replays at its usual pace.

## 2027-01-09, a second look
The code hasn't changed since the review above, so its bugs and questions stand. I ran the built program again, with the same conventions, and looked mostly at turns, large replays, errands and old records.

### Bugs
1. **Two routes that cross in a turn can be accepted, and the vehicles drive through each other.** One can drive through a wall too.
   - Input: this site, and one wait.

         site Cross
         errand A Post the log
         map
           ................
           ................
           ................
           ................
           ................
           ................
           ................
           ................
           ......1..2......
           @A..............
         vehicle 1 Van
           C
           +
         route 1 north
           forward right 7
           reverse right 7
         vehicle 2 Van
           C
           +
         route 2 north
           forward left 7
           reverse left 7

   - Right answer: it's refused with `the route meets another`, as it is with van 2 one column to the left or right. NOTES.md says that "routes may not share ground", and README.md that this is checked on every load.
   - What it did: it opens, with tracks that cross in an X. The cabs read `1↑2↑` at 0:00 and `2↖1↗` at 0:01, and both drive on.
   - The wall: take out van 2, and put `#` at column 4 of row 0, column 5 of row 1, and so on down to row 9. That unbroken wall of rock lies across van 1's route, so the site should be refused. It opens, and at 0:01 the cab is on one side of the wall and the tail on the other.
   - I saw both only with vehicles one cell wide, like Pit's.
2. **On a large site and a large terminal, the replay crawls and is slow to take keys** (minor).
   - Input: a terminal of 240 by 60, and an open map of 500 by 500, which is 1 km across. `@` is at column 498 of row 498, and `A` three cells west. Nine trucks, drawn as `C##`, `#+#`, `xxx`, start facing east at column 4 of rows 4, 12 and so on to 68, each with `haul 40` and `reverse 40`. Wait 120 times, and press e, Enter and r.
   - Right answer: it plays in about 36 s, and Esc works at once. At 80 by 24 the same site keeps that pace of 0.3 s for each second.
   - What it did: it took 232 s, which is twice as long as the walk, and Esc took 5 s. The walk's own 120 keys took under a second. A map of 250 by 250 played at a third of the usual pace. With 2,000 by 2,000, the first frame took 9 s, and Esc 33 s.

### For the owner to decide
- **If the last errand is right beside the tracks, only a false clear call passes after a hold.** Give Pit just the van, and the three rows `.......A.........`, `.1.....:.........` and `.......@.........`. `h ↑ y ↑ ↑` gives `fail (no clear)`, since the walk ends on her first step off the road. `h ↑ y ↑ 1 ↑` passes, and calls clear from the middle of it. Should she get a chance to call, or the site be refused?
- **She can pad her judgments.** On Pit, `h ↑ ↑ n n ↑ ↑ 1 ↑` gives `fail (misjudged)`. If she first answers three times at the same edge without crossing, as in `h ↑ ↑ y y _ ↑ y y _ ↑ y y _ ↑ n n ↑ ↑ 1 ↑`, the same two wrong answers give `6 of 8` and `pass`.
- **A sign-off can be rehearsed, or copied.** The first walk without `--record` is the same as a new record's, and its review gives away the answers. The same keys always give the same walk, as NOTES.md says, so one trainee's keys would sign off the next.
- **The briefing crops a large drawing, with no sign of it.** At 80 by 24 it shows 19 cells by 19 about the pivot. A truck with its cab ten squares ahead of the pivot was shown with no cab, and none of its blind areas in front or to the side.
- **Some slips in a site aren't pointed out well.** A `3` on the map with no vehicle 3 is taken as open ground. If the map's first row is short, the second row's line is blamed. A wrong letter in a drawing gives the `vehicle` line, and not its row's.

### Tried, with nothing found
- **Old records:** 12 walks on the quarry, recorded by a build from before waves (d513494). The report, all 12 reviews and 144 screens of replay were the same in both builds. The old build refuses a record with waves, and leaves it untouched.
- **Walks:** the ticket's fifth case, a tie between vehicles 2 and 7 with no vehicle 1, two errands at one spot, a first errand at `@`, a review of 68 rows followed by a short one, and a turn of radius 60.
- **Keys and terminals:** four walks sent as one burst of keys, pasted text, Alt, Ctrl and function keys, mouse reports, `NO_COLOR`, `LANG=C`, three other values of `TERM`, and no terminal.
- **Records:** Ctrl-Z during a question, with a second run and a report meanwhile; SIGKILL, SIGTERM and SIGQUIT in a hold, and carrying on after each; a site of 4 MB, and sites with tabs, a BOM, or a zero byte and odd letters in a comment.
