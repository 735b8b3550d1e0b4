# Reviews

## 2027-01-09, after waves
I ran the built program on a terminal, at 80 by 24 unless it says otherwise. Keys follow the briefing's Enter, and `_` is Space. *Pit* and the *waved walk* (`h ↑ ↑ y y ↑ ↑ 1 ↑`) are from the ticket for waves. *Blind Pit* is Pit with the van drawn as `xxx`, `xCx`, `x+x`, `xxx`.

### Bugs
1. **A record whose end has been zeroed loses walks and a sign-off with no warning, and `--record` then cuts the file.**
   - Input: with `--record ann.rec` on Pit, end walk 1 with e and take the waved walk three times. The report says `Signed off: walks 2 to 4`. Now zero the file's last 512 of 1,663 bytes, as a bad sector or an unfinished copy might: `truncate -s -512 ann.rec; truncate -s +512 ann.rec`. That covers ten entries.
   - Right answer: it's refused as damaged, with exit code 1, and left untouched. NOTES.md drops only "a last entry that was only half written", and refuses "a record with any other damage". No entry is nearly 512 bytes long, and rule 7 says that a walk is never lost or changed.
   - What it did: `--report` exits with 0. Walk 4 is gone, walk 3's pass reads `Walk 3, 0:04: fail (unfinished, no clear)`, and she's `Not signed off: 0 of 3 passes in a row`. `--record ann.rec` opens as usual and cuts the file to 1,133 bytes, so the sign of the damage goes too.
   - The same happens if the zeros stop short of the end: zeroing all but the first 512 and last 20 bytes left two of the four walks. So does zeroing just the last newline but one, which drops two whole entries and fails walk 4. Zeros in bytes 512 to 1,023 alone are rightly refused.
2. **A long vehicle name pushes out its number, and the words after it** (minor).
   - Input: Blind Pit, with the van named `Caterpillar 777G rigid haul truck`. Look at the briefing, and then press `↑ ↑ n n ↑`, seven waits and Enter.
   - Right answer: the briefing's panel still ends in `1: blind areas`, and the review's title in `1.` NOTES.md says that a name "is shortened, and the words around it aren't". The number is all that tells two trucks of one model apart.
   - What it did: the panel reads `Caterpillar 777G rigid haul truck 1…`, and the title `Review: You were struck by Caterpillar 777G rigid haul…`. With a name of 76 letters, the panel and the walk's own `You were struck by` line lose the number too.

### For the owner to decide
- **She can remove a failed walk, and be signed off.** On Pit, I passed twice, failed walk 3, deleted the last lines with `sed -i '/"attempt":2/d'`, and passed again. The report has three passes and `Signed off: walks 1 to 3`. A file that was cut short in copying likewise reads as a shorter record. README.md said that checksums catch casual edits, and now names this gap. Is that enough?
- **Losing only the last newline turns a pass into a fail.** In bug 1's sound record, removing that one byte gives `Walk 4, 0:05: fail (unfinished)` and no sign-off, although the entry and its checksum are whole. NOTES.md counts it as half written. Should she or the instructor be told when an entry is dropped?
- **She can call clear while she's standing unseen in his path, and pass.** On Blind Pit, `↑ _ _ _ 1 ↑ y y ↑ 1` gives `Copy, you're clear.` with her on the crossing in front of the van. After 60 waits there, `↑ ↑` gives `pass` and `You never stepped inside a moving vehicle's path.` That follows NOTES.md, since he stays stopped for her, and was still stopped two minutes after she had left. But it rewards a false clear call, and it gets around `long hold`.
- **A wave that the nearest driver can't see gets no answer,** though the ticket says that he flashes. On Blind Pit, `h` from 10 m gives `No answer.` while he loads, and he can't hear the radio then either. NOTES.md already asks about this. Settle it before many waves are recorded, since a change would alter those walks.

### Tried, with nothing found
- **Walks:** the ticket's cases but the fifth, and 75 walks of random keys on three sites. Each one's review and a second of its replay were the same from `--open`. Resizing from 1 by 1 to 300 by 90 during a question and a replay, Ctrl-C, and closing the terminal.
- **Records:** replaced, moved, removed, cut or added to while in use; a second run by the same name, a symbolic link and a hard link; a limit on the file's size; a folder, a pipe and a link to nowhere; CRLF, and the same record twice in one file; a report piped into `--report`.
- **Sites:** a BOM, CRLF, Latin-1, wide letters and escape codes in names, the same site twice in one file, and numbers past each limit.
- **Size:** a map of 2,020 by 2,020 with turns of radius 999 opens in 1 s. A record of 1,000 five-minute walks reports in 0.5 s, and a ten-hour walk replays at its usual pace.
