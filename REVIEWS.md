# Reviews

## 2027-01-07, after looping (ba98b1c)
No bug found.

### What was tried
All but the last of these used the built program, on a terminal of its own.
- **Looping:** several flakes in a row, and five minutes at 80x12 (nine saves that all open, no
  weather twice running, and steady memory). A pause, the album or l, twice in one burst of keys,
  eight seconds into the wait. A flake that's saved, opened or nudged first. A resize, a stopped
  process and a closed terminal during the wait.
- **Saving:** three programs saving at once in one folder (120 presses, 120 files). A folder with
  10,000 saves (0.05 s). A folder, a pipe or a link in the first name's place. The working folder
  renamed, removed or reached through a link. A write that fails and later works, and a failed sync.
- **The album:** a save that's cut short, doubled, or replaced while it's shown.
- **Windows and keys:** 0x0, 1x1, 300x2 and 2x300. 300x90, which fills in 203 s. Pasted text with n
  and q in it, Alt-n and capitals.
- **Growth:** 400 flakes of 35 rings in changing weather, saved and read back every 400 steps. Each
  read back the same. In four extreme weathers, none took over 160 steps to freeze its next cell,
  opened or not, so no hurry came near hanging.

### For the owner to decide
Each of these was seen, and may be what you want. The worst come first.
1. **A flake still counts as saved after its file is gone.** Grow one fully, press s, and delete
   snowflake-1.txt. Then q quits without asking, or with l the flake is replaced after ten seconds
   and the folder stays empty. Likewise, n doesn't ask about a flake that was opened after its file
   had been overwritten.
2. **A slightly smaller window stops the loop for good.** Press l, let the flake fill 80x24, and
   shrink the window to 80x22. The line says "Shown reduced: enlarge the window", and nothing is
   saved or started until you do. Shrinking to 30x8 around a flake of two rings stops it too, with
   "Fully grown: s saves it…". Both are open questions in NOTES.md.
3. **That wait for a small flake has an exception.** Press l, and let three rings fill 80x8. Enlarge
   to 80x24, and change to 60% and -2°C, which adds a band but no ring. Shrink back to 80x8: ten
   seconds later the flake is replaced, unsaved. The ticket allows that, but README.md said that
   looping waits, and NOTES.md still reads that way.
4. **A save that fails after its file appears stops the loop, and the reason soon goes.** With an
   error at the folder's sync, "Not saved: the system reported an error" shows for four seconds,
   though snowflake-1.txt is there. Then the line says "Fully grown: s saves it, and n starts
   another", just as with looping off. Pressing s writes a second copy.
5. **Harmless changes get a save refused.** With CR LF line endings, a byte order mark, no last
   newline or an extra one, the album says only "Can't open". Mail or an editor can do that to a
   file. But a save that's cut off just after its drawing opens as an older one, without its bands.
6. **A hand-drawn flake that can't grow stops the loop, and the line still says "Growing".** The
   slotted plate of src/app.tests, opened at 150x50 in 60% and -20°C, gained nothing in over two
   minutes of "Growing thin arms, fast, looping".

## 2027-01-07, a second look (aeaf8c6)
Two bugs, both on a terminal that takes output slowly, as over a poor SSH link. The first review's
six cases still stand, since the code hasn't changed.

### Bugs
Both use the built program on a 200x56 pseudo-terminal, with TERM=xterm-256color and
COLORTERM=truecolor. Press f, and read all of its output for six seconds, which grows about eight
rings. Press f and v, slow the reading as each bug says, and wait five seconds before its keys. Five
seconds after its last key, read at full speed again, and then press Space and s.

1. **A weather that's held for five seconds leaves no band.**
   - **Input:** read 300 bytes every 10 ms, which is 30 KB/s. Press →, and ← five seconds later.
   - **Right answer:** the save's legend has "90% -11C". SPEC.md says that each change leaves a
     band, rule 8 in NOTES.md promises one after three seconds, and README.md lists that as tested
     "on a slow terminal".
   - **What it did:** the flake had no ice in that weather in 10 of 12 runs. At full speed it had
     the band in all 12.
   - **How far it goes:** with holds of 3.2 seconds, 2 of 8 runs missed the band at 60 KB/s. Of ten
     such holds in a row, six left no band at 120x40 and 11.5 KB/s, and two left none at 80x24 and
     3 KB/s with the vapor hidden. None was missed at 100 KB/s, or at 80x24 and 11.5 KB/s.
   - **Other keys are late too:** the file appeared up to 10 seconds after s at 30 KB/s, and up to
     27 seconds after it at 11.5 KB/s.
2. **Two presses of n, six seconds apart, discard an unsaved flake.**
   - **Input:** read 100 bytes every 10 ms, which is 10 KB/s. Press n, and n again six seconds later.
   - **Right answer:** the flake is kept, and the second n asks again. README.md says that the second
     press has to come within four seconds, and NOTES.md that the question then lapses. A watcher
     whose first key seems to do nothing is likely to press it again.
   - **What it did:** the flake was gone in all 12 runs, and the save held a new one of one ring. At
     full speed it was kept in all 12. At 30 KB/s it was lost in 1 of 20. At 80x24, with the vapor
     hidden and a terminal that read nothing for a while, it was lost in all 8.

### What else was tried
All but the first of these used the built program.
- **Growth:** whether keys alone can grow a flake that then can't grow, since a plate's faces
  overtake its arms at 60% and -2°C. About 1,700 flakes of 60 rings, some of 160, and a search for
  the worst run of weathers. None stuck: the longest wait for a cell at 60% and -20°C was 422 steps.
- **Shapes:** 20 weathers side by side at 80x24, where damper air does branch more. A banded flake
  of 19 rings, reduced to three sizes.
- **Keys:** every single byte, Alt with each character, function and keypad keys, mouse reports and
  a terminal's replies. None lost an unsaved flake. Ctrl-Z and Ctrl-\ do nothing.
- **Terminals:** with 256 colors, all 35 tints differ. With 16 there are 12, as NOTES.md allows.
  NO_COLOR, a dumb or unset TERM, LANG=C and redirected input.
- **Files:** 56 saves by the program as it was before the album (1607fc9), which all open. A limit
  on file size, and a working folder whose name isn't UTF-8. A flake of 1,000 rings, which shows in
  1.4 s, with a peak of 134 MB, and keys still answer at once.

### For the owner to decide
1. **Holding n or q down answers its own question.** With a key that repeats after half a second,
   one long press of n discards an unsaved flake, and one of q quits. Rule 9 says that no single key
   does that, though the program does get the same key twice. Holding s for a second wrote 16 files.
