# Reviews

## 2027-01-07, after looping (ba98b1c)
No bug found.

### What was tried
All but the last of these used the built program, on a terminal of its own.
- **Looping:** several flakes in a row, and five minutes at 80x12 (nine saves that all open, no
  weather twice running, and steady memory). A pause, the album or l, twice in one burst of keys,
  eight seconds into the wait. A flake that's saved, opened or nudged first. A resize, a stopped
  process and a closed terminal during the wait.
- **Saving:** three programs saving at once in one folder (120 presses, 120 files). A folder with
  10,000 saves (0.05 s). A folder, a pipe or a link in the first name's place. The working folder
  renamed, removed or reached through a link. A write that fails and later works, and a failed sync.
- **The album:** a save that's cut short, doubled, or replaced while it's shown.
- **Windows and keys:** 0x0, 1x1, 300x2 and 2x300. 300x90, which fills in 203 s. Pasted text with n
  and q in it, Alt-n and capitals.
- **Growth:** 400 flakes of 35 rings in changing weather, saved and read back every 400 steps. Each
  read back the same. In four extreme weathers, none took over 160 steps to freeze its next cell,
  opened or not, so no hurry came near hanging.

### For the owner to decide
Each of these was seen, and may be what you want. The worst come first.
1. **A flake still counts as saved after its file is gone.** Grow one fully, press s, and delete
   snowflake-1.txt. Then q quits without asking, or with l the flake is replaced after ten seconds
   and the folder stays empty. Likewise, n doesn't ask about a flake that was opened after its file
   had been overwritten.
2. **A slightly smaller window stops the loop for good.** Press l, let the flake fill 80x24, and
   shrink the window to 80x22. The line says "Shown reduced: enlarge the window", and nothing is
   saved or started until you do. Shrinking to 30x8 around a flake of two rings stops it too, with
   "Fully grown: s saves it…". Both are open questions in NOTES.md.
3. **That wait for a small flake has an exception.** Press l, and let three rings fill 80x8. Enlarge
   to 80x24, and change to 60% and -2°C, which adds a band but no ring. Shrink back to 80x8: ten
   seconds later the flake is replaced, unsaved. The ticket allows that, but README.md said that
   looping waits, and NOTES.md still reads that way.
4. **A save that fails after its file appears stops the loop, and the reason soon goes.** With an
   error at the folder's sync, "Not saved: the system reported an error" shows for four seconds,
   though snowflake-1.txt is there. Then the line says "Fully grown: s saves it, and n starts
   another", just as with looping off. Pressing s writes a second copy.
5. **Harmless changes get a save refused.** With CR LF line endings, a byte order mark, no last
   newline or an extra one, the album says only "Can't open". Mail or an editor can do that to a
   file. But a save that's cut off just after its drawing opens as an older one, without its bands.
6. **A hand-drawn flake that can't grow stops the loop, and the line still says "Growing".** The
   slotted plate of src/app.tests, opened at 150x50 in 60% and -20°C, gained nothing in over two
   minutes of "Growing thin arms, fast, looping".
