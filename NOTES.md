# Notes

## Rules that must always hold
1. Any flake that I'm shown has sixfold symmetry, however much I fiddle and whatever a file holds.
2. Ice never melts or changes color: it keeps the tint of the weather that it froze in.
3. A cell freezes only beside ice, and by the vapor that reaches it, its icy neighbors and the
   weather, even when the flake skips ahead. That may also depend on the ice behind a neighbor, and
   on where the center and the arms lie, which is bending the physics.
4. Damp air makes visibly more branches than dry air.
5. Left alone, a speck fills the window in a few minutes, in any weather.
6. Any weather that I change to, and hold for three seconds of growing, leaves a band on all six
   arms, on a slow link too, unless the flake was drawn by hand and can't grow in it.
7. Resizing the window never loses my crystal.
8. No single key but Ctrl-C loses an unsaved flake of more than three rings, however long or often I
   press it.
9. A save has my whole flake, and opens as the same flake: every cell, in the tint that it froze in.
   The exception is one that's cut off just after its drawing, which has lost its tints.
10. Saving never overwrites a file, and looking through the album never changes a file or my flake.
11. No file crashes or hangs the program.
12. With looping off, nothing is saved or started again unless I press a key for it.
13. Looping never saves the same ice of one flake twice.

## Other rules
**Growing**
- A window with room for only a few rings fills sooner, in as little as half a minute. One with
  three rows or fewer shows no flake at all.
- Neighboring humidities may look alike. The weather can be nudged during a pause.
- The flake skips ahead if nothing has frozen a second and a half after a change of weather, and
  then goes on at its usual pace. One that's paused or has no room does that as soon as it can grow.
  Neither an arrow at the end of its scale nor a new speck, from n or looping, counts as a change.
- A brief band can be as little as one cell on each arm, or lie on the side branches alone.

**The screen**
- In any window of at least 30 columns by 8 rows, "q quit" is listed and no key's entry is cut
  short. The list never takes room from the flake. The status line can be cut short.
- The album's list of keys starts at its first page each time, and my own stays at its page.
- News of a save, or that the folder has no saves or can't be listed, shows for four seconds while
  the flake carries on. A question or the album's status line covers it, and opening a flake drops
  it.
- On a terminal with only 16 colors, the ice and the vapor are drawn on plain black, with no
  shading. One nudge always changes the tint, but two in a row can bring the same one back.

**Questions**
- A question lapses after four seconds, paused or not, and doesn't stop the growth. The key that
  asked it starts those afresh. With no question standing y does nothing, and it's never listed.
- Any other key that the program uses withdraws a question and does its usual job. That includes ?
  even when all the keys are listed, and an arrow at the album's end. A key that does nothing in the
  album leaves it standing, as Enter does on a refused file. Looping's new speck withdraws it.

**Saving and the album**
- s says "Already in snowflake-1.txt" only if it can read the flake's last save. A save that failed
  isn't the last save, so while every save is in doubt, each s makes a file.
- A file opens only if its flake has ice at its center. A line may end in one CR with spaces on
  either side of it, even the last line with no LF. A tab at a line's end, lines that end in CR
  alone, a blank first line or a legend out of order get a file refused.
- A link that leads out of the working folder is refused, as a file that can't be read.
- The album's names are listed when a is pressed, and a file is read each time that it's turned to.
  Enter opens the flake that's shown, even if its file has changed since.
- The N of snowflake-N.txt is any run of digits, and goes by its value, so 007 comes before 10.
- The album never shows the vapor view.

**Looping**
- The ten seconds also begin afresh if the flake gets more room and fills that. A save, a nudge or a
  question doesn't put them off. The next weather differs from the one that's set when they end.
- While looping waits on a save that's in doubt, the status line says "Save in doubt: press s or n".
  On a small flake that its window shrank around, it waits for more room, or for s or n, and the
  line says "Fully grown: s saves it, and n starts another". A speck with no room for a ring waits
  too.
