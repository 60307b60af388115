# Notes

## Rules that must always hold
1. My flake has sixfold symmetry, however much I fiddle.
2. Ice never melts or changes color: it keeps the tint of the weather that it froze in.
3. A cell freezes only beside ice, and by the vapor that reaches it, its icy neighbors and the
   weather. That may also depend on the ice behind a neighbor, and on where the center and the arms
   lie, which is bending the physics.
4. Damp air makes visibly more branches than dry air.
5. Resizing the window never loses my crystal.
6. Left alone, a speck fills the window in a few minutes, in any weather.
7. Saving gives me the whole flake, and never overwrites a file.
8. Any weather that I change to, and hold for three seconds of growing, leaves a band on all six
   arms, on a slow link too, unless the flake was drawn by hand and can't grow in it. Hurried or
   not, a cell freezes by the same growth rule.
9. No single key but Ctrl-C loses an unsaved flake of more than three rings, however long or often I
   press it.
10. A flake that I save and open again is the same flake: every cell, in the tint that it froze in.
    So a save that opens gives me the flake that was saved, though one that's cut off just after its
    drawing has lost its tints.
11. Looking through the album never changes my own flake, or any file.
12. Whatever a file holds, any flake that I'm shown is sixfold.
13. No file crashes or hangs the program.
14. With looping off, nothing is saved or started again unless I press a key for it.
15. Looping never saves the same ice of one flake twice.

## Other rules
- A flake stops growing when it reaches the edge of its window. If the window grows, so does it.
- A crystal that's larger than its window is kept whole, is drawn reduced, and waits.
- A window with room for only a few rings fills sooner, in as little as half a minute. One with
  three rows or fewer shows no flake at all.
- Humidity has five settings from 60% to 100%, and temperature has seven from -20°C to -2°C. The
  program starts at 90% and -14°C.
- Neighboring humidities may look alike.
- Starting again with n keeps the weather, the speed, the vapor view and looping, and ends a pause.
- Looping doesn't go on from a flake that would be lost, since rules 5, 9 and 15 come first. So an
  unsaved flake of three rings or fewer, which fills the window only because the window shrank,
  waits for more room, or for s or n. The exception is one that had already filled a window at its
  present size, which is replaced unsaved. A speck in a window with no room for a ring waits too.
- A flake that's larger than its window doesn't "fill" it, so looping waits.
- A flake whose file is deleted still counts as saved.
- Looping's ten seconds also begin afresh if the flake gets more room and fills that. A save, a
  nudge or a question doesn't put them off.
- Looping picks from the 34 weathers other than the one that's set when the ten seconds end. That
  isn't a change of weather, so nothing hurries. The new speck withdraws any question.
- While looping waits on a save that's in doubt, the status line says "Save in doubt: press s or n".
  While it waits on a small flake, the line says "Fully grown: s saves it, and n starts another".
- The question that n, q or Enter asks lapses after four seconds, paused or not, and doesn't stop
  the growth. Any other key that the program uses withdraws it and does its usual job, and that
  includes ? even when all the keys are listed, and an arrow at the album's end. A key that does
  nothing in the album leaves it standing, as Enter does on a refused file. While it stands, it
  covers any news of a save.
- Only y answers a question. The key that asked it asks again, for a fresh four seconds. With no
  question standing y does nothing, and it isn't among the listed keys.
- In any window of at least 30 columns by 8 rows, "q quit" is listed and no key's entry is cut
  short. The list never takes room from the flake. The status line can be cut short.
- The weather can be nudged during a pause.
- If nothing has frozen a second and a half after a change of weather, the flake skips ahead to its
  next ice, and then goes on at its usual pace. One that's paused or has no room does that as soon
  as it can grow. An arrow at the end of its scale is no change, and a new speck doesn't hurry.
- A band that a hand-drawn flake can't grow stays owed until something freezes.
- A brief band can be as little as one cell on each arm, or lie on the side branches alone.
- A save takes the first free number. If it fails, the status line says why for four seconds, and
  the flake carries on. The line begins "Save in doubt:" if the file is there all the same, or if
  there's no telling, and otherwise "Not saved:".
- s says "Already in snowflake-1.txt" only of the file that this flake was last saved to, and only
  if that can be read and is byte for byte what s would write. A save that failed doesn't count,
  so while every save is in doubt, each s makes a file.
- A file opens only if it's byte for byte what s writes, or used to write, for some flake that's in
  one piece and has ice at its center, apart from the changes that README.md lists. A line may end
  in one CR with spaces on either side of it, even the last line with no LF. A tab at a line's end,
  lines that end in CR alone, a blank first line or a legend out of order get it refused.
- The album's names are listed when a is pressed, and a file is read each time that it's turned to.
  Enter opens the flake that's shown, even if its file has changed since.
- The N of snowflake-N.txt is any run of digits, and goes by its value, so 007 comes before 10.
- If the folder has no saves, or can't be listed, the status line says so for four seconds.
- A link that leads out of the working folder is refused, as a file that can't be read.
- The album never shows the vapor view, and its status line covers any news of a save. Opening a
  flake drops that news. Opening isn't a change of weather, so nothing hurries.
- On a terminal with only 16 colors, the ice and the vapor are drawn on plain black, with no
  shading. One nudge always changes the tint, but two in a row can bring the same one back.
- Quitting saves nothing.
