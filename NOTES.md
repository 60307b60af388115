# Notes

## Open questions
- The spec doesn't say what happens when the window becomes smaller than the crystal. Here the
  crystal is kept whole, drawn reduced, and waits. It grows again when the window has room.
- The spec doesn't say how much damper the air has to be for rule 4 to show. Here 100% always has
  more branches than 60%, but neighboring settings can look alike. Ferns take 80% at -11°C or
  colder, 90% at -8°C and -5°C, and 100% at -2°C, and damper air than that adds few. At 80x24, a
  lull in the gusts can leave one flake with no side branches even at 90%.

## Rules that must always hold
1. My flake has sixfold symmetry, however much I fiddle.
2. Ice never melts or changes color: it keeps the tint of the weather that it froze in.
3. A cell freezes only beside ice, and by the vapor that reaches it, its icy neighbors and the
   weather.
4. Damp air makes visibly more branches than dry air.
5. Resizing the window never loses my crystal.
6. Left alone, a speck fills the window in a few minutes, in any weather.
7. Saving gives me the whole flake, and never overwrites a file.

## Other rules
- A flake stops growing when it reaches the edge of its window. If the window grows, so does it.
- A window with room for only a few rings fills sooner, in as little as half a minute.
- Besides its icy neighbors, a cell's growth depends on the cell just behind each one, which tells a
  branch's tip from a fork, and on which way the center and the arms lie.
- Humidity has five settings from 60% to 100%, and temperature has seven from -20°C to -2°C. The
  program starts at 90% and -14°C.
- Starting again asks no question. It keeps the weather, the speed and the vapor view, and ends a
  pause.
- The weather can be nudged during a pause.
- A saved flake is plain ASCII at full size, with no colors or vapor, under the first free number.
  If a save fails, the status line says why for four seconds, and the flake carries on.
- On a terminal with only 16 colors, the ice and the vapor are drawn on plain black, with no shading.
  One nudge always changes the tint, but two in a row can bring the same one back.
- Quitting saves nothing.
