# Notes

## Open questions
- The spec doesn't say what happens when the window becomes smaller than the crystal. Here the
  crystal is kept whole, drawn reduced, and waits. It grows again when the window has room.

## Rules that must always hold
1. My flake has sixfold symmetry, however much I fiddle.
2. Ice never melts or changes color: it keeps the tint of the weather that it froze in.
3. A cell freezes only beside ice, and by the vapor that reaches it, its icy neighbors and the
   weather.
4. Damp air makes visibly more branches than dry air.
5. Resizing the window never loses my crystal.
6. Left alone, a speck fills the window in a few minutes, in any weather.
7. Saving gives me the whole flake, and never overwrites a file.

## Other rules
- A flake stops growing when it reaches the edge of its window. If the window grows, so does it.
- Humidity has five settings from 60% to 100%, and temperature has seven from -20°C to -2°C. The
  program starts at 90% and -14°C.
- Starting again asks no question. It keeps the weather, the speed and the vapor view, and ends a
  pause.
- The weather can be nudged during a pause.
- A saved flake is plain ASCII at full size, with no colors or vapor, under the first free number.
  If a save fails, the status line says why and the flake carries on.
- Quitting saves nothing.
