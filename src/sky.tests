import ./helpers/crystals { grow_to, grown, grown_through, ice_of }
import ./helpers/screens {
  arm_bands, in_ascii, looks_sixfold, read_drawing, read_screen, read_strokes,
}
import ./weather { all_weathers }

fn painted(scene: Scene, columns: Int, rows: Int) -> Text {
  var frame = tui.Frame.new((columns, rows))
  paint(edit frame, scene)
  in_ascii(frame.text())
}

// The strokes that are painted in a frame with just this much room.
fn strokes_in(room: Int, scene: Scene) -> Map<(Int, Int), tui.Style> {
  var frame = tui.Frame.new((4 * room + 1, 2 * room + 1))
  paint(edit frame, scene)
  read_strokes(frame, 2 * room, room)
}

fn position(hex: Hex) -> (Int, Int) { (2 * hex.q + hex.r, hex.r) }

fn color_of(crystal: Crystal, hex: Hex) -> tui.Color {
  :ice(weather) = crystal.at(hex) else panic("that cell is air")
  tint(weather).color()
}

// Whether a character is enough brighter than its background to be seen at a glance. The
// closest case is a joint in the darkest tint, which shares its background with the palest plate.
fn stands_out(style: tui.Style) -> Bool {
  brightness(style.color) >= brightness(style.background) + 100
}

fn brightness(color: tui.Color) -> Int {
  :rgb(red, green, blue) = color else panic("that isn't a 24-bit color")
  Int(red) + green + blue
}

test "a flake that has just enough room is painted whole" (spells: [Weather; 4], seed: u64) {
  crystal = grown_through(spells, seed)
  expect room_in(49, 25) == crystal.reach and room_in(48, 25) == 11 and room_in(49, 24) == 11
  screen = painted(Scene { crystal, weather: spells[3] }, 49, 25)
  expect read_drawing(screen, 24, 12) == read_drawing(sketch.text(crystal), 24, 12)
}

test "ice is painted in the tint of the weather that it froze in" {
  first = Weather { humidity: :arid, temperature: :mild }
  second = Weather { humidity: :saturated, temperature: :bitter }
  var crystal = grown(4, first)
  _ = grow_to(edit crystal, 8, second)

  scene = Scene { crystal, weather: Weather {} }
  expect scene.cell_look(Hex { q: 3, r: 0 }).ink == tint(first)
  expect scene.cell_look(Hex { q: 6, r: 0 }).ink == tint(second)
}

test "on the screen, each stroke has its cell's tint, whatever the weather is now" (
  spells: [Weather; 4],
  seed: u64,
  weather: Weather,
  shows_vapor: Bool,
) {
  crystal = grown_through(spells, seed)
  strokes = strokes_in(12, Scene { crystal, weather, shows_vapor })
  for hex in ice_of(crystal) {
    expect strokes.get(position(hex))?.color == color_of(crystal, hex)
  }

  for (column, row), style in strokes {
    expect stands_out(style)
    is_joint = (column - row) % 2 != 0
    if is_joint {
      expect [column - 1, column + 1].any(end => strokes.get((end, row))?.color == style.color)
    }
  }
}

test "on a reduced screen, each stroke has the tint of the ice that it stands for" (
  spells: [Weather; 4],
  seed: u64,
  weather: Weather,
  shows_vapor: Bool,
) {
  crystal = grown_through(spells, seed)
  ice = ice_of(crystal)
  for room in 1..12 {
    strokes = strokes_in(room, Scene { crystal, weather, shows_vapor })
    expect strokes.has((0, 0)) and strokes.all((_, style) => stands_out(style))
    for (column, row), style in strokes {
      if (column - row) % 2 != 0 { continue }
      hex = Hex { q: (column - row) / 2, r: row }
      expect strokes.get(position(hex.turned())) == style
      expect strokes.get(position(hex.mirrored())) == style

      // Scaled down, that ice is within two cells of the stroke.
      expect ice.any(real => {
        offset = Hex { q: real.q * room - hex.q * 12, r: real.r * room - hex.r * 12 }
        offset.ring() < 2 * 12 and color_of(crystal, real) == style.color
      })
    }
  }
}

test "each change in the weather leaves a band on the screen, at full size and reduced" {
  spells = [
    Weather { humidity: :arid, temperature: :mild },
    Weather { humidity: :saturated, temperature: :bitter },
    Weather { humidity: :damp, temperature: :bitter },
    Weather { humidity: :damp, temperature: :frigid },
  ]

  scene = Scene { crystal: grown_through(spells, 1), weather: Weather {} }
  expect arm_bands(strokes_in(each(4..=13), scene)) == spells.map(spell => tint(spell).color())
}

test "a band begins as far out on the west arm as on the east" {
  var crystal = grown(2, Weather { humidity: :arid })
  _ = grow_to(edit crystal, 4, Weather { humidity: :arid, temperature: :bitter })
  strokes = strokes_in(4, Scene { crystal, weather: Weather {} })
  for column in 1..=8 {
    expect strokes[(-column, 0)].color == strokes[(column, 0)].color
  }
}

table in_a_mirror(glyph: Char) -> Char {
  '\u{2572}' => '\u{2571}'
  '\u{2571}' => '\u{2572}'
  else       => glyph
}

type Room = Int where 0 <= it <= 13

// Only these two mirrors, and the half turn that they make, take every character to another. A
// sixth of a turn does that for the cells, but not for the spaces between them.
test "the whole sky is the same in either mirror, to the last character and color" (
  spells: [Weather; 4],
  seed: u64,
  room: Room,
  shows_vapor: Bool,
  ticks: u16,
) {
  crystal = grown_through(spells, seed)
  var frame = tui.Frame.new((4 * room + 9, 2 * room + 1))
  paint(edit frame, Scene { crystal, weather: spells[0], shows_vapor, ticks })

  screen = read_screen(frame, 2 * room + 4, room)
  expect screen.size == frame.columns * frame.rows
  for (column, row), (glyph, style) in screen {
    expect screen[(-column, row)] == (in_a_mirror(glyph), style)
    expect screen[(column, -row)] == (in_a_mirror(glyph), style)
  }
}

test "the ice of every weather stands out, as a plate or as a line" {
  weather = each(all_weathers)
  strokes = strokes_in(1, Scene { crystal: grown(1, weather), weather, shows_vapor: true })
  expect strokes.size == 9
  expect strokes.all((_, style) => style.color == tint(weather).color() and stands_out(style))
}

test "frost, motes and vapor are all brighter than what's behind them" {
  shows_vapor = each(false, true)
  var crystal = grown(6, Weather {}), frame = tui.Frame.new((49, 25))
  for _ in 0..30 { _ = crystal.step(Weather {}) }
  paint(edit frame, Scene { crystal, weather: Weather {}, shows_vapor })
  for glyph in if shows_vapor { ["·", ":"] } else { ["·", "."] } {
    runs = frame.runs().flat_map(row => row.filter(run => run.text.contains(glyph)))
    expect not runs.is_empty()
    expect runs.all(run => brightness(run.style.color) >= brightness(run.style.background) + 60)
  }
}

test "on the screen, a plate has a brighter backing than a line, and thick vapor than thin" {
  crystal = grown(11, Weather { humidity: :arid, temperature: :bitter })
  strokes = strokes_in(11, Scene { crystal, weather: Weather {} })
  (plate, line) = (strokes[(0, 0)].background, strokes[(10, 0)].background)
  expect brightness(plate) > brightness(line) > brightness(night.color())

  var frame = tui.Frame.new((80, 23))
  paint(edit frame, Scene { crystal, weather: Weather {}, shows_vapor: true })
  runs = frame.runs().flat_map(row => row)
  backings = [".", ":"].map(glyph => {
    runs.filter(run => run.text.contains(glyph)).map(run => brightness(run.style.background))
  })

  expect (backings[0].min() else panic("no thin vapor"))
    < (backings[1].min() else panic("no thick vapor"))
}

test "frost shows around the speck before anything freezes" {
  var crystal = Crystal.new(Weather {}, 1)
  for _ in 0..30 { _ = crystal.step(Weather {}) }
  expect painted(Scene { crystal, weather: Weather {} }, 5, 3).lines() == [" · ·", "· * ·", " · ·"]
}

test "revealed vapor is darker between the arms than in the open" {
  crystal = grown(11, Weather { humidity: :arid, temperature: :bitter })
  scene = Scene { crystal, weather: Weather {}, shows_vapor: true }
  shades = [2, 5, 12].map(q => scene.cell_look(Hex { q, r: q }).paper.blue)
  expect shades[0] < shades[1] < shades[2]
}

test "motes drift toward the center, and there are more in thicker vapor" {
  full: Vapor = 100 * one_percent
  rings = List.filled_by(500, ring => ring + 1)
  motes = rings.filter(ring => has_mote(Spot { ring, side: 0 }, full, 0))
  expect motes.all(ring => has_mote(Spot { ring: ring - 1, side: 0 }, full, ticks_per_drift))
  expect rings.count(ring => has_mote(Spot { ring, side: 0 }, full / 4, 0)) < motes.size
}

test "a flake that's too large is reduced to fit, and is still sixfold" (
  spells: [Weather; 4],
  seed: u64,
) {
  scene = Scene { crystal: grown_through(spells, seed), weather: spells[3] }
  for room in 0..12 {
    // The frame is wide, so that ice which was left out of the reduction would show.
    cells = read_drawing(painted(scene, 61, 2 * room + 1), 30, room)
    expect cells.has(Hex { q: 0, r: 0 }) and cells.all((hex, _) => hex.ring() <= room)
    expect looks_sixfold(cells)
  }
}

test "reduced arms still reach the edge" {
  crystal = grown(11, Weather { humidity: :arid, temperature: :bitter })
  expect painted(Scene { crystal, weather: Weather {} }, 13, 7).lines()[3] == "------*------"
}

test "a reduced fern keeps its side branches" {
  scene = Scene { crystal: grown(20, Weather { humidity: :saturated }), weather: Weather {} }
  room = each(5..20)
  cells = read_drawing(painted(scene, 4 * room + 1, 2 * room + 1), 2 * room, room)
  expect cells.count((hex, _) => hex.spot().side > 0) >= 6 * room
}
