import ./flakes { grow_to, grown, grown_through, in_ascii, looks_sixfold, read_drawing }

fn painted(scene: Scene, columns: Int, rows: Int) -> Text {
  var frame = tui.Frame.new((columns, rows))
  paint(edit frame, scene)
  in_ascii(frame.text())
}

test "a flake that has just enough room is painted whole" (spells: [Weather; 4], seed: u64) {
  crystal = grown_through(spells, seed)
  expect room_in(49, 25) == crystal.reach and room_in(48, 25) == 11 and room_in(49, 24) == 11
  screen = painted(Scene { crystal, weather: spells[3] }, 49, 25)
  expect read_drawing(screen, 24, 12) == read_drawing(sketch.text(crystal), 24, 12)
}

test "ice is painted in the tint of the weather that it froze in" {
  first = Weather { humidity: :arid, temperature: :mild }
  second = Weather { humidity: :saturated, temperature: :bitter }
  var crystal = grown(4, first)
  _ = grow_to(edit crystal, 8, second)

  scene = Scene { crystal, weather: Weather {} }
  expect scene.cell_look(Hex { q: 3, r: 0 }).ink == tint(first)
  expect scene.cell_look(Hex { q: 6, r: 0 }).ink == tint(second)
}

test "frost shows around the speck before anything freezes" {
  var crystal = Crystal.new(Weather {}, 1)
  for _ in 0..30 { crystal.step(Weather {}) }
  expect painted(Scene { crystal, weather: Weather {} }, 5, 3).lines() == [" · ·", "· * ·", " · ·"]
}

test "revealed vapor is darker between the arms than in the open" {
  crystal = grown(11, Weather { humidity: :arid, temperature: :bitter })
  scene = Scene { crystal, weather: Weather {}, shows_vapor: true }
  shades = [2, 5, 12].map(q => scene.cell_look(Hex { q, r: q }).paper.blue)
  expect shades[0] < shades[1] < shades[2]
}

test "motes drift toward the center, and there are more in thicker vapor" {
  full: Vapor = 100 * one_percent
  rings = List.filled_by(500, ring => ring + 1)
  motes = rings.filter(ring => has_mote(Spot { ring, side: 0 }, full, 0))
  expect motes.all(ring => has_mote(Spot { ring: ring - 1, side: 0 }, full, ticks_per_drift))
  expect rings.count(ring => has_mote(Spot { ring, side: 0 }, full / 4, 0)) < motes.size
}

test "a flake that's too large is reduced to fit, and is still sixfold" (
  spells: [Weather; 4],
  seed: u64,
) {
  scene = Scene { crystal: grown_through(spells, seed), weather: spells[3] }
  for room in 0..12 {
    // The frame is wide, so that ice which was left out of the reduction would show.
    cells = read_drawing(painted(scene, 61, 2 * room + 1), 30, room)
    expect cells.has(Hex { q: 0, r: 0 }) and cells.all((hex, _) => hex.ring() <= room)
    expect looks_sixfold(cells)
  }
}

test "reduced arms still reach the edge" {
  crystal = grown(11, Weather { humidity: :arid, temperature: :bitter })
  expect painted(Scene { crystal, weather: Weather {} }, 13, 7).lines()[3] == "------*------"
}

test "a reduced fern keeps its side branches" {
  scene = Scene { crystal: grown(20, Weather { humidity: :saturated }), weather: Weather {} }
  room = each(5..20)
  cells = read_drawing(painted(scene, 4 * room + 1, 2 * room + 1), 2 * room, room)
  expect cells.count((hex, _) => hex.spot().side > 0) >= 6 * room
}
