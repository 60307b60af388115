import ./helpers/crystals { grown_through, ice_of, tints_of }
import ./helpers/saves { parse_save }
import ./hex { Spot }
import ./sketch
import ./weather { all_weathers }

// Ticks until the flake fills its room, and returns how long that took.
fn App.fill(edit self, room: Size) -> Duration {
  var time = 0s
  while @flake.crystal.reach < room {
    @tick(room)
    time += tick_period
    expect time < 10m
  }

  time
}

test "a window of any usual size fills in a few minutes" {
  var app = App.new(1)
  expect 2m <= app.fill(each(11, 20, 35)) <= 4m
}

test "left alone, a speck fills an ordinary window in a few minutes, in any weather" {
  weather = each(all_weathers)
  var app = App { flake: Flake.speck(weather, 2), weather }
  expect 2m <= app.fill(11) <= 4m
}

test "even the smallest windows fill" {
  var app = App.new(1)
  expect 30s <= app.fill(each(1..=5)) <= 4m
}

test "after the first rings, fast is eight times as fast" {
  var slow = App.new(1)
  while slow.flake.crystal.reach < 3 { slow.tick(11) }
  var fast = App { ..slow, settings: Settings { is_fast: true } }
  expect (slow.fill(11) - fast.fill(11) * 8).ms().abs() <= 1000
}

test "the first ring comes within five seconds" {
  var app = App.new(1)
  for _ in 0..50 { app.tick(11) }
  expect app.flake.crystal.reach >= 1
}

test "a flake stops when it fills its room, and grows on when there's more" {
  var app = App.new(1)
  _ = app.fill(5)
  full = sketch.text(app.flake.crystal)
  for _ in 0..1000 { app.tick(5) }
  expect sketch.text(app.flake.crystal) == full

  _ = app.fill(6)
  expect app.flake.crystal.reach == 6
}

// The program just after this flake was opened and resumed.
fn opened(crystal: Crystal, weather: Weather, seed: u64 = 1) -> App {
  var app = App.new(1)
  app.open(parse_save(save_format.text(crystal, weather), seed))
  app.is_paused = false
  app
}

test "a grown flake that's opened takes a band at the first tick of a hurry, and fills its room" (
  spells: [Weather; 4],
  weather: Weather,
  nudge: Nudge,
  seed: u64,
) {
  crystal = grown_through(spells, seed)
  var app = opened(crystal, weather, seed)
  app.nudge(nudge)
  app.hurry_band()
  app.tick(15)
  expect app.flake.band is :formed and app.flake.is_saved() == (app.weather == weather)

  _ = app.fill(15)
  expect tints_of(crystal).all(((hex, cell)) => app.flake.crystal.at(hex) == cell)
}

// A plate with a deep, narrow slot where each arm should be, and a hole behind each corner so that
// it isn't a branch's tip. In dry, bitter air, nothing settles on it.
fn slotted_plate() -> Crystal {
  var ice = Map<Spot, Weather>()
  for ring in 0..=20 {
    for side in 0..=ring / 2 {
      is_air = (side == 0 and ring > 2) or (ring, side) == (19, 1)
      if not is_air { ice[Spot { ring, side }] = Weather {} }
    }
  }

  Crystal.from_ice(ice, Weather {}, 1) else panic("it's in one piece")
}

test "a hurry doesn't hang on a flake that was drawn by hand and can't grow in this weather" {
  var app = opened(slotted_plate(), Weather { humidity: :arid, temperature: :frigid })
  app.nudge(:colder)
  for _ in 0..200 { app.tick(27) }
  app.hurry_band()
  for _ in 0..3 { app.tick(27) }
  expect app.flake.band is :overdue and ice_of(app.flake.crystal) == ice_of(slotted_plate())

  // Milder air still leaves its band.
  for _ in 0..6 { app.nudge(:warmer) }
  app.hurry_band()
  for _ in 0..3 { app.tick(27) }
  expect app.flake.band is :formed
}
