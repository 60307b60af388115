import ./flakes { cells_of, ice_of }
import ./sketch
import ./weather { Humidity, Temperature }

// Ticks until the flake fills its room, and returns how long that took.
fn App.fill(edit self, room: Size) -> Duration {
  var time = 0s
  while @crystal.reach < room {
    @tick(room)
    time += tick_period
    expect time < 10m
  }

  time
}

test "a window of any usual size fills in a few minutes" {
  var app = App.new(1)
  expect 2m <= app.fill(each(11, 20, 35)) <= 4m
}

test "left alone, a speck fills an ordinary window in a few minutes, in any weather" {
  weather = Weather { humidity: each(Humidity.all), temperature: each(Temperature.all) }
  var app = App { crystal: Crystal.new(weather, 2), weather }
  expect 2m <= app.fill(11) <= 4m
}

test "even the smallest windows fill" {
  var app = App.new(1)
  expect 30s <= app.fill(each(1..=5)) <= 4m
}

test "after the first rings, fast is eight times as fast" {
  var slow = App.new(1)
  while slow.crystal.reach < 3 { slow.tick(11) }
  var fast = App { ..slow, is_fast: true }
  expect (slow.fill(11) - fast.fill(11) * 8).ms().abs() <= 1000
}

test "the first ring comes within five seconds" {
  var app = App.new(1)
  for _ in 0..50 { app.tick(11) }
  expect app.crystal.reach >= 1
}

test "a flake stops when it fills its room, and grows on when there's more" {
  var app = App.new(1)
  _ = app.fill(5)
  full = sketch.text(app.crystal)
  for _ in 0..1000 { app.tick(5) }
  expect sketch.text(app.crystal) == full

  _ = app.fill(6)
  expect app.crystal.reach == 6
}

type TicksLeftAlone = Int where 0 <= it <= 600

test "a hurry takes ordinary steps, and ends with the first ice" (
  ticks: TicksLeftAlone,
  nudge: Nudge,
  seed: u64,
) {
  var app = App.new(seed)
  for _ in 0..ticks { app.tick(11) }
  app.nudge(nudge)
  var expected = app.crystal
  ice_count = ice_of(expected).size
  while ice_of(expected).size == ice_count { _ = expected.step(app.weather) }

  // With so little room, a tick takes one step at most unless it hurries.
  app.work = 0
  app.hurry_band()
  app.tick(app.crystal.reach + 2)
  expect cells_of(app.crystal) == cells_of(expected)

  var left_alone = App { crystal: expected, weather: app.weather, work: app.work }
  for _ in 0..50 {
    app.tick(11)
    left_alone.tick(11)
  }

  expect cells_of(app.crystal) == cells_of(left_alone.crystal)
}
