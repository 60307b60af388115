// Nudging the weather, and the band of ice that each change leaves.
import system { FakeDisk }
import ../app { tick_period }
import ../hex { Hex }
import ../layout { Layout }
import ../weather { Weather }
import ../helpers/crystals { cells_of, ice_of }
import ../helpers/keys { down, keys_for, left, right, up }
import ../helpers/windows { Interruption, Window }

with Fs, Disk, FileInfo, FileControl = FakeDisk.new()

test "the arrows nudge the weather, as far as the ends of its scales" {
  var window = Window.new(each(80, 60), 24)
  expect window.text().contains("Humidity 90%") and window.text().contains("-14°C")
  expect window.press(down).contains("Humidity 80%")
  expect window.press(right).contains("-11°C")
  expect window.press(up.repeat(9)).contains("Humidity 100%")
  expect window.press(left.repeat(9)).contains("-20°C")
  expect window.press(down.repeat(9)).ends_with("Growing thin arms")
  expect window.press(right.repeat(9)).contains("Growing broad plates")
  expect window.app.weather == Weather { humidity: :arid, temperature: :mild }
}

test "the status line doesn't promise branches at 70% and -20°C" {
  var window = Window.new(80, 24)
  screen = window.press(keys_for(Weather { humidity: :dry, temperature: :bitter }))
  expect screen.contains("Growing thin arms that may branch")
}

test "the gauges mark the current weather" {
  var window = Window.new(80, 24)
  lines = window.press("{down}{left}").lines()
  expect lines[2].starts_with(" ▂ ▂ █ ▂ ▂ ") and lines[5].starts_with(" ▂ █ ▂ ▂ ▂ ▂ ▂ ")
}

test "the weather can be nudged during a pause, which goes on" {
  var window = Window.new(80, 24)
  screen = window.press(" {down}{right}")
  expect screen.contains("Paused") and screen.contains("Humidity 80%") and screen.contains("-11°C")
}

test "frost shows the tint that the next ice will have" {
  var window = Window.new(80, 24)
  window.wait(2s)
  _ = window.press(" ")
  cold = window.frost_color()
  _ = window.press(right.repeat(4))
  mild = window.frost_color()
  expect cold is :rgb(red, _, blue) and blue > red
  expect mild is :rgb(red, _, blue) and red > blue
}

test "a nudge tints the ice that forms after it" {
  var window = Window.new(80, 24)
  _ = window.press(down)
  window.wait(5s)
  expect window.crystal().at(Hex { q: 0, r: 0 }) == :ice(Weather { humidity: :damp })
  expect window.crystal().at(Hex { q: 1, r: 0 }) == :ice(Weather { humidity: :fair })
}

test "a nudge that's undone after three seconds leaves a band on all six arms" {
  (columns, rows) = each((80, 24), (40, 12), (200, 56))
  (first_keys, warmer) = each(
    ("", Weather { humidity: :damp, temperature: :crisp }),
    ("{down.repeat(3)}{left.repeat(2)}n", Weather { humidity: :arid, temperature: :frigid }),
  )

  var window = Window.new(columns, rows)
  _ = window.press(first_keys)
  window.skip_to(each(0, 2, Layout(columns, rows).room - 1))
  _ = window.press(right)
  window.wait(3s)
  _ = window.press(left)

  band = window.ice_in(warmer)
  expect band.size >= 6 and band.all(hex => band.has(hex.turned()))
}

test "a change during a pause leaves its band afterward, and one passed through leaves none" {
  var window = Window.new(80, 24)
  window.skip_to(5)
  before = ice_of(window.crystal())
  _ = window.press(" {down}{down}")
  window.wait(10s)
  expect ice_of(window.crystal()) == before

  _ = window.press(" ")
  window.wait(3s)
  expect window.ice_in(Weather { humidity: :dry }).size >= 6
  expect window.ice_in(Weather { humidity: :fair }).is_empty()
  expect window.text().contains("Growing thin arms that may branch")
}

test "a change to a fully grown flake leaves its band once there's room" {
  var window = Window.new(80, 24)
  window.skip_to(11)
  before = ice_of(window.crystal())
  _ = window.press(right)
  window.wait(10s)
  expect ice_of(window.crystal()) == before

  _ = window.resize(120, 40)
  window.wait(3s)
  expect window.ice_in(Weather { temperature: :crisp }).size >= 6
}

test "with a change every 20 seconds, each leaves a band and the flake takes 90 seconds or more" {
  var window = Window.new(80, 24)
  window.app.start_again(each(1, 2))
  first_change = each(0, 8, 17)
  var ice_before = 0
  for second in 0..90 {
    beat = second - first_change
    if beat % 20 == 0 {
      _ = window.press(if beat % 40 == 0 { right } else { left })
      ice_before = window.ice_in(window.app.weather).size
    }

    if beat % 20 == 3 {
      expect window.ice_in(window.app.weather).size >= ice_before + 6
    }

    window.wait(1s)
  }

  expect window.rings() < 11
}

test "an arrow at the end of its scale neither hurries the flake nor puts off a band" {
  var once = Window.new(80, 24), again = Window.new(80, 24)
  _ = once.press(up)
  for gap in [1s, 1s, 1s, 4s, 4s] {
    _ = again.press(up)
    once.wait(gap)
    again.wait(gap)
    expect cells_of(again.crystal()) == cells_of(once.crystal())
  }
}

test "settings that are passed through don't hurry the flake" {
  var window = Window.new(80, 24)
  for _ in 0..3 {
    _ = window.press(right)
    window.wait(1s)
  }

  expect window.rings() == 0
}

test "a new speck doesn't hurry for a change that came before it" {
  var window = Window.new(80, 24)
  _ = window.press(" {right}")
  window.wait(each(0s, 5s))
  _ = window.press("n")
  window.wait(3s)
  expect window.rings() == 0
}

type RoomyColumns = Int where 5 <= it <= 90
type RoomyRows = Int where 6 <= it <= 26
type ArrowNumber = Int where 0 <= it < 4
type TicksLeftAlone = Int where 0 <= it <= 400

// A change of weather, and what goes on around it.
data Spell {
  ticks_before: TicksLeftAlone,
  arrow: ArrowNumber,
  interruption: Interruption?,  // before each half second of growing
  is_busy: Bool,                // so that it draws only two frames a second
}

test "any weather that's held for three seconds of growing leaves a band" (
  columns: RoomyColumns,
  rows: RoomyRows,
  seed: u64,
  first_weather: Weather,
  is_fast: Bool,
  spells: [Spell; 3],
) {
  var window = Window.new(columns, rows)
  room = Layout(columns, rows).room
  _ = window.press(keys_for(first_weather))
  window.app.start_again(seed)
  window.app.settings.is_fast = is_fast
  for spell in spells {
    for _ in 0..spell.ticks_before { window.app.tick(room) }
    weather_before = window.app.weather
    _ = window.press([up, down, left, right][spell.arrow])
    weather = window.app.weather
    if weather == weather_before or window.rings() == room { continue }

    ice_before = window.ice_in(weather).size
    for _ in 0..6 {
      if spell.interruption is some(interruption) { window.interrupt(interruption) }
      window.wait(500ms, frame_time: if spell.is_busy { 500ms } else { tick_period })
    }

    expect window.ice_in(weather).size >= ice_before + 6
  }
}
