import ./flakes { in_ascii }
import ./hex { Hex }

// The program in a window with no terminal behind it.
type Window { app: App, session: ui.Session }

fn Window.new(columns: Int, rows: Int) -> Window {
  var window = Window { app: App.new(1), session: ui.Session.new((columns, rows)) }
  _ = window.text()
  window
}

fn Window.text(edit self) -> Text {
  frame = @session.render((edit provider) => with ui.View = edit provider { show(edit @app) })
  in_ascii(frame.text())
}

fn Window.wait(edit self, time: Duration) {
  for _ in 0..time.ms() / tick_period.ms() {
    @session.advance(tick_period)
    _ = @text()
  }
}

const up = "\x1b[A"
const down = "\x1b[B"
const right = "\x1b[C"
const left = "\x1b[D"

// Returns the screen after these keys.
fn Window.press(edit self, keys: Str) -> Text {
  @session.send_keys(keys)
  @text()
}

test "a speck appears, and grows by itself" {
  var window = Window.new(80, 24)
  expect window.text().count("*") == 1
  window.wait(5s)
  expect window.text().contains("--*--")
}

test "the arrows nudge the weather, as far as the ends of its scales" {
  var window = Window.new(each(80, 60), 24)
  expect window.text().contains("Humidity 90%") and window.text().contains("-14°C")
  expect window.press(down).contains("Humidity 80%")
  expect window.press(right).contains("-11°C")
  expect window.press(up.repeat(9)).contains("Humidity 100%")
  expect window.press(left.repeat(9)).contains("-20°C")
  expect window.press(down.repeat(9)).contains("Growing thin arms")
  expect window.press(right.repeat(9)).contains("Growing broad plates")
  expect window.app.weather == Weather { humidity: :arid, temperature: :mild }
}

test "a nudge tints the ice that forms after it" {
  var window = Window.new(80, 24)
  _ = window.press(down)
  window.wait(5s)
  expect window.app.crystal.at(Hex { q: 0, r: 0 }) == :ice(Weather { humidity: :damp })
  expect window.app.crystal.at(Hex { q: 1, r: 0 }) == :ice(Weather { humidity: :fair })
}

test "space pauses, and then resumes" {
  var window = Window.new(80, 24)
  paused = window.press(" ")
  window.wait(5s)
  expect paused.contains("Paused") and window.text() == paused

  _ = window.press(" ")
  window.wait(5s)
  expect window.text().contains("--*--")
}

test "f hurries the flake along, until it's pressed again" {
  var window = Window.new(80, 24)
  expect window.press("f").contains(", fast")
  expect not window.press("f").contains(", fast")

  _ = window.press("f")
  window.wait(30s)
  expect window.text().contains("Fully grown") and window.app.crystal.reach == 11
}

test "n starts again from a speck, in the same weather" {
  var window = Window.new(80, 24)
  window.wait(5s)
  screen = window.press("{down} n")
  expect screen.contains("Growing") and window.app.crystal.reach == 0
  expect window.app.crystal.at(Hex { q: 0, r: 0 }) == :ice(Weather { humidity: :fair })
}

test "v reveals the vapor, and then hides it" {
  var window = Window.new(80, 24)
  before = window.text()
  expect not before.contains("~") and window.press("v").contains("~ ~ ~")
  expect window.press("v") == before
}
