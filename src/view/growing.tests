// A flake growing in its window: its pace, pausing, the vapor, starting again and resizing.
import system { FakeDisk }
import ../app { tick_period }
import ../hex { Hex }
import ../sketch
import ../weather { Weather }
import ../helpers/crystals { ice_of }
import ../helpers/keys { down, left, right, up }
import ../helpers/screens { looks_sixfold, read_drawing }
import ../helpers/windows { Window }

with Fs, Disk, FileInfo, FileControl = FakeDisk.new()

test "a speck appears, and grows by itself" {
  var window = Window.new(80, 24)
  expect window.text().count("*") == 1
  window.wait(5s)
  expect window.text().contains("--*--")
}

test "left alone, the flake is fully grown after two to four minutes" {
  var window = Window.new(80, 24)
  window.wait(2m)
  expect window.text().contains("Growing")
  window.wait(2m)
  expect window.text().contains("Fully grown")
}

test "motes go on drifting around a fully grown flake" {
  var window = Window.new(80, 24)
  _ = window.press("f")
  window.wait(30s)
  before = window.text()
  window.wait(1s)
  expect before.contains("Fully grown") and window.text() != before
}

test "space pauses, and then resumes" {
  var window = Window.new(80, 24)
  paused = window.press(" ")
  window.wait(5s)
  expect paused.contains("Paused") and window.text() == paused

  _ = window.press(" ")
  window.wait(5s)
  expect window.text().contains("--*--")
}

test "f hurries the flake along, until it's pressed again" {
  var window = Window.new(80, 24)
  expect window.press("f").contains(", fast")
  expect not window.press("f").contains(", fast")

  _ = window.press("f")
  window.wait(30s)
  expect window.text().contains("Fully grown") and window.rings() == 11
}

test "v reveals the vapor, and then hides it" {
  var window = Window.new(80, 24)
  before = window.text()
  expect not before.contains("~") and window.press("v").contains("~ ~ ~")
  expect window.press("v") == before
}

test "n starts again from a speck, in the same weather" {
  var window = Window.new(80, 24)
  window.wait(5s)
  screen = window.press("{down} n")
  expect screen.contains("Growing") and window.rings() == 0
  expect window.crystal().at(Hex { q: 0, r: 0 }) == :ice(Weather { humidity: :fair })
}

test "n keeps the speed and the vapor view, whichever are on" {
  (is_fast, shows_vapor) = (each(false, true), each(false, true))
  var window = Window.new(80, 24)
  if is_fast { _ = window.press("f") }
  if shows_vapor { _ = window.press("v") }
  window.wait(5s)

  screen = window.press("n")
  expect screen.count("*") == 1 and not screen.contains("-*-")
  expect screen.contains(", fast") == is_fast and screen.contains("~ ~ ~") == shows_vapor
}

test "n grows a different flake each time" {
  var window = Window.new(80, 24), flakes = Set<Text>()
  _ = window.press("f")
  for _ in 0..4 {
    _ = window.press("ny")
    for _ in 0..300 { window.app.tick(11) }
    flakes.add(sketch.text(window.crystal()))
  }

  expect flakes.size > 1
}

test "a crystal outlasts a small window, and then grows on" {
  var window = Window.new(80, 24)
  _ = window.press("f")
  window.wait(12s)
  before = sketch.text(window.crystal())
  expect 5 <= window.rings() < 11

  expect window.resize(40, 10).contains("Shown reduced")
  for (columns, rows) in [(40, 10), (3, 50), (50, 2), (1, 1), (0, 0)] {
    _ = window.resize(columns, rows)
    window.wait(2s)
  }

  _ = window.resize(80, 24)
  reach = window.rings()
  expect window.ice_on_screen() == read_drawing(before, 2 * reach, reach)
  window.wait(5s)
  expect window.rings() > reach
}

test "a fully grown flake is on the screen at full size, and nearly touches its edges" {
  // These are on both sides of the sizes where the panels appear, and where another ring fits.
  (columns, rows) = each((80, 24), (80, 23), (79, 24), (78, 24), (45, 26), (44, 26), (45, 25))
  var window = Window.new(columns, rows)
  _ = window.press("f")
  window.wait(30s)
  expect window.text().contains("Fully grown")

  reach = window.rings()
  saved = read_drawing(sketch.text(window.crystal()), 2 * reach, reach)
  expect window.ice_on_screen() == saved
  expect columns - (4 * reach + 1) < 4 or rows - (2 * reach + 1) < 5
}

type Columns = Int where 0 <= it <= 90
type Rows = Int where 4 <= it <= 26
type KeyNumber = Int where 0 <= it < 8
type Fiddle = press(KeyNumber) | resize(Columns, Rows) | wait

test "whatever the watcher does, the screen shows a sixfold flake and no ice is lost" (
  fiddles: [Fiddle; 12],
) {
  var window = Window.new(80, 24), size: (Size, Size) = (80, 24)
  _ = window.press("f")
  for fiddle in fiddles {
    before = copy window.crystal()
    match fiddle {
      :press(number) => _ = window.press([up, down, left, right, " ", "v", "f", "?"][number])
      :resize(columns, rows) => {
        size = (columns, rows)
        _ = window.resize(columns, rows)
      }
      :wait => for _ in 0..30 { window.app.tick(11) }
    }

    window.wait(tick_period)
    expect ice_of(before).all(hex => window.crystal().at(hex) == before.at(hex))

    cells = window.ice_on_screen()
    expect looks_sixfold(cells) and (size.0 == 0 or cells.has(Hex { q: 0, r: 0 }))
  }
}
