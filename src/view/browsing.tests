// Looking through the album, and opening a flake from it. What Enter asks first is in
// questions.tests.
import io
import system { FakeDisk, FsError }
import ../palette { night, tint }
import ../save_format
import ../weather { Weather }
import ../helpers/crystals { cells_of, grown, grown_in_every_weather, ice_of, tints_of }
import ../helpers/keys { down, enter, keys_for, left, right, up }
import ../helpers/saves { example_drawing, example_save, put_save }
import ../helpers/screens { looks_sixfold, read_screen, read_strokes }
import ../helpers/windows { Window, asks_to_open, paused_at }

with Fs, Disk, FileInfo, FileControl = FakeDisk.new()

const byte_order_mark = "\u{feff}"

test "with no saves, a says so for four seconds, and the speck grows on" {
  var window = Window.new(80, 24)
  expect window.status_after("a") == "No saved flakes here"
  window.wait(3900ms)
  expect window.status_line() == "No saved flakes here"
  window.wait(1100ms)
  expect window.status_line().starts_with("Growing") and window.text().contains("--*--")
}

test "a folder that can't be listed says why" {
  var window = Window.new(80, 24)
  Fs.denied = ["."]
  expect window.status_after("a") == "No album: {FsError.denied}"
}

test "the album shows a save in its own tints, with its legend in place of the weather" {
  put_save(1)
  (cold, crisp) = (tint(Weather {}).color(), tint(Weather { temperature: :crisp }).color())
  var window = Window.new(80, 24)
  expect window.status_after("{down}va") == "snowflake-1.txt (1 of 1)"
  expect window.left_panel() == [("90% -14°C", cold), ("90% -11°C", crisp)]

  strokes = read_strokes(window.frame(), 39, 11)
  expect strokes.size == 9
  expect strokes.all((place, style) => style.color == if place == (0, 0) { cold } else { crisp })
  for (columns, rows) in [(80, 24), (40, 24)] {
    screen = window.resize(columns, rows)
    expect screen.contains("--*--")
    expect ["Humidity", "Air", "80%", "~"].all(words => not screen.contains(words))
  }
}

test "a legend that doesn't fit ends by counting the rest" {
  crystal = grown_in_every_weather()
  put_save(1, save_format.text(crystal, Weather {}))
  legend =
    crystal.weathers().map(weather => "{weather.humidity.percent}% {weather.temperature.celsius}°C")

  (rows, listed) = each((38, 35), (37, 33), (24, 20), (8, 4), (4, 0))
  var window = Window.new(200, rows)
  _ = window.press("a")
  rest: List<Text> = if listed < 35 { ["+{35 - listed} more"] } else { [] }
  expect window.left_panel().map(((words, _)) => words) == legend[..listed] + rest
}

test "the arrows browse by number, and each a lists the folder afresh" {
  for number in [2, 9, 10] { put_save(number) }
  io.save("notes.txt", "mine")
  var window = Window.new(80, 24)
  last = window.press("a")
  expect window.status_line() == "snowflake-10.txt (3 of 3)" and window.press(right) == last
  expect window.status_after(left) == "snowflake-9.txt (2 of 3)"
  expect window.status_after("asa") == "snowflake-10.txt (4 of 4)"
  expect window.status_after(left.repeat(each(3, 4))) == "snowflake-1.txt (1 of 4)"
  expect window.ice_on_screen().size == 1
}

test "other keys do nothing in the album, and a band that was owed still comes" {
  put_save(1)
  var window = paused_at(5)
  flake = cells_of(window.crystal())
  album_screen = window.press("{right}a")
  expect window.press("nns{up} vfl") == album_screen
  window.wait(30s)

  screen = window.press("a")
  expect screen.contains("Paused") and screen.contains("Humidity 90%") and screen.contains("-11°C")
  expect cells_of(window.crystal()) == flake and Fs.files.size == 1

  _ = window.press(" ")
  window.wait(3s)
  expect window.ice_in(Weather { temperature: :crisp }).size >= 6
}

test "a flake that isn't paused waits while the album is shown, and then grows on" {
  put_save(1)
  var window = Window.new(80, 24)
  window.skip_to(5)
  flake = cells_of(window.crystal())
  _ = window.press(each("a", "{right}a"))
  window.wait(30s)
  expect window.status_after("a").starts_with("Growing") and cells_of(window.crystal()) == flake
  window.wait(30s)
  expect window.rings() > 5
}

test "a refused file keeps its place, with an empty sky" {
  put_save(1)
  match each(0..6) {
    0 => put_save(2, example_save.replace("\n\n b b", "\n\n a b"))
    1 => put_save(2, example_save.trim_suffix(" b b\n"))
    2 => put_save(2, example_save.replace("b 90%", "b 95%"))
    3 => put_save(2, "")
    4 => io.make_folders("snowflake-2.txt")
    else => Fs.files["snowflake-2.txt"] = List.filled_by(5000, _ => u8(Random.below(256)))
  }

  (columns, rows) = each((80, 24), (40, 24))
  var window = Window.new(columns, rows)
  keys_row = window.text().lines().find_last_where(line => line.contains("q quit"))
  screen = window.press("a")
  expect window.status_line() == "Can't open snowflake-2.txt"
  expect window.ice_on_screen().is_empty() and not screen.contains("°C")
  expect read_screen(window.frame(), 0, 0).all((_, (_, style)) => style.background == night.color())
  if columns == 40 {
    expect screen.lines().find_where(line => line.contains("q quit")) == keys_row
  }

  expect window.press(enter) == screen
  expect window.status_after(left) == "snowflake-1.txt (1 of 2)"
}

type AlbumKeyNumber = Int where 0 <= it < 14

test "whatever is pressed in the album, no file changes, and only Enter and y take my flake" (
  is_paused: Bool,
  presses: [(AlbumKeyNumber, Bool); 12],
) {
  put_save(1)
  put_save(2, "damaged")
  put_save(3, example_drawing)
  files = copy Fs.files
  var window = Window.new(40, 12), number = 3, is_asking = false
  window.skip_to(4)
  window.app.is_paused = is_paused
  flake = cells_of(window.crystal())
  _ = window.press("a")
  for (key_number, then_waits) in presses {
    key = [enter, enter, "y", "y", left, left, right, "?", up, down, " ", "n", "s", "f"][key_number]
    status = window.status_after(key)
    expect Fs.files == files
    if key == "y" and is_asking {
      expect status == "Paused" and window.rings() == 1
      return
    }

    if key == left { number = max(number - 1, 1) }
    if key == right { number = min(number + 1, 3) }
    if [left, right, "?"].has(key) { is_asking = false }
    if key == enter { is_asking = number != 2 }
    expect if is_asking {
      status == asks_to_open
    } else {
      status.contains("snowflake-{number}.txt")
    }

    if then_waits {
      window.wait(4s, frame_time: 1s)
      is_asking = false
    }
  }

  _ = window.press("a")
  expect cells_of(window.crystal()) == flake and window.app.weather == Weather {}
  expect window.app.is_paused == is_paused
    and not window.app.settings.is_fast
    and not window.app.flake.is_saved()
}

test "a flake that's saved and opened another day looks the same, saves the same and grows on" {
  plates = Weather { humidity: :arid, temperature: :mild }
  ferns = Weather { humidity: :saturated, temperature: :frigid }
  var first = Window.new(80, 24)
  for (weather, rings) in [(plates, 3), (ferns, 8), (plates, 11)] {
    _ = first.press(keys_for(weather))
    first.skip_to(rings)
  }

  _ = first.press("s")
  var second = Window.new(80, 24)
  screen = second.press("a{enter}")
  expect screen.contains("Paused")
    and screen.contains("Humidity 60%")
    and screen.contains("at -2°C")
  expect second.ice_on_screen() == first.ice_on_screen()
  expect read_strokes(second.frame(), 39, 11) == read_strokes(first.frame(), 39, 11)

  _ = second.press("s")
  expect io.read("snowflake-2.txt") == io.read("snowflake-1.txt")

  _ = second.resize(120, 40)
  _ = second.press(" f")
  second.wait(20s)
  expect second.status_line().starts_with("Fully grown") and second.rings() == 19
  expect tints_of(first.crystal()).all(((hex, cell)) => second.crystal().at(hex) == cell)
}

test "Enter opens the flake that's shown, even if its file has been overwritten since" {
  put_save(1)
  var window = Window.new(80, 24)
  _ = window.press("a")
  shown = window.ice_on_screen()
  put_save(1, "hello")
  expect window.status_after(enter) == "Paused" and window.ice_on_screen() == shown
  expect window.status_after("s") == "Saved snowflake-2.txt"
  expect io.read_text("snowflake-2.txt") == example_save
  expect window.status_after("a{left}") == "Can't open snowflake-1.txt"
}

test "opening keeps the speed and the vapor view" {
  put_save(1)
  (is_fast, shows_vapor) = (each(false, true), each(false, true))
  var window = Window.new(80, 24)
  if is_fast { _ = window.press("f") }
  if shows_vapor { _ = window.press("v") }
  screen = window.press("a{enter} ")
  expect screen.contains(", fast") == is_fast and screen.contains("~ ~ ~") == shows_vapor
}

test "opening hurries nothing, even if the flake before was owed a band, but a nudge then does" {
  put_save(1, save_format.text(grown(5, Weather {}), Weather { temperature: :mild }))
  var window = Window.new(80, 24)
  _ = window.press(" {down}")
  window.wait(each(0s, 5s))
  _ = window.press("a{enter} ")
  window.wait(3s)
  expect ice_of(window.crystal()) == ice_of(grown(5, Weather {}))

  _ = window.press(left)
  window.wait(3s)
  expect window.ice_in(Weather { temperature: :cool }).size >= 6
}

test "an older save opens, and is saved again in the new form" {
  put_save(1, example_drawing.replace("\n", each("\n", "\r\n")))
  var window = Window.new(80, 24)
  _ = window.press("{down}a{enter}s")
  expect io.read_text("snowflake-2.txt")
    == "{example_drawing}\nWeather 90% -14C\na 90% -14C\n\n a a\na a a\n a a\n"
}

test "a save that has been through mail or an editor opens, and is saved as it first was" {
  var first = Window.new(80, 24)
  first.skip_to(3)
  _ = first.press(right)
  first.skip_to(6)
  _ = first.press("s")
  original = io.read_text("snowflake-1.txt")
  put_save(
    2,
    each(
      original.replace("\n", "\r\n"),
      byte_order_mark + original,
      original.replace("\n", "  \n"),
      original.trim_suffix("\n"),
      original + "\n\n",
      byte_order_mark + original.replace("\n", "  \r\n").trim_suffix("\r\n"),
    ),
  )

  var second = Window.new(80, 24)
  expect second.status_after("a") == "snowflake-2.txt (2 of 2)"
  expect second.status_after("{enter}s") == "Saved snowflake-3.txt"
  expect io.read_text("snowflake-3.txt") == original
}

test "a small window shows a large save reduced, pages the album's keys, and opens it whole" {
  var large = Window.new(200, 56)
  large.skip_to(12)
  _ = large.press(right)
  large.skip_to(27)
  _ = large.press("s")

  var window = Window.new(30, 8), screens: List<Text> = [window.press("a")]
  cells = window.ice_on_screen()
  expect cells.size > 6 and looks_sixfold(cells)
  for _ in 0..3 { screens.push(window.press("?")) }
  expect screens.all(screen => screen.contains("q quit"))
  for entry in ["←→ browse", "enter open", "a back"] {
    expect screens.any(screen => screen.contains(entry))
  }

  _ = window.press("{enter}s")
  expect io.read("snowflake-2.txt") == io.read("snowflake-1.txt")
}
