import io
import system { FakeDisk, FsError }
import ./helpers/crystals { cells_of, grown, grown_in_every_weather, ice_of, tints_of }
import ./helpers/keys { down, enter, keys_for, left, right, up }
import ./helpers/saves { example_drawing, example_save, put_save, read_save }
import ./helpers/screens { looks_sixfold, read_drawing, read_screen, read_strokes }
import ./helpers/windows { Window, asks_to_open, fully_grown, paused_at, starts_soon, stays_grown }
import ./save_format
import ./hex { Hex }
import ./sketch

with Fs, Disk, FileInfo, FileControl = FakeDisk.new()

test "a speck appears, and grows by itself" {
  var window = Window.new(80, 24)
  expect window.text().count("*") == 1
  window.wait(5s)
  expect window.text().contains("--*--")
}

test "left alone, the flake is fully grown after two to four minutes" {
  var window = Window.new(80, 24)
  window.wait(2m)
  expect window.text().contains("Growing")
  window.wait(2m)
  expect window.text().contains("Fully grown")
}

test "motes go on drifting around a fully grown flake" {
  var window = Window.new(80, 24)
  _ = window.press("f")
  window.wait(30s)
  before = window.text()
  window.wait(1s)
  expect before.contains("Fully grown") and window.text() != before
}

test "space pauses, and then resumes" {
  var window = Window.new(80, 24)
  paused = window.press(" ")
  window.wait(5s)
  expect paused.contains("Paused") and window.text() == paused

  _ = window.press(" ")
  window.wait(5s)
  expect window.text().contains("--*--")
}

test "f hurries the flake along, until it's pressed again" {
  var window = Window.new(80, 24)
  expect window.press("f").contains(", fast")
  expect not window.press("f").contains(", fast")

  _ = window.press("f")
  window.wait(30s)
  expect window.text().contains("Fully grown") and window.rings() == 11
}

test "n starts again from a speck, in the same weather" {
  var window = Window.new(80, 24)
  window.wait(5s)
  screen = window.press("{down} n")
  expect screen.contains("Growing") and window.rings() == 0
  expect window.crystal().at(Hex { q: 0, r: 0 }) == :ice(Weather { humidity: :fair })
}

test "n keeps the speed and the vapor view, whichever are on" {
  (is_fast, shows_vapor) = (each(false, true), each(false, true))
  var window = Window.new(80, 24)
  if is_fast { _ = window.press("f") }
  if shows_vapor { _ = window.press("v") }
  window.wait(5s)

  screen = window.press("n")
  expect screen.count("*") == 1 and not screen.contains("-*-")
  expect screen.contains(", fast") == is_fast and screen.contains("~ ~ ~") == shows_vapor
}

test "n grows a different flake each time" {
  var window = Window.new(80, 24), flakes = Set<Text>()
  _ = window.press("f")
  for _ in 0..4 {
    _ = window.press("ny")
    for _ in 0..300 { window.app.tick(11) }
    flakes.add(sketch.text(window.crystal()))
  }

  expect flakes.size > 1
}

test "v reveals the vapor, and then hides it" {
  var window = Window.new(80, 24)
  before = window.text()
  expect not before.contains("~") and window.press("v").contains("~ ~ ~")
  expect window.press("v") == before
}

test "a crystal outlasts a small window, and then grows on" {
  var window = Window.new(80, 24)
  _ = window.press("f")
  window.wait(12s)
  before = sketch.text(window.crystal())
  expect 5 <= window.rings() < 11

  expect window.resize(40, 10).contains("Shown reduced")
  for (columns, rows) in [(40, 10), (3, 50), (50, 2), (1, 1), (0, 0)] {
    _ = window.resize(columns, rows)
    window.wait(2s)
  }

  _ = window.resize(80, 24)
  reach = window.rings()
  expect window.ice_on_screen() == read_drawing(before, 2 * reach, reach)
  window.wait(5s)
  expect window.rings() > reach
}

test "a fully grown flake is on the screen at full size, and nearly touches its edges" {
  // These are on both sides of the sizes where the panels appear, and where another ring fits.
  (columns, rows) = each((80, 24), (80, 23), (79, 24), (78, 24), (45, 26), (44, 26), (45, 25))
  var window = Window.new(columns, rows)
  _ = window.press("f")
  window.wait(30s)
  expect window.text().contains("Fully grown")

  reach = window.rings()
  saved = read_drawing(sketch.text(window.crystal()), 2 * reach, reach)
  expect window.ice_on_screen() == saved
  expect columns - (4 * reach + 1) < 4 or rows - (2 * reach + 1) < 5
}

type Columns = Int where 0 <= it <= 90
type Rows = Int where 4 <= it <= 26
type KeyNumber = Int where 0 <= it < 8
type Fiddle = press(KeyNumber) | resize(Columns, Rows) | wait

test "whatever the watcher does, the screen shows a sixfold flake and no ice is lost" (
  fiddles: [Fiddle; 12],
) {
  var window = Window.new(80, 24), size: (Size, Size) = (80, 24)
  _ = window.press("f")
  for fiddle in fiddles {
    before = copy window.crystal()
    match fiddle {
      :press(number) => _ = window.press([up, down, left, right, " ", "v", "f", "?"][number])
      :resize(columns, rows) => {
        size = (columns, rows)
        _ = window.resize(columns, rows)
      }
      :wait => for _ in 0..30 { window.app.tick(11) }
    }

    window.wait(tick_period)
    expect ice_of(before).all(hex => window.crystal().at(hex) == before.at(hex))

    cells = window.ice_on_screen()
    expect looks_sixfold(cells) and (size.0 == 0 or cells.has(Hex { q: 0, r: 0 }))
  }
}

test "with no saves, a says so for four seconds, and the speck grows on" {
  var window = Window.new(80, 24)
  expect window.status_after("a") == "No saved flakes here"
  window.wait(3900ms)
  expect window.status_line() == "No saved flakes here"
  window.wait(1100ms)
  expect window.status_line().starts_with("Growing") and window.text().contains("--*--")
}

test "a folder that can't be listed says why" {
  var window = Window.new(80, 24)
  Fs.denied = ["."]
  expect window.status_after("a") == "No album: {FsError.denied}"
}

test "the album shows a save in its own tints, with its legend in place of the weather" {
  put_save(1)
  (cold, crisp) = (tint(Weather {}).color(), tint(Weather { temperature: :crisp }).color())
  var window = Window.new(80, 24)
  expect window.status_after("{down}va") == "snowflake-1.txt (1 of 1)"
  expect window.left_panel() == [("90% -14°C", cold), ("90% -11°C", crisp)]

  strokes = read_strokes(window.frame(), 39, 11)
  expect strokes.size == 9
  expect strokes.all((place, style) => style.color == if place == (0, 0) { cold } else { crisp })
  for (columns, rows) in [(80, 24), (40, 24)] {
    screen = window.resize(columns, rows)
    expect screen.contains("--*--")
    expect ["Humidity", "Air", "80%", "~"].all(words => not screen.contains(words))
  }
}

test "a legend that doesn't fit ends by counting the rest" {
  crystal = grown_in_every_weather()
  put_save(1, save_format.text(crystal, Weather {}))
  legend =
    crystal.weathers().map(weather => "{weather.humidity.percent}% {weather.temperature.celsius}°C")

  (rows, listed) = each((38, 35), (37, 33), (24, 20), (8, 4), (4, 0))
  var window = Window.new(200, rows)
  _ = window.press("a")
  rest: List<Text> = if listed < 35 { ["+{35 - listed} more"] } else { [] }
  expect window.left_panel().map(((words, _)) => words) == legend[..listed] + rest
}

test "the arrows browse by number, and each a lists the folder afresh" {
  for number in [2, 9, 10] { put_save(number) }
  io.save("notes.txt", "mine")
  var window = Window.new(80, 24)
  last = window.press("a")
  expect window.status_line() == "snowflake-10.txt (3 of 3)" and window.press(right) == last
  expect window.status_after(left) == "snowflake-9.txt (2 of 3)"
  expect window.status_after("asa") == "snowflake-10.txt (4 of 4)"
  expect window.status_after(left.repeat(each(3, 4))) == "snowflake-1.txt (1 of 4)"
  expect window.ice_on_screen().size == 1
}

test "other keys do nothing in the album, and a band that was owed still comes" {
  put_save(1)
  var window = paused_at(5)
  flake = cells_of(window.crystal())
  album_screen = window.press("{right}a")
  expect window.press("nns{up} vfl") == album_screen
  window.wait(30s)

  screen = window.press("a")
  expect screen.contains("Paused") and screen.contains("Humidity 90%") and screen.contains("-11°C")
  expect cells_of(window.crystal()) == flake and Fs.files.size == 1

  _ = window.press(" ")
  window.wait(3s)
  expect window.ice_in(Weather { temperature: :crisp }).size >= 6
}

test "a flake that isn't paused waits while the album is shown, and then grows on" {
  put_save(1)
  var window = Window.new(80, 24)
  window.skip_to(5)
  flake = cells_of(window.crystal())
  _ = window.press(each("a", "{right}a"))
  window.wait(30s)
  expect window.status_after("a").starts_with("Growing") and cells_of(window.crystal()) == flake
  window.wait(30s)
  expect window.rings() > 5
}

test "a refused file keeps its place, with an empty sky" {
  put_save(1)
  match each(0..6) {
    0 => put_save(2, example_save.replace("\n\n b b", "\n\n a b"))
    1 => put_save(2, example_save.trim_suffix(" b b\n"))
    2 => put_save(2, example_save.replace("b 90%", "b 95%"))
    3 => put_save(2, "")
    4 => io.make_folders("snowflake-2.txt")
    else => Fs.files["snowflake-2.txt"] = List.filled_by(5000, _ => u8(Random.below(256)))
  }

  (columns, rows) = each((80, 24), (40, 24))
  var window = Window.new(columns, rows)
  keys_row = window.text().lines().find_last_where(line => line.contains("q quit"))
  screen = window.press("a")
  expect window.status_line() == "Can't open snowflake-2.txt"
  expect window.ice_on_screen().is_empty() and not screen.contains("°C")
  expect read_screen(window.frame(), 0, 0).all((_, (_, style)) => style.background == night.color())
  if columns == 40 {
    expect screen.lines().find_where(line => line.contains("q quit")) == keys_row
  }

  expect window.press(enter) == screen
  expect window.status_after(left) == "snowflake-1.txt (1 of 2)"
}

test "a flake that's saved and opened another day looks the same, saves the same and grows on" {
  plates = Weather { humidity: :arid, temperature: :mild }
  ferns = Weather { humidity: :saturated, temperature: :frigid }
  var first = Window.new(80, 24)
  for (weather, rings) in [(plates, 3), (ferns, 8), (plates, 11)] {
    _ = first.press(keys_for(weather))
    first.skip_to(rings)
  }

  _ = first.press("s")
  var second = Window.new(80, 24)
  screen = second.press("a{enter}")
  expect screen.contains("Paused")
    and screen.contains("Humidity 60%")
    and screen.contains("at -2°C")
  expect second.ice_on_screen() == first.ice_on_screen()
  expect read_strokes(second.frame(), 39, 11) == read_strokes(first.frame(), 39, 11)

  _ = second.press("s")
  expect io.read("snowflake-2.txt") == io.read("snowflake-1.txt")

  _ = second.resize(120, 40)
  _ = second.press(" f")
  second.wait(20s)
  expect second.status_line().starts_with("Fully grown") and second.rings() == 19
  expect tints_of(first.crystal()).all(((hex, cell)) => second.crystal().at(hex) == cell)
}

test "opening keeps the speed and the vapor view" {
  put_save(1)
  (is_fast, shows_vapor) = (each(false, true), each(false, true))
  var window = Window.new(80, 24)
  if is_fast { _ = window.press("f") }
  if shows_vapor { _ = window.press("v") }
  screen = window.press("a{enter} ")
  expect screen.contains(", fast") == is_fast and screen.contains("~ ~ ~") == shows_vapor
}

test "opening hurries nothing, even if the flake before was owed a band, but a nudge then does" {
  put_save(1, save_format.text(grown(5, Weather {}), Weather { temperature: :mild }))
  var window = Window.new(80, 24)
  _ = window.press(" {down}")
  window.wait(each(0s, 5s))
  _ = window.press("a{enter} ")
  window.wait(3s)
  expect ice_of(window.crystal()) == ice_of(grown(5, Weather {}))

  _ = window.press(left)
  window.wait(3s)
  expect window.ice_in(Weather { temperature: :cool }).size >= 6
}

test "an older save opens, and is saved again in the new form" {
  put_save(1, example_drawing.replace("\n", each("\n", "\r\n")))
  var window = Window.new(80, 24)
  _ = window.press("{down}a{enter}s")
  expect io.read_text("snowflake-2.txt")
    == "{example_drawing}\nWeather 90% -14C\na 90% -14C\n\n a a\na a a\n a a\n"
}

const byte_order_mark = "\u{feff}"

test "a save that has been through mail or an editor opens, and is saved as it first was" {
  var first = Window.new(80, 24)
  first.skip_to(3)
  _ = first.press(right)
  first.skip_to(6)
  _ = first.press("s")
  original = io.read_text("snowflake-1.txt")
  put_save(
    2,
    each(
      original.replace("\n", "\r\n"),
      byte_order_mark + original,
      original.replace("\n", "  \n"),
      original.trim_suffix("\n"),
      original + "\n\n",
      byte_order_mark + original.replace("\n", "  \r\n").trim_suffix("\r\n"),
    ),
  )

  var second = Window.new(80, 24)
  expect second.status_after("a") == "snowflake-2.txt (2 of 2)"
  expect second.status_after("{enter}s") == "Saved snowflake-3.txt"
  expect io.read_text("snowflake-3.txt") == original
}

test "a small window shows a large save reduced, pages the album's keys, and opens it whole" {
  var large = Window.new(200, 56)
  large.skip_to(12)
  _ = large.press(right)
  large.skip_to(27)
  _ = large.press("s")

  var window = Window.new(30, 8), screens: List<Text> = [window.press("a")]
  cells = window.ice_on_screen()
  expect cells.size > 6 and looks_sixfold(cells)
  for _ in 0..3 { screens.push(window.press("?")) }
  expect screens.all(screen => screen.contains("q quit"))
  for entry in ["←→ browse", "enter open", "a back"] {
    expect screens.any(screen => screen.contains(entry))
  }

  _ = window.press("{enter}s")
  expect io.read("snowflake-2.txt") == io.read("snowflake-1.txt")
}

type AlbumKeyNumber = Int where 0 <= it < 14

test "whatever is pressed in the album, no file changes, and only Enter and y take my flake" (
  is_paused: Bool,
  presses: [(AlbumKeyNumber, Bool); 12],
) {
  put_save(1)
  put_save(2, "damaged")
  put_save(3, example_drawing)
  files = copy Fs.files
  var window = Window.new(40, 12), number = 3, is_asking = false
  window.skip_to(4)
  window.app.is_paused = is_paused
  flake = cells_of(window.crystal())
  _ = window.press("a")
  for (key_number, then_waits) in presses {
    key = [enter, enter, "y", "y", left, left, right, "?", up, down, " ", "n", "s", "f"][key_number]
    status = window.status_after(key)
    expect Fs.files == files
    if key == "y" and is_asking {
      expect status == "Paused" and window.rings() == 1
      return
    }

    if key == left { number = max(number - 1, 1) }
    if key == right { number = min(number + 1, 3) }
    if [left, right, "?"].has(key) { is_asking = false }
    if key == enter { is_asking = number != 2 }
    expect if is_asking {
      status == asks_to_open
    } else {
      status.contains("snowflake-{number}.txt")
    }

    if then_waits {
      window.wait(4s, frame_time: 1s)
      is_asking = false
    }
  }

  _ = window.press("a")
  expect cells_of(window.crystal()) == flake and window.app.weather == Weather {}
  expect window.app.is_paused == is_paused and not window.app.is_fast and not window.app.is_saved
}

test "l turns looping on, and off again" {
  var window = Window.new(80, 24)
  expect window.status_line() == "Growing feathery branches"
  expect window.status_after("l") == "Growing feathery branches, looping"
  expect window.status_after("f") == "Growing feathery branches, fast, looping"
  expect window.status_after("l") == "Growing feathery branches, fast"

  window.skip_to(11)
  flake = cells_of(window.crystal())
  window.wait(1m)
  expect window.status_line() == stays_grown and cells_of(window.crystal()) == flake
  expect Fs.files.is_empty()
}

test "n and Enter leave looping as it is, and l does nothing in the album" {
  put_save(1)
  is_looping = each(false, true)
  var window = Window.new(80, 24)
  if is_looping { _ = window.press("l") }
  status = window.status_after(each("n", "a{enter} ", "ala"))
  expect status.starts_with("Growing") and status.ends_with(", looping") == is_looping
}

test "looping saves a fully grown flake after ten seconds, and starts a speck in other weather" {
  var window = Window.new(80, 24)
  _ = window.press("lfv")
  while window.rings() < 11 { window.wait(tick_period) }
  expect window.status_line() == starts_soon
  flake = tints_of(window.crystal())
  window.expect_speck_after(10s)
  expect window.status_line() == "Saved snowflake-1.txt" and window.text().contains("~ ~ ~")
  expect tints_of(read_save(1).crystal) == flake
  expect io.read_text("snowflake-1.txt").contains("\nWeather 90% -14C\n")

  weather = window.app.weather
  expect weather != Weather {}
  expect read_strokes(window.frame(), 39, 11)[(0, 0)].color == tint(weather).color()
  window.wait(4s)
  expect window.status_line() == "Growing {weather.habit()}, fast, looping"
}

test "the ten seconds are the same at the usual speed, and with few frames" {
  var window = fully_grown("l")
  window.wait(9500ms, frame_time: each(tick_period, 500ms))
  window.expect_speck_after(500ms)
  expect Fs.files.size == 1
}

test "looping doesn't save a flake again, and neither s nor a nudge puts it off" {
  var window = fully_grown("l")
  window.wait(5s)
  _ = window.press(each("s", "s{right}", "{right}s"))
  weather = window.app.weather
  window.expect_speck_after(5s)
  expect io.list_names(".") == ["snowflake-1.txt"] and window.app.weather != weather

  // The speck isn't owed a band.
  window.wait(2s)
  expect window.rings() == 0
}

test "the ten seconds begin afresh after a pause or the album, however brief" {
  put_save(7)
  (away, back) = each((" ", " "), ("al", "a"), ("  ", ""), ("aa", ""))
  var window = fully_grown("l")
  window.wait(8s)
  _ = window.press(away)
  if back != "" { window.expect_to_stay(1m) }
  expect window.status_after(back) == starts_soon
  window.expect_speck_after(10s)
  expect read_save(1).crystal.reach == 11
}

test "the ten seconds begin afresh when looping is turned on" {
  var window = fully_grown("")
  window.expect_to_stay(1m)
  expect window.status_after("l") == starts_soon
  window.expect_to_stay(9s)
  for keys in each(["l", "l"], ["ll", ""]) { _ = window.press(keys) }
  window.expect_speck_after(10s)
  expect read_save(1).crystal.reach == 11
}

test "an opened flake waits while it's paused, and looping doesn't save it again" {
  put_save(1, save_format.text(grown(11, Weather {}), Weather {}))
  var window = Window.new(80, 24)
  expect window.status_after("la{enter}") == "Paused"
  window.expect_to_stay(1m)
  expect window.status_line() == "Paused" and window.status_after(" ") == starts_soon
  window.expect_speck_after(10s)
  expect Fs.files.size == 1

  weather = window.app.weather
  expect window.status_after("n").ends_with(", looping") and window.app.weather == weather
}

test "looping saves a flake from four rings up" {
  (rows, rings) = each((8, 3), (10, 4))
  var window = fully_grown("l", 80, rows)
  expect window.rings() == rings
  window.expect_speck_after(10s)
  expect Fs.files.is_empty() == (rings == 3)
}

test "in a window with room for two rings, one flake follows another and none is saved" {
  var window = Window.new(30, 8), speck_count = 0
  _ = window.press("l")
  for _ in 0..300 {
    was_grown = window.rings() == 2
    window.wait(1s)
    if was_grown and window.rings() == 0 { speck_count += 1 }
  }

  expect speck_count >= 3 and Fs.files.is_empty()
}

test "the new speck withdraws a question, so that the news of the save shows" {
  var window = fully_grown("l")
  window.wait(8s)
  expect window.status_after(each("n", "q")).starts_with("Unsaved flake")
  window.expect_speck_after(2s)
  expect window.status_line() == "Saved snowflake-1.txt" and not window.session.has_quit()
}

test "looping leaves a reduced flake alone, and a flake that gets more room grows on" {
  var window = fully_grown("l")
  window.wait(8s)
  expect window.resize(40, 10).contains("Shown reduced")
  window.expect_to_stay(1m)
  _ = window.resize(80, 24)
  window.expect_to_stay(9900ms)

  // The window grows just before the ten seconds end.
  _ = window.resize(100, 26)
  window.wait(tick_period)
  expect window.status_line().starts_with("Growing")
  while window.rings() < 12 { window.wait(tick_period) }
  window.expect_speck_after(10s)
  expect read_save(1).crystal.reach == 12
}

test "while looping, a window that shrinks around a flake doesn't lose it" {
  (rings, rows) = each((0, 3), (1, 4), (3, 8), (4, 10))
  var window = Window.new(80, 24)
  _ = window.press("l")
  while window.rings() < rings { window.wait(tick_period) }
  flake = tints_of(window.crystal())
  _ = window.resize(80, rows)
  expect Layout(80, rows).room == rings
  if rings == 4 {
    window.expect_speck_after(10s)
    expect tints_of(read_save(1).crystal) == flake
    return
  }

  window.expect_to_stay(1m)
  expect window.status_line() == stays_grown
  _ = window.resize(80, 24)
  expect window.status_line().ends_with(", looping") and tints_of(window.crystal()) == flake
}
