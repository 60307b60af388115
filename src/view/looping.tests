// Looping from one flake to the next. What it does when a save fails is in saving.tests.
import io
import system { FakeDisk }
import ../app { tick_period }
import ../layout { Layout }
import ../palette { tint }
import ../save_format
import ../weather { Weather }
import ../helpers/crystals { cells_of, grown, tints_of }
import ../helpers/keys { enter, keys_for, right }
import ../helpers/saves { put_save, read_save }
import ../helpers/screens { read_strokes }
import ../helpers/windows { Window, fully_grown, starts_soon, stays_grown }

with Fs, Disk, FileInfo, FileControl = FakeDisk.new()

test "l turns looping on, and off again" {
  var window = Window.new(80, 24)
  expect window.status_line() == "Growing feathery branches"
  expect window.status_after("l") == "Growing feathery branches, looping"
  expect window.status_after("f") == "Growing feathery branches, fast, looping"
  expect window.status_after("l") == "Growing feathery branches, fast"

  window.skip_to(11)
  flake = cells_of(window.crystal())
  window.wait(1m)
  expect window.status_line() == stays_grown and cells_of(window.crystal()) == flake
  expect Fs.files.is_empty()
}

test "n and Enter leave looping as it is, and l does nothing in the album" {
  put_save(1)
  is_looping = each(false, true)
  var window = Window.new(80, 24)
  if is_looping { _ = window.press("l") }
  status = window.status_after(each("n", "a{enter} ", "ala"))
  expect status.starts_with("Growing") and status.ends_with(", looping") == is_looping
}

test "looping saves a fully grown flake after ten seconds, and starts a speck in other weather" {
  var window = Window.new(80, 24)
  _ = window.press("lfv")
  while window.rings() < 11 { window.wait(tick_period) }
  expect window.status_line() == starts_soon
  flake = tints_of(window.crystal())
  window.expect_speck_after(10s)
  expect window.status_line() == "Saved snowflake-1.txt" and window.text().contains("~ ~ ~")
  expect tints_of(read_save(1).crystal) == flake
  expect io.read_text("snowflake-1.txt").contains("\nWeather 90% -14C\n")

  weather = window.app.weather
  expect weather != Weather {}
  expect read_strokes(window.frame(), 39, 11)[(0, 0)].color == tint(weather).color()
  window.wait(4s)
  expect window.status_line() == "Growing {weather.habit()}, fast, looping"
}

test "the ten seconds are the same at the usual speed, and with few frames" {
  var window = fully_grown("l")
  window.wait(9500ms, frame_time: each(tick_period, 500ms))
  window.expect_speck_after(500ms)
  expect Fs.files.size == 1
}

test "looping doesn't save a flake again, and neither s nor a nudge puts it off" {
  var window = fully_grown("l")
  window.wait(5s)
  _ = window.press(each("s", "s{right}", "{right}s"))
  weather = window.app.weather
  window.expect_speck_after(5s)
  expect io.list_names(".") == ["snowflake-1.txt"] and window.app.weather != weather

  // The speck isn't owed a band.
  window.wait(2s)
  expect window.rings() == 0
}

test "the ten seconds begin afresh after a pause or the album, however brief" {
  put_save(7)
  (away, back) = each((" ", " "), ("al", "a"), ("  ", ""), ("aa", ""))
  var window = fully_grown("l")
  window.wait(8s)
  _ = window.press(away)
  if back != "" { window.expect_to_stay(1m) }
  expect window.status_after(back) == starts_soon
  window.expect_speck_after(10s)
  expect read_save(1).crystal.reach == 11
}

test "the ten seconds begin afresh when looping is turned on" {
  var window = fully_grown("")
  window.expect_to_stay(1m)
  expect window.status_after("l") == starts_soon
  window.expect_to_stay(9s)
  for keys in each(["l", "l"], ["ll", ""]) { _ = window.press(keys) }
  window.expect_speck_after(10s)
  expect read_save(1).crystal.reach == 11
}

test "an opened flake waits while it's paused, and looping doesn't save it again" {
  put_save(1, save_format.text(grown(11, Weather {}), Weather {}))
  var window = Window.new(80, 24)
  expect window.status_after("la{enter}") == "Paused"
  window.expect_to_stay(1m)
  expect window.status_line() == "Paused" and window.status_after(" ") == starts_soon
  window.expect_speck_after(10s)
  expect Fs.files.size == 1

  weather = window.app.weather
  expect window.status_after("n").ends_with(", looping") and window.app.weather == weather
}

test "looping saves a flake from four rings up" {
  (rows, rings) = each((8, 3), (10, 4))
  var window = fully_grown("l", 80, rows)
  expect window.rings() == rings
  window.expect_speck_after(10s)
  expect Fs.files.is_empty() == (rings == 3)
}

test "in a window with room for two rings, one flake follows another and none is saved" {
  var window = Window.new(30, 8), speck_count = 0
  _ = window.press("l")
  for _ in 0..300 {
    was_grown = window.rings() == 2
    window.wait(1s)
    if was_grown and window.rings() == 0 { speck_count += 1 }
  }

  expect speck_count >= 3 and Fs.files.is_empty()
}

test "the new speck withdraws a question, so that the news of the save shows" {
  var window = fully_grown("l")
  window.wait(8s)
  expect window.status_after(each("n", "q")).starts_with("Unsaved flake")
  window.expect_speck_after(2s)
  expect window.status_line() == "Saved snowflake-1.txt" and not window.session.has_quit()
}

test "looping leaves a reduced flake alone, and a flake that gets more room grows on" {
  var window = fully_grown("l")
  window.wait(8s)
  expect window.resize(40, 10).contains("Shown reduced")
  window.expect_to_stay(1m)
  _ = window.resize(80, 24)
  window.expect_to_stay(9900ms)

  // The window grows just before the ten seconds end.
  _ = window.resize(100, 26)
  window.wait(tick_period)
  expect window.status_line().starts_with("Growing")
  while window.rings() < 12 { window.wait(tick_period) }
  window.expect_speck_after(10s)
  expect read_save(1).crystal.reach == 12
}

test "while looping, a window that shrinks around a flake doesn't lose it" {
  (rings, rows) = each((0, 3), (1, 4), (3, 8), (4, 10))
  var window = Window.new(80, 24)
  _ = window.press("l")
  while window.rings() < rings { window.wait(tick_period) }
  flake = tints_of(window.crystal())
  _ = window.resize(80, rows)
  expect Layout(80, rows).room == rings
  if rings == 4 {
    window.expect_speck_after(10s)
    expect tints_of(read_save(1).crystal) == flake
    return
  }

  window.expect_to_stay(1m)
  expect window.status_line() == stays_grown
  _ = window.resize(80, 24)
  expect window.status_line().ends_with(", looping") and tints_of(window.crystal()) == flake
}

test "a small flake that once filled a window goes unsaved, though it has gained a band since" {
  plates = Weather { humidity: :arid, temperature: :mild }
  var window = fully_grown("l", 80, 8)
  _ = window.press(" ")
  _ = window.resize(80, 24)
  _ = window.press(keys_for(plates))
  window.wait(2s)
  _ = window.press(" ")
  window.wait(300ms)
  _ = window.press(" ")
  expect window.rings() == 3 and not window.ice_in(plates).is_empty()

  _ = window.resize(80, 8)
  expect window.status_after(" ") == starts_soon
  window.expect_speck_after(10s)
  expect Fs.files.is_empty()
}
