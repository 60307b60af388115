// The list of keys on the screen, and how ? turns its pages.
import system { FakeDisk }
import ../layout { Layout }
import ../sketch
import ../helpers/keys { up }
import ../helpers/saves { put_save }
import ../helpers/screens { read_drawing }
import ../helpers/windows { Window }

with Fs, Disk, FileInfo, FileControl = FakeDisk.new()

const paged_entries: List<Text> = [
  "space pause", "v vapor", "f fast", "s save", "n new", "a album", "l loop",
]

// The keys whose entries are on a screen in full. Below the sky, the arrows stand by the weather.
fn keys_listed(screen: Str) -> List<Text> {
  var keys = List<Text>()
  if screen.contains("↑↓ humidity") or screen.contains("↑↓ Humidity 100%") { keys.push("↑↓") }
  if screen.contains("←→ warmth") or (screen.cut_text("←→ Air").1 else "").contains("-14°C") {
    keys.push("←→")
  }

  for entry in paged_entries + ["q quit"] {
    if screen.contains(entry) { keys.push(entry.cut(' ').0) }
  }

  keys
}

test "every key is listed, in a wide window or a narrow one" {
  var window = Window.new(each(80, 68), 24)
  screen = window.text()
  expect ["↑↓", "←→", "q quit"].all(key => screen.contains(key))
  expect paged_entries.all(entry => screen.contains(entry))
  expect not screen.contains("? more") and window.press("?") == screen
}

test "l is listed after a" {
  var window = Window.new(68, 24)
  expect window.text().contains("a album  l loop  q quit")
}

test "a small window always lists q, and ? brings the other keys into view" {
  (columns, rows, rings) = each((40, 20, 8), (80, 8, 3), (30, 8, 2))
  var window = Window.new(columns, rows), screens: List<Text> = [window.text()]
  for _ in 0..5 { screens.push(window.press("?")) }
  expect screens.all(screen => screen.contains("? more") and screen.contains("q quit"))
  for entry in paged_entries { expect screens.any(screen => screen.contains(entry)) }

  _ = window.press("f")
  window.wait(30s)
  expect window.text().contains("Fully grown") and window.rings() == rings
  saved = read_drawing(sketch.text(window.crystal()), 2 * rings, rings)
  expect window.ice_on_screen() == saved
}

test "from 30x8 up, q is always listed, nothing is cut short, and ? goes round all the keys" {
  set_time_limit(120s)
  rows = each(8..=13)
  for columns in 30..=82 {
    var window = Window.new(columns, rows)

    // This weather has the longest words, and "Paused" leaves no ellipsis on the status line.
    first = window.press("{up} ")
    all_fit = keys_listed(first).size == 10
    expect all_fit == if Layout(columns, rows).has_panels { rows >= 13 } else { columns >= 68 }

    var screen = first, seen = Set<Text>()
    for _ in 0..8 {
      expect screen.contains("q quit") and not screen.contains("…")
      expect screen.contains("? more") != all_fit
      seen.extend(keys_listed(screen))
      screen = window.press("?")
      if screen == first { break }
    }

    expect screen == first and seen.size == 10
  }
}

test "from 30x8 up, the album always lists q, cuts nothing short, and ? goes round its keys" {
  set_time_limit(120s)
  put_save(1)
  rows = each(8..=13)
  entries: List<Text> = ["←→ browse", "enter open", "a back"]
  for columns in 30..=60 {
    var window = Window.new(columns, rows), seen = Set<Text>()
    for key in ["a", "?", "?"] {
      screen = window.press(key)
      expect screen.contains("q quit") and not screen.contains("…")
      listed = entries.filter(entry => screen.contains(entry))
      expect screen.contains("? more") == (listed.size < 3)
      seen.extend(listed)
    }

    expect seen.size == 3
  }
}

test "my own keys stay at their page during a look through the album, whose keys start afresh" {
  put_save(1)
  var window = Window.new(30, 8)
  expect window.text().lines()[6].trim() == "space pause  ? more  q quit"
  for (key, entry) in [
    ("?", "v vapor"),
    ("a", "←→ browse"),
    ("?", "enter open"),
    ("a", "v vapor"),
    ("a", "←→ browse"),
  ] {
    expect window.press(key).lines()[6].trim().starts_with(entry)
  }
}
