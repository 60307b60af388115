// The question that n, q and Enter ask before an unsaved flake is given up, and y, which answers.
import system { FakeDisk }
import ../app { tick_period }
import ../hex { Hex }
import ../save_format
import ../weather { Weather }
import ../helpers/crystals { grown, ice_of, tints_of }
import ../helpers/keys { down, enter, keys_for, left, right, up }
import ../helpers/saves { put_save }
import ../helpers/windows { Window, asks_to_discard, asks_to_open, asks_to_quit, paused_at }

with Fs, Disk, FileInfo, FileControl = FakeDisk.new()

test "n asks before it discards an unsaved flake" {
  var window = paused_at(5)
  flake = window.ice_on_screen()
  expect window.press("n").contains(asks_to_discard) and window.ice_on_screen() == flake
  window.wait(5s)
  expect window.text().contains("Paused")

  screen = window.press("nvn")
  expect screen.contains("~ ~ ~") and screen.contains(asks_to_discard)
  expect window.ice_on_screen() == flake
  expect window.press("y").contains("Growing") and window.rings() == 0
  _ = window.press("q")
  expect window.session.has_quit()
}

test "q asks before it quits, unless a save holds all of the flake" {
  (save_fails, gains_ice) = (each(false, true), each(false, true))
  var window = paused_at(5)
  if save_fails { Fs.free_bytes = 0 }
  _ = window.press("s")
  if gains_ice {
    _ = window.press(" ")
    window.skip_to(6)
  }

  screen = window.press("q")
  if save_fails or gains_ice {
    expect screen.contains(asks_to_quit) and not window.session.has_quit()
    _ = window.press("y")
  }

  expect window.session.has_quit()
}

test "n and then q asks about quitting" {
  var window = Window.new(80, 24)
  window.skip_to(5)
  flake = window.ice_on_screen()
  expect window.press("nq").contains(asks_to_quit)
  expect not window.session.has_quit() and window.ice_on_screen() == flake
}

test "n and q act at once up to three rings, and ask from four" {
  (rings, key) = (each(3, 4), each("n", "q"))
  var window = paused_at(rings)
  expect window.press(key).contains("Unsaved flake") == (rings == 4)
  expect (window.session.has_quit() or window.rings() == 0) == (rings == 3)
}

test "q in the album asks about my own flake" {
  put_save(1)
  var window = paused_at(5)
  expect window.status_after("aq") == asks_to_quit and not window.session.has_quit()
  expect window.status_after("n") == asks_to_quit
  expect window.status_after(right) == "snowflake-1.txt (1 of 1)"
  _ = window.press("qy")
  expect window.session.has_quit()
}

test "Enter asks before it discards an unsaved flake, and the opened one counts as saved" {
  put_save(1)
  put_save(2, "*\n")
  var window = paused_at(5)
  expect window.status_after("aq") == asks_to_quit
  expect window.status_after(enter) == asks_to_open
  expect window.status_after("{left}{enter}") == asks_to_open
  window.wait(4s)
  expect window.status_line() == "snowflake-1.txt (1 of 2)"
  expect window.status_after(enter) == asks_to_open and window.rings() == 5
  expect window.status_after("y") == "Paused" and window.rings() == 1
  _ = window.press("q")
  expect window.session.has_quit()
}

test "Enter opens at once over a flake that's small or saved" {
  put_save(9)
  (rings, is_saved) = (each(3, 4), each(false, true))
  var window = paused_at(rings)
  if is_saved { _ = window.press("s") }
  expected = if rings == 4 and not is_saved { asks_to_open } else { "Paused" }
  expect window.status_after("a{enter}") == expected
}

test "a save holds the flake until any cell freezes, even one that adds no ring" {
  var window = Window.new(80, 24)
  _ = window.press(keys_for(Weather { humidity: :arid, temperature: :mild }))
  window.skip_to(5)
  _ = window.press("s")
  saved = ice_of(window.crystal())
  while ice_of(window.crystal()) == saved {
    expect window.app.flake.is_saved()
    window.wait(tick_period)
  }

  expect window.rings() == 5 and window.press("q").contains(asks_to_quit)
}

test "an opened flake counts as saved until it gains ice" {
  put_save(1, save_format.text(grown(5, Weather {}), Weather {}))
  gains_ice = each(false, true)
  var window = Window.new(80, 24)
  _ = window.press("a{enter} ")
  window.wait(1s)
  if gains_ice { window.skip_to(6) }
  expect window.press("q").contains(asks_to_quit) == gains_ice
  expect window.session.has_quit() != gains_ice
}

test "the flake grows on under a question" {
  var window = paused_at(5)
  _ = window.press(" fn")
  window.wait(3900ms)
  expect window.text().contains(asks_to_discard) and window.rings() > 5
}

test "a question that's asked afresh has four seconds of its own" {
  var window = paused_at(5)
  _ = window.press("n")
  window.wait(3s)
  _ = window.press(each("n", "vn", "qn"))
  window.wait(3900ms)
  expect window.text().contains(asks_to_discard)
  window.wait(100ms)
  expect window.text().contains("Paused")
}

test "a question lapses even if no frame is drawn meanwhile" {
  var window = paused_at(5)
  _ = window.press("n")
  window.session.advance(5s)
  expect window.press("y").contains("Paused") and window.rings() == 5
}

test "y does nothing unless a question is standing, and answers only the latest" {
  var window = paused_at(6)
  screen = window.text()
  expect window.press("y") == screen
  _ = window.press("n")
  window.wait(5s)
  expect window.press("y") == screen
  expect window.press("nvy").contains("~ ~ ~") and window.rings() == 6

  _ = window.press("qny")
  expect window.rings() == 0 and not window.session.has_quit()
}

test "l withdraws a question" {
  var window = paused_at(5)
  expect window.status_after("nl") == "Paused" and window.status_after("n") == asks_to_discard
}

test "each question is shown whole at 30x8" {
  put_save(1)
  var window = paused_at(6)
  _ = window.resize(30, 8)
  for (keys, words) in [("n", asks_to_discard), ("q", asks_to_quit), ("a{enter}", asks_to_open)] {
    expect window.status_after(keys) == words
  }
}

test "holding n, q or Enter down only asks, until y answers" {
  put_save(1)
  (first_keys, key, words) =
    each(("", "n", asks_to_discard), ("", "q", asks_to_quit), ("a", enter, asks_to_open))
  var window = paused_at(6)
  flake = tints_of(window.crystal())
  _ = window.press(first_keys)
  window.hold(key, 6s)
  expect not window.session.has_quit() and window.rings() == 6
  expect tints_of(window.crystal()) == flake and window.status_line() == words

  window.wait(3s)
  status = window.status_after("y")
  match key {
    "n" => expect status.starts_with("Growing") and window.rings() == 0
    "q" => expect window.session.has_quit()
    else => expect status == "Paused" and window.rings() == 1
  }
}

test "no single key loses an unsaved flake, however often it's pressed" {
  put_save(9)
  keys = [up, down, left, right, enter] + List.filled_by(95, at => "{Char(u8(32 + at))}")
  (first_keys, gap) = (each("", "a"), each(0s, 1s, 5s))
  var start = Window.new(40, 12)
  start.skip_to(4)
  ice = tints_of(start.crystal())
  for key in keys {
    var window = Window.new(40, 12, start.app)
    _ = window.press(first_keys)
    for _ in 0..4 {
      _ = window.press(key)
      window.session.advance(gap)
    }

    expect not window.session.has_quit() and tints_of(window.crystal()) == ice
  }
}

// The program has no use for x.
const harmless_keys: List<Text> = [up, down, left, right, " ", "v", "f", "?", "x"]
const waits: List<Duration> = [100ms, 2s, 3900ms, 4s]

type HarmlessKeyNumber = Int where 0 <= it < 9
type WaitNumber = Int where 0 <= it < 4
type FirstRings = Int where 3 <= it <= 5
type Move = n | q | y | save(works: Bool) | press(HarmlessKeyNumber) | wait(WaitNumber)

test "an unsaved flake of more than three rings goes only at y, within four seconds of a question" (
  rings: FirstRings,
  is_fast: Bool,
  moves: [Move; 14],
) {
  var window = Window.new(40, 20), saved_ice = List<Hex>(), question: Text? = none, age = 0s
  window.skip_to(rings)
  window.app.settings.is_fast = is_fast
  for move in moves {
    ice = ice_of(window.crystal())
    var answered: Text? = none  // the question that's answered, or that had no need to be asked
    match move {
      :n | :q => {
        words = if move is :n { asks_to_discard } else { asks_to_quit }
        question = words
        if window.rings() <= 3 or ice == saved_ice { answered = question.take() }
        age = 0s
        _ = window.press(if move is :n { "n" } else { "q" })
      }
      :y => {
        answered = question.take()
        _ = window.press("y")
      }
      :save(works) => {
        if works { saved_ice = ice } else { Disk.draft_in_turn.answer_next(:failed(:full)) }
        question = none
        _ = window.press("s")
      }
      :press(number) => {
        if harmless_keys[number] != "x" { question = none }
        _ = window.press(harmless_keys[number])
      }
      :wait(number) => {
        age += waits[number]
        if age >= 4s { question = none }
        window.wait(waits[number])
      }
    }

    expect window.session.has_quit() == (answered == asks_to_quit)
    if window.session.has_quit() { return }
    if answered == asks_to_discard {
      expect window.rings() == 0
      saved_ice = []
    } else {
      expect ice.all(hex => window.crystal().is_ice(hex))
    }

    screen = window.text()
    for words in [asks_to_discard, asks_to_quit] {
      expect screen.contains(words) == (question == words)
    }
  }
}
