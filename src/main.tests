// These tests run the real main on a fake terminal. Time is simulated, so waiting takes no time.
import clock { FakeRandom }
import sim
import sockets { FakeSignals }
import system { FakeDisk, FakeEnv, FakeLog, FakeStdin, FakeStdout }
import tasks
import unix { FakeTerminal }
import extra/tui
import ./helpers/crystals { ice_of }
import ./helpers/keys { ctrl_c, ctrl_l, down, enter, keys_for, left, right, up }
import ./helpers/saves { read_save }
import ./helpers/screens { arm_bands, in_ascii, read_drawing, read_strokes }
import ./palette { tint }
import ./weather { Weather, all_weathers }

with Env = FakeEnv.new(),
  Fs, Disk, FileInfo, FileControl = FakeDisk.new(),
  Log = FakeLog.new(),
  Signals = FakeSignals.new(),
  Stdin = FakeStdin { input: [], stays_open: true },
  Stdout, Console = FakeStdout.new(),
  Terminal = FakeTerminal.new()

test "q quits, and the terminal is put back" {
  // If the q were lost, the program would rightly keep running.
  run_as_written()
  Stdin.after(2s, "q")
  expect main() == 0 and Terminal.mode is :normal
  expect Stdout.out.contains("*")
}

// What the terminal showed just before the program ended.
fn last_screen() -> tui.Frame {
  // Leaving the full screen would clear it.
  (drawn, _) = Stdout.out.cut_bytes("\x1b[?1049l")
  var terminal = tui.Pane.new(Terminal.columns, Terminal.rows, 0)
  _ = terminal.push(drawn)
  terminal.frame(0)
}

// Grows a flake through two nudges, and returns the strokes that a terminal then shows.
fn strokes_on_terminal() -> Map<(Int, Int), tui.Style> {
  run_as_written()
  Stdin.after(1s, "f")
  Stdin.after(4s, down)
  Stdin.after(8s, right)
  Stdin.after(12s, "qy")
  expect main() == 0
  read_strokes(last_screen(), 39, 11)
}

test "each nudge leaves a band that reaches the terminal" {
  Env.vars["TERM"] = "xterm-256color"
  Env.vars["COLORTERM"] = "truecolor"
  spells = [
    Weather {},
    Weather { humidity: :fair },
    Weather { humidity: :fair, temperature: :crisp },
  ]
  expect arm_bands(strokes_on_terminal()) == spells.map(spell => tint(spell).color())
}

test "plates have a shade behind them, unless there are only 16 colors" {
  (variable, value, is_shaded) = each(
    ("COLORTERM", "truecolor", true),
    ("TERM", "xterm-256color", true),
    ("TERM", "xterm", false),
  )

  Env.vars["TERM"] = "xterm"
  Env.vars[variable] = value
  strokes = strokes_on_terminal()
  expect (strokes[(0, 0)].background != strokes[(4, 0)].background) == is_shaded
}

test "with 256 colors, the bands still differ and the strokes can be seen" {
  Env.vars["TERM"] = "xterm-256color"
  strokes = strokes_on_terminal()
  expect Set.of(arm_bands(strokes).map(color => "{color}")).size == 3
  expect strokes.all((_, style) => style.color is :numbered(_) and style.color != style.background)
}

test "with 16 colors, the strokes can be seen after one nudge warmer" {
  run_as_written()
  Env.vars["TERM"] = "xterm"
  Stdin.after(1s, "f{right}")
  Stdin.after(8s, "qy")
  expect main() == 0

  strokes = read_strokes(last_screen(), 39, 11)
  expect strokes.size > 12
  expect strokes.count((_, style) => style.color == style.background) == 0
}

const end_of_frame = "\x1b[?2026l"

// A terminal with few colors rounds each one, so this looks at what's really sent to it.
test "in any weather, every character in every frame differs from its background" {
  set_time_limit(120s)
  run_as_written()
  Env.vars["TERM"] = each("xterm", "xterm-256color")
  weather = each(all_weathers)
  Stdin.after(100ms, keys_for(weather) + "nf")
  Stdin.after(3s, "v")
  Stdin.after(6s, "qy")
  expect main() == 0

  var terminal = tui.Pane.new(80, 24, 0), seen = Set<Char>()
  for drawn in (Stdout.out.utf8() else panic("that isn't text")).split_text(end_of_frame) {
    _ = terminal.push(drawn)
    for run in terminal.frame(0).runs().flat_map(row => row) {
      expect run.text.is_blank() or run.style.color != run.style.background
      seen.extend(run.text.char_list())
    }
  }

  // There was ice, frost and vapor to look at.
  expect "─\u{2572}\u{2571}*·.:".char_list().all(glyph => seen.has(glyph))
}

test "each run grows a flake of its own" {
  run_as_written()
  for _ in 0..4 {
    Stdin.after(1s, "f")
    Stdin.after(30s, "sq")
    expect main() == 0
  }

  expect Set.of(Fs.files.values()).size > 1
}

test "left looping, it saves one flake after another, in weathers that differ from run to run" {
  set_time_limit(120s)
  run_as_written()
  var runs = Set<List<Weather>>()
  for _ in 0..2 {
    Fs.files.clear()
    Stdin.after(1s, "lfv")
    Stdin.after(210s, ctrl_c)
    _ = main()

    var weathers = List<Weather>()
    for number in 1..=5 {
      saved = read_save(number)
      expect saved.crystal.reach == 11 and saved.crystal.weathers() == [saved.weather]
      expect weathers.last() != saved.weather
      weathers.push(saved.weather)
    }

    runs.add(weathers)
  }

  expect runs.size == 2
}

test "quitting saves nothing" {
  run_as_written()
  Stdin.after(5s, each("q", ctrl_c))
  _ = main()
  expect Fs.files.is_empty()
}

test "an unsaved flake outlasts stray keys, but not q and y, or one Ctrl-C" {
  run_as_written()
  (keys, code) = each(("qy", 0), (ctrl_c, 130), ("n{ctrl_c}", 130))
  start = Clock.monotonic()
  Stdin.after(1s, "f")
  Stdin.after(10s, "q")
  Stdin.after(15s, "q")
  Stdin.after(16s, "n")
  Stdin.after(21s, keys)
  expect main() == code and Clock.monotonic() - start >= 21s
  expect Fs.files.is_empty()
}

test "a flake outlasts a terminal that shrinks to nothing and comes back" {
  run_as_written()
  Stdin.after(1s, "f")
  Stdin.after(10s, " s")
  Terminal.after(11s, 20, 6)
  Stdin.after(12s, " ")
  Terminal.after(14s, 1, 1)
  Stdin.after(16s, " ")
  Terminal.after(17s, 80, 24)
  Stdin.after(18s, "s")
  Stdin.after(19s, "q")
  expect main() == 0

  expect io.read_text("snowflake-1.txt").lines().size >= 9
  expect last_screen().text().contains("Already in snowflake-1.txt") and Fs.files.size == 1
}

test "a flake that one run saves reaches the next run's terminal in the same tints" {
  run_as_written()
  Env.vars["TERM"] = "xterm-256color"
  Env.vars["COLORTERM"] = "truecolor"
  Stdin.after(1s, "f")
  Stdin.after(4s, down)
  Stdin.after(8s, " s")
  Stdin.after(9s, "q")
  expect main() == 0
  saved = read_strokes(last_screen(), 39, 11)
  expect arm_bands(saved).size == 2

  Stdout.out.clear()
  Stdin.after(1s, each("a", "a{enter}"))
  Stdin.after(2s, "q")
  expect main() == 0
  expect read_strokes(last_screen(), 39, 11) == saved
}

test "Ctrl-C quits from the album" {
  run_as_written()
  Stdin.after(1s, "sa")
  Stdin.after(2s, ctrl_c)
  expect main() == 130 and last_screen().text().contains("snowflake-1.txt (1 of 1)")
}

test "Ctrl-C isn't a success" {
  run_as_written()
  Stdin.after(1s, ctrl_c)
  expect main() == 130
}

test "the terminal is put back after SIGTERM" {
  run_as_written()  // If the signal were lost, the program would rightly keep running.
  Signals.after(1s, :term)
  _ = main()
  expect Terminal.mode is :normal and Signals.exit_signal == :term
}

test "it says so if there's no terminal" {
  Terminal.attached = false
  expect main() == 1 and Log.lines.any(line => line.contains("can't use the terminal"))
}

// A terminal that takes output at this rate for a while, and at once at other times.
type SlowLink { bytes_per_second: Size, from: MonotonicTime, until: MonotonicTime }

SlowLink is Stdout {
  forward write, flush

  fn write_unbuffered(self, data: [u8], more_ms: Int) -> Stdout.write_unbuffered {
    now = Clock.monotonic()
    if @from <= now < @until {
      needed = if @bytes_per_second == 0 { forever } else { 1s * data.size / @bytes_per_second }
      _ = tasks.uncanceled(forever, () => tasks.sleep(min(needed, @until - now)))
    }

    Stdout.write_unbuffered(data, more_ms)
  }
}

// Runs the program in 24-bit color, on a terminal that's slow between these times.
fn run_on_link(bytes_per_second: Size, from: Duration, until: Duration) -> u8 {
  run_as_written()
  sim.set_max_delay(0ms)
  Env.vars["TERM"] = "xterm-256color"
  Env.vars["COLORTERM"] = "truecolor"
  now = Clock.monotonic()
  with Stdout = SlowLink { bytes_per_second, from: now + from, until: now + until } { main() }
}

// Grows six rings or more at 200x56. From the seventh second to the nineteenth, the vapor is shown
// and the terminal takes 10 KB a second. Two seconds later the program is stopped.
fn run_on_slow_link() {
  (Terminal.columns, Terminal.rows) = (200, 56)
  Stdin.after(1s, "f")
  Stdin.after(7s, "fv")
  Stdin.after(21s, ctrl_c)
  expect run_on_link(10_000, 7s, 19s) == 130
}

test "on a slow link, y answers a question after two seconds, but not after six" {
  set_time_limit(120s)
  gap = each(6s, 2s)
  Stdin.after(12s, "n")
  Stdin.after(12s + gap, "ys")
  run_on_slow_link()
  reach = read_save(1).crystal.reach
  expect if gap == 2s { reach == 0 } else { reach >= 6 }
}

test "on a slow link, a held weather leaves its band, and the picture catches up" {
  set_time_limit(120s)
  Stdin.after(12s, right)
  Stdin.after(15500ms, "{left}s ")
  run_on_slow_link()
  expect io.read_text("snowflake-1.txt").contains("\nb 90% -11C\n")

  crystal = read_save(1).crystal
  screen = in_ascii(last_screen().text())
  expect screen.contains("Paused")
  expect read_drawing(screen.replace("at -", "at  "), 99, 27).keys() == ice_of(crystal)
}

const link_speeds: List<Size> = [0, 30, 1000, 10_000]
const link_keys: List<Text> = ["n", "y", "s", right, up, " ", "v", "f", "a", enter, ctrl_l]

type SpeedNumber = Int where 0 <= it < 4
type KeyNumber = Int where 0 <= it < 11
type Seconds = Int where 0 <= it <= 5
type SmallColumns = Int where 20 <= it <= 50
type SmallRows = Int where 8 <= it <= 16
type Act = press(KeyNumber) | resize(SmallColumns, SmallRows)

// What the folder holds and the terminal shows after these acts, each after its wait. The terminal
// is slow from that second until just after the last act.
fn outcome_of(
  acts: [(Seconds, Act)],
  bytes_per_second: Size,
  slow_from: Duration?,
) -> (Map<Text, List<u8>>, List<List<tui.Run>>) {
  Fs.files.clear()
  Stdout.out.clear()
  (Terminal.columns, Terminal.rows) = (40, 16)
  Stdin.after(0s, "f")

  // No two things happen at the same moment, so their order isn't left to chance.
  var time = 4s
  for (seconds, act) in acts {
    time += 1s * seconds + 7ms
    match act {
      :press(number) => Stdin.after(time, link_keys[number])
      :resize(columns, rows) => Terminal.after(time, columns, rows)
    }
  }

  Stdin.after(time + 10ms, "s")
  Stdin.after(time + 220ms, ctrl_c)
  until = time + 15ms
  with Random = FakeRandom.new() {
    expect run_on_link(bytes_per_second, slow_from else until, until) == 130
  }

  (copy Fs.files, last_screen().runs())
}

test "however slow the terminal is, keys do just the same, and its picture catches up" (
  acts: [(Seconds, Act); 8],
  speed: SpeedNumber,
  slow_from: Seconds,
) {
  set_time_limit(120s)
  expect outcome_of(acts, link_speeds[speed], 1s * slow_from) == outcome_of(acts, 0, none)
}

test "a terminal that keeps up is sent just what the library draws" {
  run_as_written()
  sim.set_max_delay(0ms)
  Env.vars["TERM"] = "xterm"
  (variable, value) = each(
    ("TERM", "xterm"),
    ("TERM", "xterm-256color"),
    ("COLORTERM", "truecolor"),
    ("NO_COLOR", "1"),
  )
  Env.vars[variable] = value

  var outputs = List<List<u8>>()
  for is_direct in [true, false] {
    Stdin.after(50ms, "f")
    Stdin.after(2050ms, "v")
    Stdin.after(3050ms, ctrl_c)
    var app = App.new(1)
    if is_direct {
      support = terminal.palette(:output)
      _ = terminal.full_screen(time_to_stop, screen => with ScreenIo = screen.io() {
        ui.run(edit app, ui.Options { uses_mouse: false }, (edit draft, edit provider) => {
          with ui.View = edit provider { view.show(edit draft, support) }
        })
      })
    } else {
      _ = run_on_screen(edit app)
    }

    // Run directly, the library turns bracketed paste off once more than it needs to.
    outputs.push(Stdout.out.replace("\x1b[?2004l", ""))
    Stdout.out.clear()
  }

  expect outputs[0] == outputs[1]
}
