// The program in a window with no terminal behind it, which the view's tests work and watch.
import system { FakeDisk }
import extra/term_ui as ui
import extra/tui
import ../app { App, tick_period }
import ../crystal { Crystal }
import ../hex { Hex }
import ../layout { Layout }
import ../view
import ../weather { Weather }
import ./crystals { cells_of, ice_of }
import ./screens { in_ascii, read_drawing, read_screen }

with Fs, Disk, FileInfo, FileControl = FakeDisk.new()

// Words of the status line that several subjects' tests look for.
pub const asks_to_discard = "Unsaved flake: y discards it"
pub const asks_to_open = "Unsaved flake: y replaces it"
pub const asks_to_quit = "Unsaved flake: y quits"
pub const stays_grown = "Fully grown: s saves it, and n starts another"
pub const starts_soon = "Fully grown: another starts soon"

pub data Window { app: App, session: ui.Session }

pub fn Window.new(columns: Int, rows: Int, take app: App = App.new(1)) -> Window {
  var window = Window { app, session: ui.Session.new((columns, rows)) }
  _ = window.text()
  window
}

pub fn paused_at(rings: Size) -> Window {
  var window = Window.new(80, 24)
  window.skip_to(rings)
  _ = window.press(" ")
  window
}

// The program after these keys, at the moment that its flake fills the window.
pub fn fully_grown(keys: Str, columns: Size = 80, rows: Size = 24) -> Window {
  var window = Window.new(columns, rows)
  _ = window.press(keys)
  window.skip_to(Layout(columns, rows).room)
  _ = window.text()
  window
}

// What the watcher does, and the passing of time.

// Returns the screen after these keys.
pub fn Window.press(edit self, keys: Str) -> Text {
  @session.send_keys(keys)
  @text()
}

// The status line after these keys.
pub fn Window.status_after(edit self, keys: Str) -> Text {
  _ = @press(keys)
  @status_line()
}

// Sends a key once, and then 30 times a second from half a second later.
pub fn Window.hold(edit self, key: Str, time: Duration) {
  _ = @press(key)
  @wait(500ms)
  for _ in 0..(time - 500ms).ms() * 30 / 1000 {
    @session.advance(1s / 30)
    _ = @press(key)
  }
}

pub fn Window.resize(edit self, columns: Int, rows: Int) -> Text {
  @session.resize((columns, rows))
  @text()
}

pub fn Window.wait(edit self, time: Duration, frame_time: Duration = tick_period) {
  for _ in 0..time.ms() / frame_time.ms() {
    @session.advance(frame_time)
    _ = @text()
  }
}

// Skips ahead to the moment that the flake has this many rings, without drawing the frames between.
pub fn Window.skip_to(edit self, rings: Size) {
  while @rings() < rings { @app.tick(rings) }
}

pub type Interruption = pause | no_room

// Keeps the flake from growing for a while.
pub fn Window.interrupt(edit self, interruption: Interruption) {
  frame = @frame()
  match interruption {
    :pause => {
      _ = @press(" ")
      @wait(300ms)
      _ = @press(" ")
    }
    :no_room => {
      _ = @resize(1, 1)
      @wait(300ms)
      _ = @resize(frame.columns, frame.rows)
    }
  }
}

// What the window shows.

pub fn Window.frame(edit self) -> tui.Frame {
  @session.render((edit provider) => with ui.View = edit provider {
    view.show(edit @app, :true_color)
  })
}

pub fn Window.text(edit self) -> Text { in_ascii(@frame().text()) }

pub fn Window.status_line(edit self) -> Text { (@text().lines().last() else "").trim() }

// The rows of the left panel that have anything in them, each with its color.
pub fn Window.left_panel(edit self) -> List<(Text, tui.Color)> {
  frame = @frame()
  characters = read_screen(frame, 0, 0)
  var rows = List<(Text, tui.Color)>()
  for row, line in frame.text().lines().first_items(frame.rows - 1) {
    words = line.char_list().first_items(17).map(glyph => "{glyph}").join("")
    if not words.is_blank() { rows.push((words.trim(), characters[(1, row)].1.color)) }
  }

  rows
}

pub fn Window.frost_color(edit self) -> tui.Color? {
  runs = @frame().runs().flat_map(row => row)
  runs.first_where(run => run.text.contains("·"))?.style.color
}

// The temperature's minus sign isn't ice.
pub fn Window.ice_on_screen(edit self) -> Map<Hex, Char> {
  frame = @frame()
  sky_rows = frame.rows - if Layout(frame.columns, frame.rows).has_panels { 1 } else { 3 }
  sky = in_ascii(frame.text())
    .lines()
    .first_items(sky_rows)
    .join("\n")
    .replace("at -", "at  ")
    .replace("% -", "%  ")
  read_drawing(sky, (frame.columns - 1) / 2, (sky_rows - 1) / 2)
}

// The watcher's own flake, whether or not it's shown.

pub fn Window.crystal(self) -> read Crystal { @app.flake.crystal }

pub fn Window.rings(self) -> Size { @crystal().reach }

pub fn Window.ice_in(self, weather: Weather) -> List<Hex> {
  ice_of(@crystal()).filter(hex => @crystal().at(hex) == :ice(weather))
}

// Checks that neither the flake nor the folder changes for this long.
pub fn Window.expect_to_stay(edit self, time: Duration) {
  (flake, files) = (cells_of(@crystal()), copy Fs.files)
  @wait(time)
  expect cells_of(@crystal()) == flake and Fs.files == files
}

// Checks that a speck takes the flake's place after just this long.
pub fn Window.expect_speck_after(edit self, time: Duration) {
  @expect_to_stay(time - tick_period)
  @wait(tick_period)
  expect @rings() == 0
}
