// Keeps a slow terminal from holding the program up. `ui.run` reads no key while it waits for a
// frame to be taken, so here another task sends the frames. Those that come while it's behind are
// drawn on a copy of the screen, and the terminal later gets what has changed, as a single frame.
import colors { ColorSupport }
import screen_io { ScreenIo }
import tasks
import extra/term_ui as ui
import extra/tui

const escape = '\x1b'
const clear_screen = "\x1b[2J"

// A write can't be taken back, so quitting waits for one. This keeps that short.
const bytes_per_piece = 4096

// A terminal that takes each piece within this time is keeping up.
const time_per_piece = 2ms

const frame_drawn = tasks.Notify.new()
const piece_sent = tasks.Notify.new()

// Like `ui.run`, but keys and timers don't wait for a terminal that has fallen behind.
pub fn run<S: Copy + Owned>(
  edit state: S,
  options: ui.Options,
  view: concurrent fn(edit S, edit ui.ViewProvider),
) -> ui.Ending {
  with Picture = Backlog { palette: ScreenIo.palette() } {
    tasks.cancel_when(
      () => with ScreenIo = Relay {} { ui.run(edit state, options, view) },
      send_frames,
    )
  }
}

fn send_frames() {
  while frame_drawn.wait_for_item(() => Picture.next_piece()) is :ok(piece) {
    _ = ScreenIo.draw(piece)
    piece_sent.wake_all()
  }
}

type Relay {}

Relay is ScreenIo {
  forward size, palette, is_full_screen, hold, release, read, wait_for_resize

  fn draw(self, text: Str) -> ScreenIo.draw {
    Picture.draw(text, ScreenIo.size())

    // While the terminal keeps up, let the frame go out. A busy program would leave no time for it.
    while Picture.is_behind() and piece_sent.wait(time_per_piece) is :woke {}
    :done
  }

  // This is only used to clear the screen before a whole new frame, or to turn modes off before the
  // screen is left. The new frame clears it too, and `terminal.full_screen` turns them off.
  fn write(self, _text: Str) { Picture.clear() }

  fn suspend(self) -> ScreenIo.suspend {
    // Draws take turns, so this keeps the rest of a piece from landing on the shell's screen.
    _ = ScreenIo.draw("")
    ScreenIo.suspend()
  }
}

shared port Picture = Backlog { draw, clear, is_behind, next_piece }

// What the terminal has yet to be sent. That's never more than the rest of one frame, and then the
// changes since.
type Backlog {
  palette: ColorSupport,
  unsent: Deque<Text> = Deque(),
  latest: tui.Pane = tui.Pane.new(1, 1, 0),  // the screen after every frame so far
  last_queued: tui.Frame? = none,  // the screen after `unsent`, if later frames were skipped
}

// Each frame's text is the changes from the one before, unless it clears the screen.
fn Backlog.draw(edit self, text: Str, size: (Int, Int)) {
  if text.contains(clear_screen) { @clear() }
  if not @is_behind() {
    @unsent = pieces_of(text)
  } else if @last_queued is none {
    @last_queued = @latest.frame(0)
  }

  @latest.resize(size.0, size.1)
  _ = @latest.push(text)
  frame_drawn.wake_all()
}

// The next frame has to be a whole one.
fn Backlog.clear(edit self) {
  @unsent.clear()
  @last_queued = none
}

fn Backlog.is_behind(self) -> Bool { not @unsent.is_empty() or @last_queued is not none }

fn Backlog.next_piece(edit self) -> Text? {
  if @unsent.is_empty() and @last_queued.take() is some(shown) {
    var display = tui.Display.new(tui.Modes { palette: @palette })
    _ = display.draw(shown)
    @unsent = pieces_of(display.draw(@latest.frame(0)))
  }

  @unsent.pop_front()
}

// Any piece may be the last that's sent, so none ends inside an escape sequence or a character.
fn pieces_of(text: Str) -> Deque<Text> {
  var pieces = Deque<Text>(), start = 0
  while start < text.size {
    least_end = min(start + bytes_per_piece, text.size)
    end = least_end + text.bytes[least_end..].find_or_end(escape)
    pieces.push_back(text[start..end])
    start = end
  }

  pieces
}
