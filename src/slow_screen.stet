// Keeps a slow terminal from holding the program up. `ui.run` reads no key while it waits for a
// frame to be taken, so here the frames go by way of a queue:
//
//     ui.run → Relay → Backlog → send_frames → the terminal
//
// Frames that come while the terminal is behind are skipped, and it later gets all that they
// changed as a single frame.
import colors { ColorSupport }
import screen_io { ScreenIo }
import tasks
import extra/term_ui as ui
import extra/tui

const escape = '\x1b'
const clear_screen = "\x1b[2J"

// A write can't be taken back, so quitting waits for one. This keeps that short.
const bytes_per_piece = 4096

// A terminal that takes each piece within this time is keeping up.
const time_per_piece = 2ms

const frame_drawn = tasks.Notify.new()
const piece_sent = tasks.Notify.new()

// How the two tasks reach their one Backlog.
shared port SharedBacklog = Backlog { add_frame, clear, is_behind, next_piece }

// Like `ui.run`, but keys and timers don't wait for a terminal that has fallen behind.
pub fn run<S: Copy + Owned>(
  edit state: S,
  options: ui.Options,
  view: concurrent fn(edit S, edit ui.ViewProvider),
) -> ui.Ending {
  with SharedBacklog = Backlog { palette: ScreenIo.palette() } {
    tasks.cancel_when(
      () => with ScreenIo = Relay {} { ui.run(edit state, options, view) },
      send_frames,
    )
  }
}

// Runs in a task of its own, so that it alone waits for the terminal to take a frame.
fn send_frames() {
  while frame_drawn.wait_for_item(() => SharedBacklog.next_piece()) is :ok(piece) {
    _ = ScreenIo.draw(piece)
    piece_sent.wake_all()
  }
}

// What `ui.run` takes for the terminal. It adds each frame to the backlog, and passes keys and the
// rest straight through.
type Relay {}

Relay is ScreenIo {
  forward size, palette, is_full_screen, hold, release, read, wait_for_resize

  fn draw(self, text: Str) -> ScreenIo.draw {
    SharedBacklog.add_frame(text, ScreenIo.size())

    // While the terminal keeps up, let the frame go out. A busy program would leave no time for it.
    while SharedBacklog.is_behind() and piece_sent.wait(time_per_piece) is :woke {}
    :done
  }

  // This is only used to clear the screen before a whole new frame, or to turn modes off before the
  // screen is left. The new frame clears it too, and `terminal.full_screen` turns them off.
  fn write(self, _text: Str) { SharedBacklog.clear() }

  fn suspend(self) -> ScreenIo.suspend {
    // Draws take turns, so this keeps the rest of a piece from landing on the shell's screen.
    _ = ScreenIo.draw("")
    ScreenIo.suspend()
  }
}

// Something that the terminal has yet to be sent.
type Unsent =
  | piece(Text)               // of a frame
  | changes_since(tui.Frame)  // from this screen to the latest, worked out when their turn comes

// All that the terminal is owed is in `unsent`. That's never more than the pieces that are left of
// one frame, and then one `changes_since` if later frames were skipped.
type Backlog {
  unsent: Deque<Unsent> = Deque(),
  latest: tui.Pane = tui.Pane.new(1, 1, 0),  // a copy of the screen, with every frame drawn on it
  palette: ColorSupport,
}

// Each frame's text is the changes from the one before, unless it clears the screen.
fn Backlog.add_frame(edit self, text: Str, size: (Int, Int)) {
  if text.contains(clear_screen) { @clear() }
  match @unsent.last() {
    none => @queue(text)
    some(:piece(_)) => @unsent.push_back(:changes_since(@latest.frame(0)))
    some(:changes_since(_)) => {}  // Those will include this frame's.
  }

  @latest.resize(size.0, size.1)
  _ = @latest.push(text)
  frame_drawn.wake_all()
}

// The next frame has to be a whole one.
fn Backlog.clear(edit self) { @unsent.clear() }

fn Backlog.is_behind(self) -> Bool { not @unsent.is_empty() }

fn Backlog.next_piece(edit self) -> Text? {
  loop {
    match try @unsent.pop_front() {
      :piece(text) => return text
      :changes_since(shown) => {
        var display = tui.Display.new(tui.Modes { palette: @palette })
        _ = display.draw(shown)
        @queue(display.draw(@latest.frame(0)))
      }
    }
  }
}

fn Backlog.queue(edit self, frame_text: Str) {
  for piece in take pieces_of(frame_text) { @unsent.push_back(:piece(piece)) }
}

// Any piece may be the last that's sent, so none ends inside an escape sequence or a character.
fn pieces_of(text: Str) -> List<Text> {
  var pieces = List<Text>(), start = 0
  while start < text.size {
    least_end = min(start + bytes_per_piece, text.size)
    end = least_end + text.bytes[least_end..].find_or_end(escape)
    pieces.push(text[start..end])
    start = end
  }

  pieces
}
