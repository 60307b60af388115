// snow
//
// Grows a snow crystal on the terminal until the watcher quits.
import cli
import io
import screen_io { ScreenIo }
import terminal
import extra/term_ui as ui
import ./app { App }
import ./crystal
import ./slow_screen
import ./view

// Files are only ever read or newly made, so none is changed or removed.
claim never uses files except [files.read, io.save_new]

// Grows a snow crystal while you nudge the weather. The keys are listed on the screen.
data Options is cli.Cli {}

// How long the program has to finish after a signal such as SIGTERM.
const time_to_stop = 5s

// Takes over the terminal, runs the view until it ends, and then puts the terminal back.
fn run_on_screen(edit app: App) -> ui.Ending {
  support = terminal.palette(:output)
  (ending, received) = terminal.full_screen(time_to_stop, screen => with ScreenIo = screen.io() {
    slow_screen.run(
      edit app,
      ui.Options { uses_mouse: false },
      (edit draft, edit provider) => with ui.View = edit provider {
        view.show(edit draft, support)
      },
    )
  })

  // If a signal stopped the program, it exits by that signal once main has returned.
  if received is some(signal) { Signals.exit_with_signal(signal) }
  ending
}

fn main() -> u8 {
  _ = cli.read<Options>("snow") catch e { return cli.report(e) }
  var app = App.new(crystal.fresh_seed())
  ending = run_on_screen(edit app) catch e {
    return io.report(1, "snow: can't use the terminal: {e}")
  }

  match ending {
    :quit => 0
    :interrupted => 130  // as a shell reports Ctrl-C
  }
}
