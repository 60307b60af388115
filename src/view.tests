import ./flakes { in_ascii }

// The program in a window with no terminal behind it.
type Window { app: App, session: ui.Session }

fn Window.new(columns: Int, rows: Int) -> Window {
  var window = Window { app: App.new(1), session: ui.Session.new((columns, rows)) }
  _ = window.text()
  window
}

fn Window.text(edit self) -> Text {
  frame = @session.render((edit provider) => with ui.View = edit provider { show(edit @app) })
  in_ascii(frame.text())
}

fn Window.wait(edit self, time: Duration) {
  for _ in 0..time.ms() / tick_period.ms() {
    @session.advance(tick_period)
    _ = @text()
  }
}

test "a speck appears, and grows by itself" {
  var window = Window.new(80, 24)
  expect window.text().count("*") == 1
  window.wait(5s)
  expect window.text().contains("--*--")
}
