// What each key does.
import extra/term_ui as ui
import extra/tui { Key }
import ../album
import ../app { App, Discard }
import ../crystal
import ./promises { is_as_left }
import ./saving

pub fn handle_keys(edit app: App) {
  if app.album is none { handle_flake_keys(edit app) } else { handle_album_keys(edit app) }
  if goes_ahead(edit app, :char('q'), :quit) { ui.quit() }
}

fn handle_flake_keys(edit app: App) {
  if take_key(edit app, :up) { app.nudge(:damper) }
  if take_key(edit app, :down) { app.nudge(:drier) }
  if take_key(edit app, :right) { app.nudge(:warmer) }
  if take_key(edit app, :left) { app.nudge(:colder) }
  if take_key(edit app, :char(' ')) {
    app.is_paused = not app.is_paused
    app.restart_wait()
  }

  if take_key(edit app, :char('v')) { app.settings.shows_vapor = not app.settings.shows_vapor }
  if take_key(edit app, :char('f')) { app.settings.is_fast = not app.settings.is_fast }
  if take_key(edit app, :char('s')) { saving.save(edit app) }
  if take_key(edit app, :char('a')) { enter_album(edit app) }
  if take_key(edit app, :char('l')) {
    app.settings.is_looping = not app.settings.is_looping
    app.restart_wait()
  }

  if take_key(edit app, :char('?')) { app.page_turns += 1 }
  if goes_ahead(edit app, :char('n'), :start_again) { app.start_again(crystal.fresh_seed()) }
}

fn enter_album(edit app: App) {
  app.album = album.list() catch e {
    app.announce("No album: {e.reason}")
    return
  }

  if app.album is none { app.announce("No saved flakes here") }
}

fn handle_album_keys(edit app: App) {
  claim if App.open never called {
    is_as_left(old app, app) and app.flake.band == old app.flake.band
  }

  claim before App.open(opener, opened) {
    opener.album?.flake is some(shown) and identical(shown, opened)
  }

  if take_key(edit app, :left) and edit app.album is some(shown) { shown.turn(-1) }
  if take_key(edit app, :right) and edit app.album is some(shown) { shown.turn(1) }
  if take_key(edit app, :char('?')) and edit app.album is some(shown) { shown.page_turns += 1 }
  if take_key(edit app, :char('a')) {
    app.album = none
    app.restart_wait()
  }

  opens = app.album?.flake is not none and goes_ahead(edit app, :enter, :open)
  if opens and app.album?.flake is some(flake) { app.open(flake) }
}

// Whether to give up the flake now, because this key was pressed and has nothing to ask, or because
// y has answered its question.
fn goes_ahead(edit app: App, key: Key, discard: Discard) -> Bool {
  if ui.is_pressed(key) { return app.request(discard) }
  app.question == discard and take_key(edit app, :char('y'))
}

// Whether this key was pressed. If it was, that withdraws any question.
fn take_key(edit app: App, key: Key) -> Bool {
  is_pressed = ui.is_pressed(key)
  if is_pressed { app.withdraw_question() }
  is_pressed
}
