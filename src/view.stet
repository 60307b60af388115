// What the screen shows, and what each key does.
import colors { ColorSupport }
import extra/term_ui as ui
import extra/tui { Key }
import ./album
import ./app { App, Discard, tick_period }
import ./crystal { gains_ice, keeps_ice }
import ./hex { center }
import ./layout { Layout }
import ./view/screen

// This runs again after every key or timer, so change the state only inside a handler, such as
// `if ui.is_pressed(…)` or `if ui.every(…)`.
pub fn show(edit app: App, support: ColorSupport) {
  // No key, timer or size of window costs the crystal any ice, unless the flake is replaced.
  claim if App.start_again never called and App.open never called {
    keeps_ice(old app.flake.crystal, app.flake.crystal)
  }

  claim before App.open(_, _) {
    ui.is_pressed(:enter) returned true or says_yes(old app, :open)
  }

  // With looping off, nothing is saved or started again without its key. Only l turns looping on.
  claim before App.start_again(_, _) {
    ui.is_pressed(:char('n')) returned true or says_yes(old app, :start_again) or may_loop(old app)
  }

  claim before album.save(_, _, _) { ui.is_pressed(:char('s')) returned true or may_loop(old app) }
  claim app.settings.is_looping == old app.settings.is_looping
    or ui.is_pressed(:char('l')) returned true

  // A flake stays saved until it gains ice or is replaced, and meanwhile only s saves it again.
  claim if (old app.flake).is_saved() and App.start_again never called and App.open never called {
    app.flake.is_saved() or gains_ice(old app.flake.crystal, app.flake.crystal)
  }

  claim before album.save(crystal, _, _) {
    ui.is_pressed(:char('s')) returned true
      or not (old app.flake).is_saved()
      or gains_ice(old app.flake.crystal, crystal)
      or App.start_again called
  }

  claim if album.save returned _ and App.start_again never called {
    app.flake.is_saved() or gains_ice(old app.flake.crystal, app.flake.crystal)
  }

  // Looking through the album saves nothing, and leaves the watcher's own flake as it is.
  claim if old app.album is not none { album.save never called and App.start_again never called }
  claim if old app.album is not none and app.album is not none { is_as_left(old app, app) }

  // No single key loses an unsaved flake of more than three rings. It takes one key to raise the
  // question, and y to answer it.
  spec can_be_spared = (old app).flake.crystal.reach <= 3 or (old app).flake.is_saved()
  claim before App.start_again(_, _) {
    can_be_spared or App.mark_saved called or says_yes(old app, :start_again)
  }

  claim before App.open(_, _) { can_be_spared or says_yes(old app, :open) }
  claim before ui.quit {
    can_be_spared
      or App.mark_saved called
      or App.start_again called
      or App.open called
      or says_yes(old app, :quit)
  }

  // A flake counts as saved only if a save of it worked or it was opened, and until it gains ice.
  claim before App.mark_saved(marked, _) {
    album.save(marked.flake.crystal, marked.weather, _) returned _
  }

  claim if app.flake.is_saved() and App.mark_saved never called and App.open never called {
    (old app.flake).is_saved() and not gains_ice(old app.flake.crystal, app.flake.crystal)
  }

  if app.question is not none and app.timers.has_run_out(:question) { app.withdraw_question() }

  was_in_album = app.album is not none
  if was_in_album { handle_album_keys(edit app) } else { handle_keys(edit app) }
  if goes_ahead(edit app, :char('q'), :quit) { ui.quit() }

  if app.notice is not none and app.timers.has_run_out(:notice) { app.notice = none }

  if app.flake.band is :pending and app.timers.has_run_out(:hurry) { app.hurry_band() }

  ui.with_size((columns, rows) => {
    layout = Layout(columns, rows)
    if ui.every("grow", tick_period) { app.tick(layout.room) }

    // A pass that handles the album's keys never saves or replaces the flake behind it.
    if not was_in_album { run_loop(edit app, layout.room) }

    screen.draw(app, support, layout, columns, rows)
  })
}

// Whether this question was standing already, and y has just been pressed.
spec fn says_yes(earlier: App, discard: Discard) -> Bool {
  earlier.question == discard and ui.is_pressed(:char('y')) returned true
}

// Whether looping was on already, or l has just been pressed.
spec fn may_loop(earlier: App) -> Bool {
  earlier.settings.is_looping or ui.is_pressed(:char('l')) returned true
}

// Whether the watcher's own flake, its weather and its settings are just as they were.
spec fn is_as_left(earlier: App, later: App) -> Bool {
  identical(later.flake.crystal, earlier.flake.crystal)
    and later.weather == earlier.weather
    and later.flake.is_saved() == earlier.flake.is_saved()
    and later.is_paused == earlier.is_paused
    and later.settings == earlier.settings
}

fn handle_keys(edit app: App) {
  if take_key(edit app, :up) { app.nudge(:damper) }
  if take_key(edit app, :down) { app.nudge(:drier) }
  if take_key(edit app, :right) { app.nudge(:warmer) }
  if take_key(edit app, :left) { app.nudge(:colder) }
  if take_key(edit app, :char(' ')) {
    app.is_paused = not app.is_paused
    app.restart_wait()
  }

  if take_key(edit app, :char('v')) { app.settings.shows_vapor = not app.settings.shows_vapor }
  if take_key(edit app, :char('f')) { app.settings.is_fast = not app.settings.is_fast }
  if take_key(edit app, :char('s')) { save(edit app) }
  if take_key(edit app, :char('a')) { enter_album(edit app) }
  if take_key(edit app, :char('l')) {
    app.settings.is_looping = not app.settings.is_looping
    app.restart_wait()
  }

  if take_key(edit app, :char('?')) { app.page_turns += 1 }
  if goes_ahead(edit app, :char('n'), :start_again) { app.start_again(crystal.fresh_seed()) }
}

fn handle_album_keys(edit app: App) {
  claim if App.open never called {
    is_as_left(old app, app) and app.flake.band == old app.flake.band
  }

  claim before App.open(opener, opened) {
    opener.album?.flake is some(shown) and identical(shown, opened)
  }

  if take_key(edit app, :left) and edit app.album is some(shown) { shown.turn(-1) }
  if take_key(edit app, :right) and edit app.album is some(shown) { shown.turn(1) }
  if take_key(edit app, :char('?')) and edit app.album is some(shown) { shown.page_turns += 1 }
  if take_key(edit app, :char('a')) {
    app.album = none
    app.restart_wait()
  }

  opens = app.album?.flake is not none and goes_ahead(edit app, :enter, :open)
  if opens and app.album?.flake is some(flake) { app.open(flake) }
}

// Whether to give up the flake now, because this key was pressed and has nothing to ask, or because
// y has answered its question.
fn goes_ahead(edit app: App, key: Key, discard: Discard) -> Bool {
  if ui.is_pressed(key) { return app.request(discard) }
  app.question == discard and take_key(edit app, :char('y'))
}

// Whether this key was pressed. If it was, that withdraws any question.
fn take_key(edit app: App, key: Key) -> Bool {
  is_pressed = ui.is_pressed(key)
  if is_pressed { app.withdraw_question() }
  is_pressed
}

// Once a fully grown flake has had its time, saves it if need be and begins another. If the save
// fails, the flake stays for another wait.
fn run_loop(edit app: App, room: Size) {
  claim if not old app.settings.is_looping
      or old app.is_paused
      or old app.album is not none
      or old app.flake.crystal.reach != room {
    identical(app, old app) and album.save never called
  }

  // Looping saves no ice that a file may already hold, and no flake of three rings or fewer.
  claim before album.save(crystal, weather, _) {
    identical(crystal, old app.flake.crystal)
      and weather == old app.weather
      and crystal.reach > 3
      and old app.flake.saving.state is :unsaved
  }

  claim album.save.calls.size <= 1
  claim after album.save returned _ { App.start_again called }

  // It replaces no flake that isn't saved, unless that's a small one which grew to its window's
  // edge.
  claim before App.start_again(_, _) {
    (old app.flake).is_saved()
      or album.save returned _
      or (old app.flake.crystal.reach <= 3 and old app.flake.has_grown_to_edge)
  }

  claim if App.start_again called {
    app.weather != old app.weather and app.flake.crystal.at(center) == :ice(app.weather)
  }

  claim app.settings.is_looping == old app.settings.is_looping
  claim app.settings.is_fast == old app.settings.is_fast
    and app.settings.shows_vapor == old app.settings.shows_vapor

  if app.loop_state(room) is :counting_down and app.timers.has_run_out(:next_flake) {
    if not app.flake.can_be_spared() { save(edit app) }
    if app.flake.can_be_spared() {
      app.start_next(app.weather.random_other(), crystal.fresh_seed())
    }

    app.restart_wait()
  }
}

// Saves the flake, and says how that went. A failure leaves out the file's name, so that its reason
// fits a narrow window.
fn save(edit app: App) {
  saved = album.save(app.flake.crystal, app.weather, app.flake.saving.last_name) catch e {
    if e.may_be_partly_done { app.mark_save_in_doubt() }
    outcome = if e.may_be_partly_done { "Save in doubt" } else { "Not saved" }
    app.announce("{outcome}: {e.reason}")
    return
  }

  app.mark_saved(saved.name)
  app.announce(if saved.is_new { "Saved {saved.name}" } else { "Already in {saved.name}" })
}

fn enter_album(edit app: App) {
  app.album = album.list() catch e {
    app.announce("No album: {e.reason}")
    return
  }

  if app.album is none { app.announce("No saved flakes here") }
}
