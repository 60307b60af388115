// One pass of the program: keys and timers, then growth and looping, and then the screen.
import colors { ColorSupport }
import extra/term_ui as ui
import ./album
import ./app { App, tick_period }
import ./crystal { gains_ice, keeps_ice }
import ./layout { Layout }
import ./view/controls
import ./view/looping
import ./view/promises { is_as_left, may_loop, says_yes }
import ./view/screen

// This runs again after every key or timer, so change the state only inside a handler, such as
// `if ui.is_pressed(…)` or `if ui.every(…)`.
pub fn show(edit app: App, support: ColorSupport) {
  // No key, timer or size of window costs the crystal any ice, unless the flake is replaced.
  claim if App.start_again never called and App.open never called {
    keeps_ice(old app.flake.crystal, app.flake.crystal)
  }

  claim before App.open(_, _) {
    ui.is_pressed(:enter) returned true or says_yes(old app, :open)
  }

  // With looping off, nothing is saved or started again without its key. Only l turns looping on.
  claim before App.start_again(_, _) {
    ui.is_pressed(:char('n')) returned true or says_yes(old app, :start_again) or may_loop(old app)
  }

  claim before album.save(_, _, _) { ui.is_pressed(:char('s')) returned true or may_loop(old app) }
  claim app.settings.is_looping == old app.settings.is_looping
    or ui.is_pressed(:char('l')) returned true

  // A flake stays saved until it gains ice or is replaced, and meanwhile only s saves it again.
  claim if (old app.flake).is_saved() and App.start_again never called and App.open never called {
    app.flake.is_saved() or gains_ice(old app.flake.crystal, app.flake.crystal)
  }

  claim before album.save(crystal, _, _) {
    ui.is_pressed(:char('s')) returned true
      or not (old app.flake).is_saved()
      or gains_ice(old app.flake.crystal, crystal)
      or App.start_again called
  }

  claim if album.save returned _ and App.start_again never called {
    app.flake.is_saved() or gains_ice(old app.flake.crystal, app.flake.crystal)
  }

  // Looking through the album saves nothing, and leaves the watcher's own flake as it is.
  claim if old app.album is not none { album.save never called and App.start_again never called }
  claim if old app.album is not none and app.album is not none { is_as_left(old app, app) }

  // No single key loses an unsaved flake of more than three rings. It takes one key to raise the
  // question, and y to answer it.
  spec can_be_spared = (old app).flake.crystal.reach <= 3 or (old app).flake.is_saved()
  claim before App.start_again(_, _) {
    can_be_spared or App.mark_saved called or says_yes(old app, :start_again)
  }

  claim before App.open(_, _) { can_be_spared or says_yes(old app, :open) }
  claim before ui.quit {
    can_be_spared
      or App.mark_saved called
      or App.start_again called
      or App.open called
      or says_yes(old app, :quit)
  }

  // A flake counts as saved only if a save of it worked or it was opened, and until it gains ice.
  claim before App.mark_saved(marked, _) {
    album.save(marked.flake.crystal, marked.weather, _) returned _
  }

  claim if app.flake.is_saved() and App.mark_saved never called and App.open never called {
    (old app.flake).is_saved() and not gains_ice(old app.flake.crystal, app.flake.crystal)
  }

  if app.question is not none and app.timers.has_run_out(:question) { app.withdraw_question() }

  was_in_album = app.album is not none
  controls.handle_keys(edit app)

  if app.notice is not none and app.timers.has_run_out(:notice) { app.notice = none }

  if app.flake.band is :pending and app.timers.has_run_out(:hurry) { app.hurry_band() }

  ui.with_size((columns, rows) => {
    layout = Layout(columns, rows)
    if ui.every("grow", tick_period) { app.tick(layout.room) }

    // A pass that handles the album's keys never saves or replaces the flake behind it.
    if not was_in_album { looping.run(edit app, layout.room) }

    screen.draw(app, support, layout, columns, rows)
  })
}
