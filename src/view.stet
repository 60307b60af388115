// One pass of the program: keys and timers, then growth and looping, and then the screen.
import colors { ColorSupport }
import extra/term_ui as ui
import ./album
import ./app { App, tick_period }
import ./layout { Layout }
import ./view/controls
import ./view/looping
import ./view/promises
import ./view/screen

// This runs again after every key or timer, so change the state only inside a handler, such as
// `if ui.is_pressed(…)` or `if ui.every(…)`.
pub fn show(edit app: App, support: ColorSupport) {
  claim before App.start_again(_, _) { promises.may_start_again(old app) }
  claim before App.open(_, _) { promises.may_open(old app) }
  claim before ui.quit { promises.may_quit(old app) }
  claim before album.save(crystal, _, _) { promises.may_save(old app, crystal) }
  claim before App.mark_saved(marked, _) { promises.was_saved_as_it_is(marked) }
  claim promises.loses_no_ice(old app, app)
  claim promises.is_saved_only_with_cause(old app, app)
  claim promises.stays_saved(old app, app)
  claim promises.only_l_switches_looping(old app, app)

  // Looking through the album saves nothing, and leaves the watcher's own flake as it is.
  claim if old app.album is not none { album.save never called and App.start_again never called }
  claim if old app.album is not none and app.album is not none { promises.is_as_left(old app, app) }

  if app.question is not none and app.timers.has_run_out(:question) { app.withdraw_question() }

  was_in_album = app.album is not none
  controls.handle_keys(edit app)

  if app.notice is not none and app.timers.has_run_out(:notice) { app.notice = none }
  if app.flake.band is :pending and app.timers.has_run_out(:hurry) { app.hurry_band() }

  ui.with_size((columns, rows) => {
    layout = Layout(columns, rows)
    if ui.every("grow", tick_period) { app.tick(layout.room) }

    // A pass that handles the album's keys never saves or replaces the flake behind it.
    if not was_in_album { looping.run(edit app, layout.room) }

    screen.draw(app, support, layout, columns, rows)
  })
}
