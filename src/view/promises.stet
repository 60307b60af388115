// What the claims on `view.show` mean. `earlier` and `later` are the state before a pass and after
// it, and the calls that these speak of are the ones that the pass has made so far.
import extra/term_ui as ui
import ../album
import ../app { App, Discard }
import ../crystal { Crystal, gains_ice, keeps_ice }

// It takes n, the y that answers n, or looping. An unsaved flake of more than three rings has to be
// saved first, or else needs that y, so no single key loses one.
pub spec fn may_start_again(earlier: App) -> Bool {
  is_confirmed = says_yes(earlier, :start_again)
  (was_pressed('n') or is_confirmed or may_loop(earlier))
    and (has_nothing_to_lose(earlier) or App.mark_saved called or is_confirmed)
}

// It takes Enter, or the y that answers it. An unsaved flake of more than three rings needs that y.
pub spec fn may_open(earlier: App) -> Bool {
  says_yes(earlier, :open) or (ui.is_pressed(:enter) returned true and has_nothing_to_lose(earlier))
}

// An unsaved flake of more than three rings needs y, unless it has just been saved or replaced.
pub spec fn may_quit(earlier: App) -> Bool {
  has_nothing_to_lose(earlier) or App.mark_saved called or is_replaced() or says_yes(earlier, :quit)
}

// It takes s or looping, and only s saves ice that's saved already.
pub spec fn may_save(earlier: App, crystal: Crystal) -> Bool {
  has_unsaved_ice = not earlier.flake.is_saved()
    or gains_ice(earlier.flake.crystal, crystal)
    or App.start_again called
  was_pressed('s') or (may_loop(earlier) and has_unsaved_ice)
}

// Whether a save of just this crystal and weather has worked.
pub spec fn was_saved_as_it_is(app: App) -> Bool {
  album.save(app.flake.crystal, app.weather, _) returned _
}

// No key, timer or size of window costs the crystal any ice, unless the flake is replaced.
pub spec fn loses_no_ice(earlier: App, later: App) -> Bool {
  is_replaced() or keeps_ice(earlier.flake.crystal, later.flake.crystal)
}

// A flake counts as saved only if a save of it worked or it was opened, and until it gains ice.
pub spec fn is_saved_only_with_cause(earlier: App, later: App) -> Bool {
  if later.flake.is_saved() and App.mark_saved never called and App.open never called {
    earlier.flake.is_saved() and not has_grown(earlier, later)
  }
}

// A flake that was saved, in this pass or before, stays so until it gains ice or is replaced.
pub spec fn stays_saved(earlier: App, later: App) -> Bool {
  was_saved = (earlier.flake.is_saved() and App.open never called) or album.save returned _
  if was_saved and App.start_again never called {
    later.flake.is_saved() or has_grown(earlier, later)
  }
}

pub spec fn only_l_switches_looping(earlier: App, later: App) -> Bool {
  later.settings.is_looping == earlier.settings.is_looping or was_pressed('l')
}

// Whether the watcher's own flake, its weather and its settings are just as they were.
pub spec fn is_as_left(earlier: App, later: App) -> Bool {
  identical(later.flake.crystal, earlier.flake.crystal)
    and later.weather == earlier.weather
    and later.flake.is_saved() == earlier.flake.is_saved()
    and later.is_paused == earlier.is_paused
    and later.settings == earlier.settings
}

spec fn has_nothing_to_lose(app: App) -> Bool {
  app.flake.crystal.reach <= 3 or app.flake.is_saved()
}

spec fn is_replaced() -> Bool { App.start_again called or App.open called }

spec fn has_grown(earlier: App, later: App) -> Bool {
  gains_ice(earlier.flake.crystal, later.flake.crystal)
}

spec fn was_pressed(letter: Char) -> Bool { ui.is_pressed(:char(letter)) returned true }

// Whether this question was standing already, and y has just been pressed.
spec fn says_yes(earlier: App, discard: Discard) -> Bool {
  earlier.question == discard and was_pressed('y')
}

// Whether looping was on already, or l has just been pressed.
spec fn may_loop(earlier: App) -> Bool { earlier.settings.is_looping or was_pressed('l') }
