// What the claims about the view mean.
import extra/term_ui as ui
import ../app { App, Discard }

// Whether this question was standing already, and y has just been pressed.
pub spec fn says_yes(earlier: App, discard: Discard) -> Bool {
  earlier.question == discard and ui.is_pressed(:char('y')) returned true
}

// Whether looping was on already, or l has just been pressed.
pub spec fn may_loop(earlier: App) -> Bool {
  earlier.settings.is_looping or ui.is_pressed(:char('l')) returned true
}

// Whether the watcher's own flake, its weather and its settings are just as they were.
pub spec fn is_as_left(earlier: App, later: App) -> Bool {
  identical(later.flake.crystal, earlier.flake.crystal)
    and later.weather == earlier.weather
    and later.flake.is_saved() == earlier.flake.is_saved()
    and later.is_paused == earlier.is_paused
    and later.settings == earlier.settings
}
