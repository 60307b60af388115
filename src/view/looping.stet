// Looping from one flake to the next. `App.loop_state` says when it may.
import ../album
import ../app { App }
import ../crystal
import ../hex { center }
import ./saving

// Once a fully grown flake has had its time, saves it if need be and begins another. If the save
// fails, the flake stays for another wait.
pub fn run(edit app: App, room: Size) {
  claim if not old app.settings.is_looping
      or old app.is_paused
      or old app.album is not none
      or old app.flake.crystal.reach != room {
    identical(app, old app) and album.save never called
  }

  // Looping saves no ice that a file may already hold, and no flake of three rings or fewer.
  claim before album.save(crystal, weather, _) {
    identical(crystal, old app.flake.crystal)
      and weather == old app.weather
      and crystal.reach > 3
      and old app.flake.saving.state is :unsaved
  }

  claim album.save.calls.size <= 1
  claim after album.save returned _ { App.start_again called }

  // It replaces no flake that isn't saved, unless that's a small one which grew to its window's
  // edge.
  claim before App.start_again(_, _) {
    (old app.flake).is_saved()
      or album.save returned _
      or (old app.flake.crystal.reach <= 3 and old app.flake.has_grown_to_edge)
  }

  claim if App.start_again called {
    app.weather != old app.weather and app.flake.crystal.at(center) == :ice(app.weather)
  }

  claim app.settings.is_looping == old app.settings.is_looping
  claim app.settings.is_fast == old app.settings.is_fast
    and app.settings.shows_vapor == old app.settings.shows_vapor

  if app.loop_state(room) is :counting_down and app.timers.has_run_out(:next_flake) {
    if not app.flake.can_be_spared() { saving.save(edit app) }
    if app.flake.can_be_spared() {
      app.start_next(app.weather.random_other(), crystal.fresh_seed())
    }

    app.restart_wait()
  }
}
