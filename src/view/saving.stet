// Saving the watcher's flake, for s and for looping.
import ../album
import ../app { App }

// Saves the flake, and says how that went. A failure leaves out the file's name, so that its reason
// fits a narrow window.
pub fn save(edit app: App) {
  saved = album.save(app.flake.crystal, app.weather, app.flake.saving.last_name) catch e {
    if e.may_be_partly_done { app.mark_save_in_doubt() }
    outcome = if e.may_be_partly_done { "Save in doubt" } else { "Not saved" }
    app.announce("{outcome}: {e.reason}")
    return
  }

  app.mark_saved(saved.name)
  app.announce(if saved.is_new { "Saved {saved.name}" } else { "Already in {saved.name}" })
}
