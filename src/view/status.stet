// The words of the status line.
import ../album { Album }
import ../app { App, Discard, LoopState }

// The first of these that applies covers the rest.
pub fn line(app: App, room: Size) -> Text {
  if app.question is some(discard) { return question_about(discard) }
  if app.album is some(shown) { return album_status(shown) }
  if app.notice is some(notice) { return notice }
  if app.is_paused { return "Paused" }
  if app.flake.crystal.reach > room { return "Shown reduced: enlarge the window" }
  if app.flake.crystal.reach == room { return when_fully_grown(app.loop_state(room)) }
  fast = if app.settings.is_fast { ", fast" } else { "" }
  looping = if app.settings.is_looping { ", looping" } else { "" }
  "Growing {app.weather.habit()}{fast}{looping}"
}

table question_about(discard: Discard) -> Str {
  :start_again => "Unsaved flake: y discards it"
  :open        => "Unsaved flake: y replaces it"
  :quit        => "Unsaved flake: y quits"
}

fn album_status(shown: Album) -> Text {
  if shown.flake is none { return "Can't open {shown.name()}" }
  "{shown.name()} ({shown.at + 1} of {shown.names.size})"
}

table when_fully_grown(loop_state: LoopState) -> Str {
  :counting_down              => "Fully grown: another starts soon"
  :held_by_doubt              => "Save in doubt: press s or n"
  :idle or :held_by_shrinking => "Fully grown: s saves it, and n starts another"
}
