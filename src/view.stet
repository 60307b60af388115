// What the screen shows, and what each key does.
import extra/term_ui as ui
import ./app { App, tick_period }
import ./sky { Scene }

// This runs again after every key or timer, so change the state only inside a handler, such as
// `if ui.is_pressed(…)` or `if ui.every(…)`.
pub fn show(edit app: App) {
  ui.with_size((columns, rows) => {
    if ui.every("grow", tick_period) { app.tick(sky.room_in(columns, rows)) }
    ui.canvas((edit frame) => sky.paint(edit frame, Scene {
      crystal: app.crystal,
      weather: app.weather,
    }))
  })

  if ui.is_pressed(:char('q')) { ui.quit() }
}
