// What the screen shows, and what each key does.
import colors { ColorSupport }
import extra/term_ui as ui
import extra/tui { Key, Run, Style }
import ./album
import ./app { App, Discard, tick_period }
import ./crystal { gains_ice, keeps_ice }
import ./key_list { Entry, other_keys, weather_keys }
import ./layout { Layout, panel_columns }
import ./palette { night, tint, white }
import ./sky { Scene }
import ./weather { Humidity, Temperature, Weather }

const faint = Style { color: night.toward(white, 55).color(), background: night.color() }
const bright = Style { ..faint, color: white.color() }

const panel_padding = 1

const notice_time = 4s
const question_time = 4s

// A weather that's held this long is hurried into a band, well inside the three seconds that are
// promised. This isn't counted in ticks, since a slow terminal or a huge window misses some.
const time_before_hurry = 1500ms

// This runs again after every key or timer, so change the state only inside a handler, such as
// `if ui.is_pressed(…)` or `if ui.every(…)`.
pub fn show(edit app: App, support: ColorSupport) {
  // No key, timer or size of window costs the crystal any ice, except the key that starts again.
  claim if App.start_again never called { keeps_ice(old app.crystal, app.crystal) }
  claim before App.start_again(_, _) { ui.is_pressed(:char('n')) returned true }

  // No single key loses an unsaved flake of more than three rings.
  spec can_be_spared = (old app).crystal.reach <= 3 or (old app).is_saved
  claim before App.start_again(_, _) {
    can_be_spared or App.mark_saved called or old app.question == :start_again
  }

  claim before ui.quit {
    can_be_spared or App.mark_saved called or App.start_again called or old app.question == :quit
  }

  // Only a save that worked makes a flake count as saved, and only until it gains ice.
  claim before App.mark_saved(marked) { album.save(marked.crystal, marked.weather) returned _ }
  claim if app.is_saved and App.mark_saved never called {
    old app.is_saved and not gains_ice(old app.crystal, app.crystal)
  }

  if app.question is not none and ui.after("question {app.question_count}", question_time) {
    app.withdraw_question()
  }

  handle_keys(edit app)

  // Each notice has a timer of its own, even if it has the same words as the last.
  if app.notice is not none and ui.after("notice {app.notice_count}", notice_time) {
    app.notice = none
  }

  if app.band is :pending and ui.after("weather {app.change_count}", time_before_hurry) {
    app.hurry_band()
  }

  ui.with_size((columns, rows) => {
    layout = Layout(columns, rows)
    if ui.every("grow", tick_period) { app.tick(layout.room) }

    scene = scene_of(app, support)
    ui.column(height: :fill, style: faint, () => {
      if layout.has_panels {
        sky_between_panels(scene, rows - 1, app.page_turns)
      } else {
        sky_above_footer(scene, columns, app.page_turns)
      }

      ui.label(status(app, layout.room), align: :center)
    })
  })
}

fn handle_keys(edit app: App) {
  if take_key(edit app, :up) { app.nudge(:damper) }
  if take_key(edit app, :down) { app.nudge(:drier) }
  if take_key(edit app, :right) { app.nudge(:warmer) }
  if take_key(edit app, :left) { app.nudge(:colder) }
  if take_key(edit app, :char(' ')) { app.is_paused = not app.is_paused }
  if take_key(edit app, :char('v')) { app.shows_vapor = not app.shows_vapor }
  if take_key(edit app, :char('f')) { app.is_fast = not app.is_fast }
  if take_key(edit app, :char('s')) { save(edit app) }
  if take_key(edit app, :char('?')) { app.page_turns += 1 }
  if ui.is_pressed(:char('n')) and app.request(:start_again) {
    app.start_again(crystal.fresh_seed())
  }

  if ui.is_pressed(:char('q')) and app.request(:quit) { ui.quit() }
}

// Whether this key was pressed. If it was, that withdraws any question.
fn take_key(edit app: App, key: Key) -> Bool {
  is_pressed = ui.is_pressed(key)
  if is_pressed { app.withdraw_question() }
  is_pressed
}

// Saves the flake, and says how that went. A failure leaves out the file's name, so that its reason
// fits a narrow window.
fn save(edit app: App) {
  name = album.save(app.crystal, app.weather) catch e {
    app.announce("Not saved: {e.reason}")
    return
  }

  app.mark_saved()
  app.announce("Saved {name}")
}

fn scene_of(app: App, support: ColorSupport) -> Scene {
  Scene {
    crystal: app.crystal,
    weather: app.weather,
    shows_vapor: app.shows_vapor,
    // With 16 colors, a shade often rounds to the same color as the ink on it.
    shades_paper: support is not :ansi16,
    ticks: app.ticks,
  }
}

fn sky_between_panels(scene: Scene, rows: Int, page_turns: Size) {
  weather = scene.weather
  key_rows = rows - 2 * panel_padding
  keys = key_list.page(weather_keys + other_keys, page_turns, page => page.size <= key_rows)
  ui.row(height: :fill, () => {
    side_panel(() => {
      ui.label("Humidity {weather.humidity.percent}%")
      gauge(Humidity.all.map(humidity => Weather { ..weather, humidity }), weather)
      ui.label("")
      ui.label("Air at {weather.temperature.celsius}°C")
      gauge(Temperature.all.map(temperature => Weather { ..weather, temperature }), weather)
    })

    show_sky(scene)
    side_panel(
      () => for (key, action) in keys {
        ui.styled_text(
          [Run { text: key.pad_start(5), style: bright }, Run { text: " {action}" }],
          wraps: false,
        )
      }
    )
  })
}

fn side_panel(children: fn()) {
  ui.column(
    width: :fixed(panel_columns),
    padding: (panel_padding, panel_padding),
    children: children,
  )
}

// A scale of settings, each in the tint that it would give to new ice.
fn gauge(settings: [Weather], current: Weather) {
  ui.styled_text(
    settings.map(setting => Run {
      text: if setting == current { "█ " } else { "▂ " },
      style: Style { color: tint(setting).color() },
    }),
    wraps: false,
  )
}

fn sky_above_footer(scene: Scene, columns: Size, page_turns: Size) {
  show_sky(scene)
  weather = scene.weather
  ui.label(
    weather_row(weather, columns),
    style: Style { color: tint(weather).color() },
    align: :center,
  )

  keys = key_list.page(other_keys, page_turns, page => key_row(page).char_count() <= columns)
  ui.label(key_row(keys), align: :center)
}

// The shorter wording fits in 30 columns.
fn weather_row(weather: Weather, columns: Size) -> Text {
  row = "↑↓ Humidity {weather.humidity.percent}%  ←→ Air at {weather.temperature.celsius}°C"
  if row.char_count() <= columns { row } else { row.replace("Air at", "Air") }
}

fn key_row(keys: [Entry]) -> Text { keys.map(((key, action)) => "{key} {action}").join("  ") }

fn show_sky(scene: Scene) { ui.canvas((edit frame) => sky.paint(edit frame, scene)) }

table question_about(discard: Discard) -> Str {
  :start_again => "Unsaved flake: n again discards it"
  :quit        => "Unsaved flake: q again quits"
}

fn status(app: App, room: Size) -> Text {
  if app.question is some(discard) { return question_about(discard) }
  if app.notice is some(notice) { return notice }
  if app.is_paused { return "Paused" }
  if app.crystal.reach > room { return "Shown reduced: enlarge the window" }
  if app.crystal.reach == room { return "Fully grown: s saves it, and n starts another" }
  "Growing {app.weather.habit()}{if app.is_fast { ", fast" } else { "" }}"
}
