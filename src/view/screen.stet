// Draws the screen: the sky, the weather and the keys around it, and the status line.
import colors { ColorSupport }
import extra/term_ui as ui
import extra/tui { Run, Style }
import ../app { App }
import ../key_list { Entry, album_keys, other_keys, weather_keys }
import ../layout { Layout, panel_columns }
import ../palette { night, tint, white }
import ../sky { Scene }
import ../weather { Humidity, Temperature, Weather }
import ./status

const faint = Style { color: night.toward(white, 55).color(), background: night.color() }
const bright = Style { ..faint, color: white.color() }

const panel_padding = 1

// The album has the same layout as the watcher's own flake, so a flake doesn't move when it's
// opened.
pub fn draw(app: App, support: ColorSupport, layout: Layout, columns: Size, rows: Size) {
  (keys, page_turns) = listed_keys(app, layout)
  ui.column(height: :fill, style: faint, () => {
    if layout.has_panels {
      panel_rows = rows - 1 - 2 * panel_padding
      ui.row(height: :fill, () => {
        left_panel(app, panel_rows)
        show_sky(app, support)
        key_panel(keys, page_turns, panel_rows)
      })
    } else {
      show_sky(app, support)
      weather_footer(app, columns)
      key_footer(keys, page_turns, columns)
    }

    ui.label(status.line(app, layout.room), align: :center)
  })
}

fn show_sky(app: App, support: ColorSupport) {
  if scene_of(app, support) is some(scene) {
    ui.canvas((edit frame) => sky.paint(edit frame, scene))
  } else {
    ui.spacer()
  }
}

// There's no scene while the album is at a file that it refused.
fn scene_of(app: App, support: ColorSupport) -> Scene? {
  // With 16 colors, a shade often rounds to the same color as the ink on it.
  shades_paper = support is not :ansi16
  if app.album is some(shown) {
    some(saved) = shown.flake else return none
    return Scene { crystal: saved.crystal, weather: saved.weather, shades_paper }
  }

  Scene {
    crystal: app.flake.crystal,
    weather: app.weather,
    shows_vapor: app.settings.shows_vapor,
    shades_paper,
    ticks: app.ticks,
  }
}

fn left_panel(app: App, rows: Int) {
  if app.album is some(shown) {
    legend_panel(shown.flake.map(saved => saved.crystal.weathers()) else [], rows)
  } else {
    weather_panel(app.weather)
  }
}

fn weather_panel(weather: Weather) {
  side_panel(() => {
    ui.label("Humidity {weather.humidity.percent}%")
    gauge(Humidity.all.map(humidity => Weather { ..weather, humidity }), weather)
    ui.label("")
    ui.label("Air at {weather.temperature.celsius}°C")
    gauge(Temperature.all.map(temperature => Weather { ..weather, temperature }), weather)
  })
}

// A scale of settings, each in the tint that it would give to new ice.
fn gauge(settings: [Weather], current: Weather) {
  ui.styled_text(
    settings.map(setting => Run {
      text: if setting == current { "█ " } else { "▂ " },
      style: in_tint(setting),
    }),
    wraps: false,
  )
}

// If the weathers don't all fit, the last row counts the rest.
fn legend_panel(legend: [Weather], rows: Int) {
  listed = if legend.size <= rows { legend } else { legend[..rows - 1] }
  side_panel(() => {
    for weather in listed {
      ui.label(
        "{weather.humidity.percent}% {weather.temperature.celsius}°C",
        style: in_tint(weather),
      )
    }

    if listed.size < legend.size { ui.label("+{legend.size - listed.size} more") }
  })
}

fn weather_footer(app: App, columns: Size) {
  if app.album is none {
    ui.label(weather_row(app.weather, columns), style: in_tint(app.weather), align: :center)
  } else {
    // The album has no weather to nudge. A blank row keeps the sky from growing into this one.
    ui.label("")
  }
}

// The shorter wording fits in 30 columns.
fn weather_row(weather: Weather, columns: Size) -> Text {
  humidity = "↑↓ Humidity {weather.humidity.percent}%"
  degrees = "{weather.temperature.celsius}°C"
  in_full = "{humidity}  ←→ Air at {degrees}"
  if in_full.char_count() <= columns { in_full } else { "{humidity}  ←→ Air {degrees}" }
}

// The keys to list, and how often that list's page has been turned. Without panels, the arrows are
// in the weather's row instead.
fn listed_keys(app: App, layout: Layout) -> (List<Entry>, Size) {
  if app.album is some(shown) { return (album_keys, shown.page_turns) }
  (if layout.has_panels { weather_keys + other_keys } else { other_keys }, app.page_turns)
}

fn key_panel(keys: List<Entry>, page_turns: Size, rows: Int) {
  side_panel(
    () => for (key, action) in key_list.page(keys, page_turns, page => page.size <= rows) {
      ui.styled_text(
        [Run { text: key.pad_start(5), style: bright }, Run { text: " {action}" }],
        wraps: false,
      )
    }
  )
}

fn key_footer(keys: List<Entry>, page_turns: Size, columns: Size) {
  listed = key_list.page(keys, page_turns, page => key_row(page).char_count() <= columns)
  ui.label(key_row(listed), align: :center)
}

fn key_row(keys: [Entry]) -> Text { keys.map(((key, action)) => "{key} {action}").join("  ") }

fn side_panel(children: fn()) {
  ui.column(
    width: :fixed(panel_columns),
    padding: (panel_padding, panel_padding),
    children: children,
  )
}

fn in_tint(weather: Weather) -> Style { Style { color: tint(weather).color() } }
