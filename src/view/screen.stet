// Draws the screen: the sky, the weather and the keys around it, and the status line.
import colors { ColorSupport }
import extra/term_ui as ui
import extra/tui { Run, Style }
import ../album { Album }
import ../app { App }
import ../key_list { Entry, album_keys, other_keys, weather_keys }
import ../layout { Layout, panel_columns }
import ../palette { night, tint, white }
import ../sky { Scene }
import ../weather { Humidity, Temperature, Weather }
import ./status

const faint = Style { color: night.toward(white, 55).color(), background: night.color() }
const bright = Style { ..faint, color: white.color() }

const panel_padding = 1

pub fn draw(app: App, support: ColorSupport, layout: Layout, columns: Size, rows: Size) {
  ui.column(height: :fill, style: faint, () => {
    if app.album is some(shown) {
      show_album(shown, support, layout, columns, rows - 1)
    } else {
      show_own_flake(app, support, layout, columns, rows - 1)
    }

    ui.label(status.line(app, layout.room), align: :center)
  })
}

// Fills the rows above the status line.
fn show_own_flake(app: App, support: ColorSupport, layout: Layout, columns: Size, rows: Int) {
  weather = app.weather
  scene = Scene {
    crystal: app.flake.crystal,
    weather,
    shows_vapor: app.settings.shows_vapor,
    shades_paper: shades_paper(support),
    ticks: app.ticks,
  }

  if layout.has_panels {
    ui.row(height: :fill, () => {
      weather_panel(weather)
      show_sky(scene)
      key_panel(weather_keys + other_keys, app.page_turns, rows)
    })
  } else {
    show_sky(scene)
    ui.label(weather_row(weather, columns), style: in_tint(weather), align: :center)
    key_footer(other_keys, app.page_turns, columns)
  }
}

// The sky is where it is for the watcher's own flake, so a flake doesn't move when it's opened.
fn show_album(shown: Album, support: ColorSupport, layout: Layout, columns: Size, rows: Int) {
  if layout.has_panels {
    ui.row(height: :fill, () => {
      legend_panel(shown.flake.map(flake => flake.crystal.weathers()) else [], rows)
      show_saved_sky(shown, support)
      key_panel(album_keys, shown.page_turns, rows)
    })
  } else {
    show_saved_sky(shown, support)
    ui.label("")
    key_footer(album_keys, shown.page_turns, columns)
  }
}

fn show_saved_sky(shown: Album, support: ColorSupport) {
  if shown.flake is some(flake) {
    show_sky(Scene {
      crystal: flake.crystal,
      weather: flake.weather,
      shades_paper: shades_paper(support),
    })
  } else {
    ui.spacer()
  }
}

fn show_sky(scene: Scene) { ui.canvas((edit frame) => sky.paint(edit frame, scene)) }

// With 16 colors, a shade often rounds to the same color as the ink on it.
fn shades_paper(support: ColorSupport) -> Bool { support is not :ansi16 }

fn weather_panel(weather: Weather) {
  side_panel(() => {
    ui.label("Humidity {weather.humidity.percent}%")
    gauge(Humidity.all.map(humidity => Weather { ..weather, humidity }), weather)
    ui.label("")
    ui.label("Air at {weather.temperature.celsius}°C")
    gauge(Temperature.all.map(temperature => Weather { ..weather, temperature }), weather)
  })
}

// A scale of settings, each in the tint that it would give to new ice.
fn gauge(settings: [Weather], current: Weather) {
  ui.styled_text(
    settings.map(setting => Run {
      text: if setting == current { "█ " } else { "▂ " },
      style: in_tint(setting),
    }),
    wraps: false,
  )
}

// The shorter wording fits in 30 columns.
fn weather_row(weather: Weather, columns: Size) -> Text {
  row = "↑↓ Humidity {weather.humidity.percent}%  ←→ Air at {weather.temperature.celsius}°C"
  if row.char_count() <= columns { row } else { row.replace("Air at", "Air") }
}

fn in_tint(weather: Weather) -> Style { Style { color: tint(weather).color() } }

// If the weathers don't all fit, the last row counts the rest.
fn legend_panel(legend: [Weather], rows: Int) {
  legend_rows = rows - 2 * panel_padding
  listed = if legend.size <= legend_rows { legend } else { legend[..legend_rows - 1] }
  side_panel(() => {
    for weather in listed {
      ui.label(
        "{weather.humidity.percent}% {weather.temperature.celsius}°C",
        style: in_tint(weather),
      )
    }

    if listed.size < legend.size { ui.label("+{legend.size - listed.size} more") }
  })
}

fn key_panel(keys: List<Entry>, page_turns: Size, rows: Int) {
  key_rows = rows - 2 * panel_padding
  side_panel(
    () => for (key, action) in key_list.page(keys, page_turns, page => page.size <= key_rows) {
      ui.styled_text(
        [Run { text: key.pad_start(5), style: bright }, Run { text: " {action}" }],
        wraps: false,
      )
    }
  )
}

fn key_footer(keys: List<Entry>, page_turns: Size, columns: Size) {
  listed = key_list.page(keys, page_turns, page => key_row(page).char_count() <= columns)
  ui.label(key_row(listed), align: :center)
}

fn key_row(keys: [Entry]) -> Text { keys.map(((key, action)) => "{key} {action}").join("  ") }

fn side_panel(children: fn()) {
  ui.column(
    width: :fixed(panel_columns),
    padding: (panel_padding, panel_padding),
    children: children,
  )
}
