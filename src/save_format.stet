// The text of a saved flake: its drawing, the current weather, a legend of the weathers that it
// froze in, and a map with the legend's letter for each icy cell.
import ./crystal { Crystal }
import ./sketch
import ./weather { Weather }

// There's one for each kind of weather.
const letters = "abcdefghijklmnopqrstuvwxyzABCDEFGHI"

pub fn text(crystal: Crystal, weather: Weather) -> Text {
  legend = crystal.weathers()
  var lines = "{sketch.text(crystal)}\nWeather {weather_text(weather)}\n"
  for at, entry in legend { lines.add("{letter(at)} {weather_text(entry)}\n") }
  lines.add("\n")
  for row in tint_map(crystal, legend) {
    var line = ""
    for entry in row {
      line.push_char(if entry is some(at) { letter(at) } else { ' ' })
    }

    lines.add("{line.trim_end()}\n")
  }

  lines
}

fn letter(at: Size) -> Char { Char(letters[at]) }

fn weather_text(weather: Weather) -> Text {
  "{weather.humidity.percent}% {weather.temperature.celsius}C"
}

// Which of the legend's entries each character of the map shows, row by row.
fn tint_map(crystal: Crystal, legend: [Weather]) -> List<List<Size?>> {
  reach = crystal.reach
  List.filled_by(2 * reach + 1, row => {
    List.filled_by(4 * reach + 1, column => {
      :cell(hex) = sketch.place_at(column - 2 * reach, row - reach) else return none
      :ice(tint) = crystal.at(hex) else return none
      legend.find(tint)
    })
  })
}
