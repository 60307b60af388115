// The text of a saved flake: its drawing, the current weather, a legend of the weathers that it
// froze in, and a map with the legend's letter for each icy cell.
import ./crystal { Crystal }
import ./hex { Hex, Spot }
import ./sketch
import ./weather { Weather, all_weathers }

// There's one for each kind of weather.
const letters = "abcdefghijklmnopqrstuvwxyzABCDEFGHI"

// An older save is the drawing alone. This stands in for its weather, and for all its tints.
const weather_of_older_saves = Weather { humidity: :damp, temperature: :cold }

// Without some limit, a file could take any amount of time and memory. It would take a window of
// 4,005 columns by 2,004 rows to grow a flake that's over this one.
const max_rings = 1000
const max_rows = 2 * max_rings + 1

// That's room for a solid flake's drawing and map, and for the lines between them.
const max_tidy_bytes = 2 * max_rows * (4 * max_rings + 2) + 1000

// A file may have as much again in blanks, even if an editor has padded every line.
pub const max_bytes = 2 * max_tidy_bytes

const byte_order_mark = "\u{feff}"

pub data SavedFlake { crystal: Crystal, weather: Weather }

pub fn text(crystal: Crystal, weather: Weather) -> Text {
  legend = crystal.weathers()
  var lines = "{sketch.text(crystal)}\nWeather {weather_text(weather)}\n"
  for at, entry in legend { lines.add("{letter(at)} {weather_text(entry)}\n") }
  lines.add("\n")
  lines.add(sketch.lines_of(tint_map(crystal, legend), letter))
  lines
}

fn letter(at: Size) -> Char { Char(letters[at]) }

fn weather_text(weather: Weather) -> Text {
  "{weather.humidity.percent}% {weather.temperature.celsius}C"
}

// Which of the legend's entries each character of the map shows, row by row.
fn tint_map(crystal: Crystal, legend: [Weather]) -> List<List<Size?>> {
  // Each icy cell is where the drawing has it, and points to the tint that it froze in.
  claim every hex: Hex {
    if crystal.at(hex) returns cell and cell is :ice(tint) and legend.has(tint) {
      result[crystal.reach + hex.r][2 * crystal.reach + sketch.column_of(hex)] is some(at)
        and legend[at] == tint
    }
  }

  sketch.grid(crystal.reach, place => {
    :cell(hex) = place else return none
    :ice(tint) = crystal.at(hex) else return none
    legend.find(tint)
  })
}

// The flake that was saved as this text, in either form, or none if there's no such flake. The seed
// is for its gusts from now on.
//
// This reads only a twelfth of the flake, and then checks that saving it would give the same text,
// once that's tidied. That one check refuses a file that's lopsided, cut short or at odds with
// itself.
pub fn parse(file_text: Str, seed: u64) -> SavedFlake? {
  claim if result is some(saved) and tidied(file_text) returns contents {
    if contents.cut_text("\n\n").1 is none {
      sketch.text(saved.crystal) == contents
    } else {
      text(saved.crystal, saved.weather) == contents
    }
  }

  contents = tidied(file_text)
  (_, rest) = contents.cut_text("\n\n")
  below = rest else return parse_older(contents, seed)
  (header, map) = below.cut_text("\n\n")
  (weather_line, legend_lines) = header.cut('\n')
  weather = try parse_weather(try weather_line.strip_prefix("Weather "))
  legend = try parse_legend(try legend_lines)
  ice = try read_ice(try map, mark => legend.get(try letters.find(mark)))
  crystal = try Crystal.from_ice(ice, weather, seed)
  if text(crystal, weather) == contents { SavedFlake { crystal, weather } } else { none }
}

// Undoes what mail or an editor may do: a byte order mark, CR LF, spaces at the ends of lines, and
// too few or too many newlines at the end. A tool that doesn't know CR LF puts spaces after the CR.
fn tidied(file_text: Str) -> Text {
  var lines = ""
  for line in file_text.trim_prefix(byte_order_mark).split('\n') {
    lines.add(line.trim_end_chars(" ").trim_suffix("\r").trim_end_chars(" "))
    lines.push('\n')
  }

  lines.trim_end_chars("\n") + "\n"
}

fn parse_older(drawing: Str, seed: u64) -> SavedFlake? {
  weather = weather_of_older_saves
  crystal = try Crystal.from_ice(try read_ice(drawing, _ => weather), weather, seed)
  if sketch.text(crystal) == drawing { SavedFlake { crystal, weather } } else { none }
}

fn parse_weather(words: Str) -> Weather? {
  all_weathers.first_where(weather => weather_text(weather) == words)
}

fn parse_legend(lines: Str) -> List<Weather>? {
  var legend = List<Weather>()
  for line in lines.split('\n') {
    if legend.size == letters.size { return none }
    legend.push(try parse_weather(try line.strip_prefix("{letter(legend.size)} ")))
  }

  legend
}

// The ice in one twelfth of a drawing or a map. `tint_of` says what each character stands for.
fn read_ice(picture: Str, tint_of: fn(u8) -> Weather?) -> Map<Spot, Weather>? {
  if picture.count("\n") > max_rows { return none }
  rows = picture.lines()
  reach = (rows.size - 1) / 2
  var ice = Map<Spot, Weather>()
  for ring in 0..=reach {
    for side in 0..=ring / 2 {
      spot = Spot { ring, side }
      hex = spot.hex()
      row = try rows.get(reach + hex.r)
      if row.get(2 * reach + 2 * hex.q + hex.r) is some(mark) and mark != ' ' {
        ice[spot] = try tint_of(mark)
      }
    }
  }

  ice
}
