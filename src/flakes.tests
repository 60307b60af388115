// Helpers that grow and measure crystals.
import extra/tui
import ./crystal { Cell, Crystal }
import ./hex { Hex, Spot }
import ./sketch { Stroke }
import ./weather { Humidity, Temperature, Weather, all_weathers }

// A speck at 90% and -14°C with one ring at -11°C, as it used to be saved and as it is now.
pub const example_drawing = " \\ /\n--*--\n / \\\n"

pub const example_save: Text =
  "{example_drawing}\nWeather 90% -11C\na 90% -14C\nb 90% -11C\n\n b b\nb a b\n b b\n"

// Grows the crystal until it reaches this ring, and returns the steps that it took.
pub fn grow_to(edit crystal: Crystal, reach: Int, weather: Weather) -> Int {
  var steps = 0
  while crystal.reach < reach {
    _ = crystal.step(weather)
    steps += 1
    expect steps <= 300 * reach
  }

  steps
}

pub fn grown(reach: Int, weather: Weather, seed: u64 = 1) -> Crystal {
  var crystal = Crystal.new(weather, seed)
  _ = grow_to(edit crystal, reach, weather)
  crystal
}

// The arrow keys that set this weather, by way of the driest and coldest.
pub fn keys_for(weather: Weather) -> Text {
  to_the_corner = "\x1b[B".repeat(Humidity.all.size) + "\x1b[D".repeat(Temperature.all.size)
  to_the_corner + "\x1b[A".repeat(Int(weather.humidity)) + "\x1b[C".repeat(Int(weather.temperature))
}

// Every icy cell. This looks some way past the reach, so that it doesn't depend on that being
// right.
pub fn ice_of(crystal: Crystal) -> List<Hex> {
  bound = crystal.reach + 3
  var ice = List<Hex>()
  for r in -bound..=bound {
    for q in -bound..=bound {
      if crystal.is_ice(Hex { q, r }) { ice.push(Hex { q, r }) }
    }
  }

  ice
}

// Every icy cell, with the weather that it froze in.
pub fn tints_of(crystal: Crystal) -> List<(Hex, Cell)> {
  ice_of(crystal).map(hex => (hex, crystal.at(hex)))
}

// A twelfth of the ice and of the air beside it, where even one more step would show.
pub fn cells_of(crystal: Crystal) -> List<Cell> {
  var cells = List<Cell>()
  for ring in 0..=crystal.reach + 1 {
    for side in 0..=ring / 2 { cells.push(crystal.at(Spot { ring, side }.hex())) }
  }

  cells
}

// The ice's characters in a drawing whose center is at this column and row.
pub fn read_drawing(text: Str, column: Int, row: Int) -> Map<Hex, Char> {
  var cells = Map<Hex, Char>()
  for y, line in text.lines() {
    for x, glyph in line.char_list() {
      twice_q = x - column - (y - row)
      if glyph is '-' | '\\' | '/' | '*' and twice_q % 2 == 0 {
        cells[Hex { q: twice_q / 2, r: y - row }] = glyph
      }
    }
  }

  cells
}

// Whether a drawing looks the same after a sixth of a turn, which turns its strokes too.
pub fn looks_sixfold(cells: Map<Hex, Char>) -> Bool {
  cells.all(
    (hex, glyph) => cells.get(hex.turned()) == match glyph {
      '-' => '\\'
      '\\' => '/'
      '/' => '-'
      else => glyph
    }
  )
}

// A flake that has grown three rings in each kind of weather.
pub fn grown_through(spells: [Weather; 4], seed: u64) -> Crystal {
  var crystal = Crystal.new(spells[0], seed)
  for at, weather in spells { _ = grow_to(edit crystal, 3 * at + 3, weather) }
  crystal
}

// A flake whose weather changed each time that anything froze, so that a ring has several tints.
pub fn grown_restlessly(spells: [Weather], seed: u64) -> Crystal {
  var crystal = Crystal.new(spells[0], seed)
  for weather in spells[1..] {
    while not crystal.step(weather) {}
  }

  crystal
}

pub fn grown_in_every_weather() -> Crystal { grown_restlessly(all_weathers.reversed(), 1) }

// A screen's text, with its strokes written as they are in a saved flake.
pub fn in_ascii(screen: Str) -> Text {
  var text = copy screen
  for stroke in Stroke.all { text = text.replace(stroke.on_screen, stroke.in_text) }
  text
}

// Each character on a screen and its style, by its column and row from the center.
pub fn read_screen(frame: tui.Frame, column: Int, row: Int) -> Map<(Int, Int), (Char, tui.Style)> {
  var characters = Map<(Int, Int), (Char, tui.Style)>()
  for y, runs in frame.runs() {
    var x = 0
    for run in runs {
      for glyph in run.text.chars {
        characters[(x - column, y - row)] = (glyph, run.style)
        x += 1
      }
    }
  }

  characters
}

// The style of each of the ice's strokes on a screen, by its column and row from the center.
pub fn read_strokes(frame: tui.Frame, column: Int, row: Int) -> Map<(Int, Int), tui.Style> {
  var strokes = Map<(Int, Int), tui.Style>()
  for position, (glyph, style) in read_screen(frame, column, row) {
    if Stroke.all.any(stroke => stroke.on_screen == "{glyph}") { strokes[position] = style }
  }

  strokes
}

// The colors of the bands along the east arm, from the center out.
pub fn arm_bands(strokes: Map<(Int, Int), tui.Style>) -> List<tui.Color> {
  var bands = List<tui.Color>(), column = 0
  while strokes.get((column, 0)) is some(style) {
    bands.push(style.color)
    column += 1
  }

  bands.dedup()
  bands
}
