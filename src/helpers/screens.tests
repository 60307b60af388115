// Helpers that read the ice back from a screen, or from a save's drawing.
import extra/tui
import ../hex { Hex }
import ../sketch { Stroke }

// A screen's text, with its strokes written as they are in a saved flake.
pub fn in_ascii(screen: Str) -> Text {
  var text = copy screen
  for stroke in Stroke.all { text = text.replace(stroke.on_screen, "{stroke.in_text}") }
  text
}

// The ice's characters in a drawing whose center is at this column and row.
pub fn read_drawing(text: Str, column: Int, row: Int) -> Map<Hex, Char> {
  var cells = Map<Hex, Char>()
  for y, line in text.lines() {
    for x, glyph in line.char_list() {
      twice_q = x - column - (y - row)
      if glyph is '-' | '\\' | '/' | '*' and twice_q % 2 == 0 {
        cells[Hex { q: twice_q / 2, r: y - row }] = glyph
      }
    }
  }

  cells
}

// Whether a drawing looks the same after a sixth of a turn, which turns its strokes too.
pub fn looks_sixfold(cells: Map<Hex, Char>) -> Bool {
  cells.all(
    (hex, glyph) => cells.get(hex.turned()) == match glyph {
      '-' => '\\'
      '\\' => '/'
      '/' => '-'
      else => glyph
    }
  )
}

// Each character on a screen and its style, by its column and row from the center.
pub fn read_screen(frame: tui.Frame, column: Int, row: Int) -> Map<(Int, Int), (Char, tui.Style)> {
  var characters = Map<(Int, Int), (Char, tui.Style)>()
  for y, runs in frame.runs() {
    var x = 0
    for run in runs {
      for glyph in run.text.chars {
        characters[(x - column, y - row)] = (glyph, run.style)
        x += 1
      }
    }
  }

  characters
}

// The style of each of the ice's strokes on a screen, by its column and row from the center.
pub fn read_strokes(frame: tui.Frame, column: Int, row: Int) -> Map<(Int, Int), tui.Style> {
  var strokes = Map<(Int, Int), tui.Style>()
  for position, (glyph, style) in read_screen(frame, column, row) {
    if Stroke.all.any(stroke => stroke.on_screen == "{glyph}") { strokes[position] = style }
  }

  strokes
}

// The colors of the bands along the east arm, from the center out.
pub fn arm_bands(strokes: Map<(Int, Int), tui.Style>) -> List<tui.Color> {
  var bands = List<tui.Color>(), column = 0
  while strokes.get((column, 0)) is some(style) {
    bands.push(style.color)
    column += 1
  }

  bands.dedup()
  bands
}
