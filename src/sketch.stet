// The crystal as a line drawing. A cell is two columns from the next, and each row is shifted by
// one column, so these strokes join up along the lattice's three directions.
import ./crystal { Crystal }
import ./hex { Hex }
import ./weather { Weather }

// The screen has box-drawing lines, and the text is ASCII so that it can be pasted anywhere.
pub table Stroke | on_screen: Str | in_text: Char {
  level          | "─"            | '-'
  falling        | "\u{2572}"     | '\\'
  rising         | "\u{2571}"     | '/'
  plate          | "*"            | '*'
}

// How an icy cell looks. A solid one is part of a plate, or a rib that runs through one.
pub data Ice { stroke: Stroke, is_solid: Bool, weather: Weather }

// What a character shows: a cell, or the space between two cells of a row. Those are told apart by
// which is nearer to the middle column, so that both halves of the flake are drawn alike.
pub type Place = cell(Hex) | between(inner: Hex, outer: Hex)

// The column that a cell is drawn in, measured from the center. Its row is its `r`.
pub spec fn column_of(hex: Hex) -> Int { 2 * hex.q + hex.r }

// `column` and `row` are measured from the center.
pub fn place_at(column: Int, row: Int) -> Place {
  claim every hex: Hex {
    (result == :cell(hex)) == (column == column_of(hex) and row == hex.r)
  }

  q = (column - row).floor_div(2)
  if (column - row) % 2 == 0 { return :cell(Hex { q, r: row }) }
  (west, east) = (Hex { q, r: row }, Hex { q: q + 1, r: row })
  if column < 0 { :between(east, west) } else { :between(west, east) }
}

fn ice_at(crystal: Crystal, hex: Hex) -> Ice? {
  :ice(weather) = crystal.at(hex) else return none
  ice_shape(crystal, hex, weather)
}

// Ice that hangs from one cell is a line toward that cell, and any other ice is a plate.
pub fn ice_shape(crystal: Crystal, hex: Hex, weather: Weather) -> Ice {
  stroke: Stroke = match crystal.roots(hex) {
    [root] if root.r == hex.r => :level
    [root] if root.q == hex.q => :falling
    [_] => :rising
    else => :plate
  }

  is_buried = hex.neighbors().count(neighbor => crystal.is_ice(neighbor)) >= 5
  Ice { stroke, is_solid: stroke is :plate or is_buried, weather }
}

// The level stroke that carries on across the space between two cells, if there is one. It belongs
// to the outer cell where it could be either's, since that's the one that grew across the space.
pub fn joint(inner: Ice?, outer: Ice?) -> Ice? {
  [try outer, try inner].first_where(ice => ice.stroke is :level)
}

// The whole flake, with no colors and no vapor.
pub fn text(crystal: Crystal) -> Text { lines_of(drawing(crystal), ice => ice.stroke.in_text) }

// What each character of the text shows, row by row.
fn drawing(crystal: Crystal) -> List<List<Ice?>> {
  // No ice is cut off or left out, and no cell of air is drawn as ice.
  claim every hex: Hex {
    if crystal.is_ice(hex) returns is_ice { is_drawn(result, crystal.reach, hex) == is_ice }
  }

  grid(crystal.reach, place => match place {
    :cell(hex) => ice_at(crystal, hex)
    :between(inner, outer) => joint(ice_at(crystal, inner), ice_at(crystal, outer))
  })
}

// What's at each character of the smallest rectangle that holds a flake of this reach, row by row.
pub fn grid<T>(reach: Size, mark_at: fn(Place) -> T?) -> List<List<T?>> {
  List.filled_by(2 * reach + 1, row => {
    List.filled_by(4 * reach + 1, column => mark_at(place_at(column - 2 * reach, row - reach)))
  })
}

// A grid as text, with a space wherever it has no mark. No line ends in a space.
pub fn lines_of<T>(rows: [List<T?>], glyph_of: fn(T) -> Char) -> Text {
  var lines = ""
  for row in rows {
    var line = ""
    for place in row {
      line.push_char(if place is some(mark) { glyph_of(mark) } else { ' ' })
    }

    lines.add("{line.trim_end()}\n")
  }

  lines
}

// Whether the drawing of a flake of this reach has a stroke where this cell belongs.
spec fn is_drawn(rows: [List<Ice?>], reach: Int, hex: Hex) -> Bool {
  (column, row) = (2 * reach + column_of(hex), reach + hex.r)
  0 <= row < rows.size and 0 <= column < rows[row].size and rows[row][column] is not none
}
