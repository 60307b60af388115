// Paints the crystal and the air around it.
import extra/tui
import ./crystal { Crystal }
import ./growth { frost_to_freeze }
import ./hex { Hex }
import ./palette { Rgb, night, tint }
import ./sketch { Ice, Place }
import ./weather { Weather }

// All that there is to paint. Frost takes the tint of `weather`.
pub data Scene { crystal: read Crystal, weather: Weather }

// How one character looks. `ice` is what it shows of the crystal.
data Look { glyph: Str = " ", ink: Rgb = night, paper: Rgb = night, ice: Ice? = none }

// The reach of the largest flake that fits in this many columns and rows.
pub fn room_in(columns: Int, rows: Int) -> Size { max(0, min((columns - 1) / 4, (rows - 1) / 2)) }

// Fills the frame, with the crystal in the middle.
pub fn paint(edit frame: tui.Frame, scene: Scene) {
  (middle_column, middle_row) = ((frame.columns - 1) / 2, (frame.rows - 1) / 2)
  for row in 0..frame.rows {
    for column in 0..frame.columns {
      look = scene.look(sketch.place_at(column - middle_column, row - middle_row))
      style = tui.Style { color: look.ink.color(), background: look.paper.color() }
      frame.put(column, row, look.glyph, style)
    }
  }
}

fn Scene.look(self, place: Place) -> Look {
  match place {
    :cell(hex) => @cell_look(hex)
    :between(west, east) => look_between(@cell_look(west), @cell_look(east))
  }
}

fn look_between(west: Look, east: Look) -> Look {
  paper = west.paper.toward(east.paper, 50)
  ice = sketch.joint(west.ice, east.ice) else return Look { paper }
  Look { ..ice_look(ice), paper }
}

fn Scene.cell_look(self, hex: Hex) -> Look {
  if sketch.ice_at(@crystal, hex) is some(ice) { return ice_look(ice) }

  // Frost brightens as it gathers, which shows where the flake will grow next.
  if @crystal.at(hex) is :air(_, frost) and frost >= frost_to_freeze / 8 {
    eighths = frost * 8 / frost_to_freeze
    return Look { glyph: "·", ink: night.toward(tint(@weather), 30 + 10 * eighths) }
  }

  Look {}
}

// Plates are like tinted glass, and lines have a faint glow.
fn ice_look(ice: Ice) -> Look {
  ink = tint(ice.weather)
  Look {
    glyph: ice.stroke.on_screen,
    ink,
    paper: night.toward(ink, if ice.is_solid { 42 } else { 12 }),
    ice,
  }
}
