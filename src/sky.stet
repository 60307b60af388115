// Paints the crystal and the air around it.
import random
import extra/tui
import ./crystal { Crystal, Frost }
import ./growth { Vapor, frost_to_freeze, one_percent }
import ./hex { Hex, Spot, center, symmetric_cells_share_a_spot }
import ./palette { Rgb, mist, night, tint, white }
import ./sketch { Ice, Place }
import ./weather { Weather }

const ticks_per_drift = 7
const cells_per_mote = 12  // in saturated air

// All that there is to paint. Frost takes the tint of `weather`, and `ticks` moves the motes.
pub data Scene {
  crystal: read Crystal,
  weather: Weather,
  shows_vapor: Bool = false,
  shades_paper: Bool = true,  // whether there's anything but the night behind the characters
  ticks: Size = 0,
}

// How one character looks. `ice` is what it shows of the crystal.
data Look { glyph: Str = " ", ink: Rgb = night, paper: Rgb = night, ice: Ice? = none }

// The reach of the largest flake that fits in this many columns and rows.
pub fn room_in(columns: Int, rows: Int) -> Size {
  claim if columns > 0 and rows > 0 {
    every hex: Hex {
      if hex.ring() returns ring and ring <= result { is_in_view(hex, columns, rows) }
    }
  }

  // With one more ring, an arm would stick out.
  claim not is_in_view(Hex { q: -result - 1, r: 0 }, columns, rows)
    or not is_in_view(Hex { q: 0, r: -result - 1 }, columns, rows)

  max(0, min((columns - 1) / 4, (rows - 1) / 2))
}

// Whether a cell is inside a frame of this size, when the center is in its middle.
pub spec fn is_in_view(hex: Hex, columns: Int, rows: Int) -> Bool {
  0 <= (columns - 1) / 2 + sketch.column_of(hex) < columns and 0 <= (rows - 1) / 2 + hex.r < rows
}

// Fills the frame, with the crystal in the middle. One that doesn't fit is reduced.
pub fn paint(edit frame: tui.Frame, scene: Scene) {
  (middle_column, middle_row) = ((frame.columns - 1) / 2, (frame.rows - 1) / 2)
  room = room_in(frame.columns, frame.rows)
  for row in 0..frame.rows {
    for column in 0..frame.columns {
      look = scene.look(sketch.place_at(column - middle_column, row - middle_row), room)
      paper = if scene.shades_paper { look.paper } else { night }
      style = tui.Style { color: look.ink.color(), background: paper.color() }
      frame.put(column, row, look.glyph, style)
    }
  }
}

fn Scene.look(self, place: Place, room: Size) -> Look {
  match place {
    :cell(hex) => @cell_look(@shown_at(hex, room))
    :between(inner, outer) =>
      look_between(@cell_look(@shown_at(inner, room)), @cell_look(@shown_at(outer, room)))
  }
}

// The crystal's cell that's shown at this cell of the screen.
fn Scene.shown_at(self, hex: Hex, room: Size) -> Hex {
  // A flake that fits is shown cell for cell. Reducing one brings it inside the room.
  claim if @crystal.reach <= room { result == hex }
  claim if hex.ring() > room { not @crystal.is_ice(result) }
  claim if hex == center { result == center }

  reach = @crystal.reach
  if reach <= room { return hex }

  // With room for only the center, the first ring has to land beyond the ice.
  if room == 0 { return hex.stretched(1, reach + 1, 0) }

  inset = if hex.ring() <= room { @icy_inset(hex.spot(), room) } else { none }
  hex.stretched(room, reach, inset else 0)
}

// How far across this spot's patch the first ice lies. Any ice across the patch is shown, or evenly
// spaced branches could all fall between samples.
fn Scene.icy_inset(self, spot: Spot, room: Size) -> Size? {
  require room > 0

  reach = @crystal.reach
  for inset in 0..reach.ceil_div(room) {
    if @crystal.is_ice(spot.hex().stretched(room, reach, inset)) { return inset }
  }

  none
}

pub proof fn a_reduced_flake_is_sixfold(scene: Scene, hex: Hex, room: Size) {
  // A turn or a mirror of the screen turns or mirrors the cell that's shown, and by `is_sixfold`
  // that cell is the same.
  claim scene.shown_at(hex.turned(), room) == scene.shown_at(hex, room).turned()
  claim scene.shown_at(hex.mirrored(), room) == scene.shown_at(hex, room).mirrored()

  symmetric_cells_share_a_spot(hex)
}

fn look_between(inner: Look, outer: Look) -> Look {
  paper = inner.paper.toward(outer.paper, 50)
  ice = sketch.joint(inner.ice, outer.ice) else return Look { paper }
  Look { ..ice_look(ice), paper }
}

fn Scene.cell_look(self, hex: Hex) -> Look {
  // Ice is inked in the tint that it froze in, whatever the weather is now.
  claim if @crystal.at(hex) is :ice(weather) { result.ink == tint(weather) }

  match @crystal.at(hex) {
    :ice(weather) => ice_look(sketch.ice_shape(@crystal, hex, weather))
    :air(vapor, frost) => @air_look(hex.spot(), vapor, frost)
  }
}

fn Scene.air_look(self, spot: Spot, vapor: Vapor, frost: Frost) -> Look {
  backdrop = if @shows_vapor {
    vapor_look(vapor)
  } else if has_mote(spot, vapor, @ticks) {
    Look { glyph: ".", ink: mist }
  } else {
    Look {}
  }

  // Frost brightens as it gathers, which shows where the flake will grow next.
  eighths = frost * 8 / frost_to_freeze
  if eighths == 0 { return backdrop }
  Look { ..backdrop, glyph: "·", ink: backdrop.paper.toward(tint(@weather), 30 + 10 * eighths) }
}

// Thicker vapor is a lighter mist. The glyph says the same, for a terminal with few colors.
fn vapor_look(vapor: Vapor) -> Look {
  percent = vapor / one_percent
  glyph = match percent {
    0..=14 => " "
    15..=44 => "."
    45..=74 => ":"
    else => "~"
  }

  // Shading in steps means that little has to be sent to the terminal for each frame.
  paper = night.toward(mist, percent / 6 * 4)
  Look { glyph, ink: paper.toward(white, 22), paper }
}

// Motes drift in along each arm's lanes, and fade away where the vapor is thin. They're only for
// show, and are as symmetric as the flake.
fn has_mote(spot: Spot, vapor: Vapor, ticks: Size) -> Bool {
  // The lanes move at different moments, so that the sky doesn't jump all at once.
  start = spot.ring + (ticks + 3 * spot.side) / ticks_per_drift
  var rng = random.new(i128(start) * (1 << 32) + spot.side)
  rng.below(cells_per_mote * 100 * one_percent) < vapor
}

// Plates are like tinted glass, and lines have a faint glow.
fn ice_look(ice: Ice) -> Look {
  ink = tint(ice.weather)
  Look {
    glyph: ice.stroke.on_screen,
    ink,
    paper: night.toward(ink, if ice.is_solid { 42 } else { 12 }),
    ice,
  }
}
