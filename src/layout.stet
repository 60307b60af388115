// How a window is shared between the sky and the words around it.
import ./sky

pub const panel_columns = 17

// Besides the status line, the weather and the keys take this many rows when they're below the sky.
pub const footer_rows = 2

// The weather and the keys go in a panel on each side of the sky, or else in rows below it. `room`
// is the reach of the largest flake that the sky can show.
pub data Layout { has_panels: Bool, room: Size }

// Chooses whichever leaves more room for the flake.
pub fn Layout.new(columns: Size, rows: Size) -> Layout {
  // A flake that fills its room is no wider than the window, and leaves a row for the status line.
  claim result.room == 0 or (4 * result.room + 1 <= columns and 2 * result.room + 1 < rows)

  between_panels = sky.room_in(columns - 2 * panel_columns, rows - 1)
  above_footer = sky.room_in(columns, rows - 1 - footer_rows)
  Layout {
    has_panels: between_panels > 0 and between_panels >= above_footer,
    room: max(between_panels, above_footer),
  }
}

pub proof fn a_larger_window_never_has_less_room(
  columns: Size,
  rows: Size,
  wider: Size,
  taller: Size,
) {
  require wider >= columns, taller >= rows
  claim Layout(wider, taller).room >= Layout(columns, rows).room
}

expect Layout(80, 24) == Layout { has_panels: true, room: 11 }
expect Layout(60, 40) == Layout { has_panels: false, room: 14 }
