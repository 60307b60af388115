// A frame of many pieces, in which every character has a color of its own.
fn gaudy_frame(shift: u8) -> tui.Frame {
  var frame = tui.Frame.new((40, 20))
  for row in 0..20 {
    for column in 0..40 {
      frame.put(column, row, "·", tui.Style { color: :rgb(u8(column), u8(row), shift) })
    }
  }

  frame
}

test "a frame is cut into short pieces, each of which begins with an escape sequence" {
  var display = tui.Display.new(tui.Modes {})
  text = display.draw(gaudy_frame(0))
  pieces = pieces_of(text)
  expect pieces.size > 2 and pieces.join("") == text
  expect pieces.all(piece => piece[0] == escape and piece.size < bytes_per_piece + 100)
}

type Step = draw(u8) | redraw(u8) | send

test "whatever is skipped, the terminal ends with the last frame, and is at most two behind" (
  steps: [Step; 12],
) {
  var backlog = Backlog { palette: :true_color }
  var program = tui.Display.new(tui.Modes {}), terminal = tui.Pane.new(40, 20, 0), last = u8(0)
  whole_frame = program.draw(gaudy_frame(last))
  backlog.add_frame(whole_frame, (40, 20))
  for step in steps {
    match step {
      :draw(shift) | :redraw(shift) => {
        if step is :redraw(_) { program.invalidate() }
        backlog.add_frame(program.draw(gaudy_frame(shift)), (40, 20))
        last = shift
      }
      :send => if backlog.next_piece() is some(piece) { _ = terminal.push(piece) }
    }
  }

  var frame_count = 0
  while backlog.next_piece() is some(piece) {
    _ = terminal.push(piece)
    frame_count += piece.count("\x1b[?2026l")
  }

  expect terminal.frame(0).runs() == gaudy_frame(last).runs()
  expect frame_count <= 2 and not backlog.is_behind()
}

test "skipped frames are made up in colors that the terminal has" {
  var backlog = Backlog { palette: :ansi16 }, output = ""
  var program = tui.Display.new(tui.Modes { palette: :ansi16 })
  for shift in [u8(0), 255] {
    backlog.add_frame(program.draw(gaudy_frame(shift)), (40, 20))
  }

  while backlog.next_piece() is some(piece) { output.add(piece) }
  expect output.count("\x1b[?2026l") == 2 and not output.contains("38;")
}
