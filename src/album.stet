// Saves flakes as text files in the working folder.
import io
import ./crystal { Crystal }
import ./save_format
import ./weather { Weather }

// Saves the flake under the first of snowflake-1.txt, snowflake-2.txt and so on that's free, and
// returns that name.
pub fn save(crystal: Crystal, weather: Weather) -> Text {
  // What's written is this flake's text, and a save that wrote nothing isn't a success.
  claim before io.save_new(_, contents) { contents == save_format.text(crystal, weather).bytes }
  claim if succeeds { io.save_new returned _ }

  text = save_format.text(crystal, weather)
  var number = 0
  loop {
    number += 1
    name = "snowflake-{number}.txt"
    io.save_new("./{name}", text) catch io.Error { reason: :exists, .. } { continue }
    return name
  }
}
