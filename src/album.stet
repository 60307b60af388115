// Saves flakes as text files in the working folder.
import io
import ./crystal { Crystal }
import ./sketch

// Saves the flake under the first of snowflake-1.txt, snowflake-2.txt and so on that's free, and
// returns that name.
pub fn save(crystal: Crystal) -> Text {
  text = sketch.text(crystal)
  var number = 0
  loop {
    number += 1
    name = "snowflake-{number}.txt"
    io.save_new("./{name}", text) catch io.Error { reason: :exists, .. } { continue }
    return name
  }
}
