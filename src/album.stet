// The flakes that are saved as text files in the working folder.
import io
import ./crystal { Crystal }
import ./save_format { SavedFlake }
import ./weather { Weather }

// The file that holds a flake, and whether this save made it.
pub data Save { name: Text, is_new: Bool }

// Saves the flake under the first of snowflake-1.txt, snowflake-2.txt and so on that's free, unless
// the file that it was last saved to still holds it. A save can fail after its file has appeared,
// as when the folder can't be synced, so a failure has `may_be_partly_done` unless it's known to
// have left none.
pub fn save(crystal: Crystal, weather: Weather, last_name: Text? = none) -> Save {
  // What's written is this flake's text, and a save works only by writing that or by finding it.
  claim before io.save_new(_, contents) { contents == save_format.text(crystal, weather).bytes }
  claim if succeeds {
    if result.is_new {
      io.save_new returned _
    } else {
      io.save_new never called
        and last_name == result.name
        and any read_file(name) returned contents {
          name == result.name and contents == save_format.text(crystal, weather).bytes
        }
    }
  }

  text = save_format.text(crystal, weather)
  if last_name is some(name) and look_for(text, name) is :there {
    return Save { name, is_new: false }
  }

  var number = 0
  loop {
    number += 1
    name = "snowflake-{number}.txt"

    // Looking first means that a failure is in doubt only if it's at a name that was free.
    if io.exists("./{name}") { continue }
    io.save_new("./{name}", text) catch e {
      if e.reason is :exists { continue }
      fail io.Error { ..e, may_be_partly_done: look_for(text, name) is :there | :unreadable }
    }

    return Save { name, is_new: true }
  }
}

// Whether a file holds a certain text, and nothing else.
type Finding =
  | there
  | not_there   // the file is missing, or holds something else
  | unreadable  // so there's no telling

fn look_for(text: Str, name: Str) -> Finding {
  contents = read_file(name) catch e {
    return if e.reason is :missing { :not_there } else { :unreadable }
  }

  if contents == text.bytes { :there } else { :not_there }
}

// A look through the saves, which shows one at a time.
pub type Album {
  pub readonly names: List<Text>,  // from the lowest number to the highest
  pub readonly at: Size,
  pub readonly flake: SavedFlake?,  // none if the file is refused
  pub page_turns: Size = 0,         // of its own list of keys
}
  claim @at < @names.size

// The saves that the folder has now, starting at the highest number, or none if it has none.
pub fn list() -> Album? {
  saves = io.list_names(".").filter_map(name => (try rank(name), name))
  names = saves.sorted().map(((_, name)) => name)
  flake = load(try names.last())
  Album { names, at: names.size - 1, flake }
}

pub fn Album.name(self) -> Str { @names[@at] }

// Moves this many saves toward the higher numbers, unless that's past an end.
pub fn Album.turn(edit self, step: Int) {
  at = @at + step
  if not 0 <= at < @names.size { return }
  @at = at
  @flake = load(@names[at])
}

// What a save is sorted by, or none if this isn't a save's name. Its number may be too long for an
// Int, so numbers are compared by their count of digits, and then by the digits.
fn rank(name: Str) -> (Size, Text)? {
  digits = try (try name.strip_prefix("snowflake-")).strip_suffix(".txt")
  if digits.is_empty() or not digits.bytes.all(byte => byte.is_digit()) { return none }
  number = digits[digits.skip(0, "0")..]
  (number.size, number)
}

// The flake in this file, or none if it's refused for any reason.
fn load(name: Str) -> SavedFlake? {
  contents = read_file(name) catch _ { return none }
  save_format.parse(try contents.utf8(), crystal.fresh_seed())
}

fn read_file(name: Str) -> List<u8> {
  file = io.open("./{name}")

  // To read a named pipe would be to wait for its writer.
  if file.stat().kind is not :file { fail file.error(:not_file) }
  file.read_all(save_format.max_bytes)
}
