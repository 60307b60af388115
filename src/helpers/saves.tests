// An example of a save, and helpers that write saves and read them back.
import io
import ../save_format { SavedFlake }

// A speck at 90% and -14°C with one ring at -11°C, as it used to be saved and as it is now.
pub const example_drawing = " \\ /\n--*--\n / \\\n"

pub const example_save: Text =
  "{example_drawing}\nWeather 90% -11C\na 90% -14C\nb 90% -11C\n\n b b\nb a b\n b b\n"

// The flake in a save that has to open.
pub fn parse_save(contents: Str, seed: u64 = 1) -> SavedFlake {
  save_format.parse(contents, seed) else panic("the save was refused")
}

pub fn read_save(number: Int) -> SavedFlake { parse_save(io.read_text("./snowflake-{number}.txt")) }

pub fn put_save(number: Int, contents: Str = example_save) {
  io.save("./snowflake-{number}.txt", contents)
}
