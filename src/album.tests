import system { FakeDisk }
import tasks
import ./flakes { grown }

with Fs, Disk, FileInfo, FileControl = FakeDisk.new()

test "each save gets a name of its own, and leaves other files alone" {
  io.save("snowflake-2.txt", "mine")
  (small, large) = (grown(2, Weather {}), grown(6, Weather {}))
  expect save(small, Weather {}) == "snowflake-1.txt"
  expect save(large, Weather {}) == "snowflake-3.txt"

  expect io.read_text("snowflake-1.txt") == save_format.text(small, Weather {})
  expect io.read_text("snowflake-2.txt") == "mine"
  expect io.read_text("snowflake-3.txt") == save_format.text(large, Weather {})
}

test "flakes that are saved at the same time each get a file" {
  crystals = [1, 2, 3].map(reach => grown(reach, Weather {}))
  names = tasks.map(crystals, crystal => save(crystal, Weather {}))
  expect names.sorted() == ["snowflake-1.txt", "snowflake-2.txt", "snowflake-3.txt"]
  for at, name in names {
    expect io.read_text("./{name}") == save_format.text(crystals[at], Weather {})
  }
}

test "a folder's name isn't free either" {
  io.make_folders("snowflake-1.txt")
  expect save(grown(2, Weather {}), Weather {}) == "snowflake-2.txt"
}

test "a full disk is a failure, and leaves no file" {
  Fs.free_bytes = 0
  expect save(grown(2, Weather {}), Weather {}) fails io.Error { reason: :full, .. }
  expect io.list_names(".").is_empty()
}
