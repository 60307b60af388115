import system { FakeDisk }
import tasks
import ./flakes { grown }
import ./weather { Weather }

with Fs, Disk, FileInfo, FileControl = FakeDisk.new()

test "each save gets a name of its own, and leaves other files alone" {
  io.save("snowflake-2.txt", "mine")
  (small, large) = (grown(2, Weather {}), grown(6, Weather {}))
  expect save(small) == "snowflake-1.txt"
  expect save(large) == "snowflake-3.txt"

  expect io.read_text("snowflake-1.txt") == sketch.text(small)
  expect io.read_text("snowflake-2.txt") == "mine"
  expect io.read_text("snowflake-3.txt") == sketch.text(large)
}

test "flakes that are saved at the same time each get a file" {
  crystals = [1, 2, 3].map(reach => grown(reach, Weather {}))
  names = tasks.map(crystals, crystal => save(crystal))
  expect names.sorted() == ["snowflake-1.txt", "snowflake-2.txt", "snowflake-3.txt"]
  for at, name in names { expect io.read_text("./{name}") == sketch.text(crystals[at]) }
}

test "a folder's name isn't free either" {
  io.make_folders("snowflake-1.txt")
  expect save(grown(2, Weather {})) == "snowflake-2.txt"
}

test "a full disk is a failure, and leaves no file" {
  Fs.free_bytes = 0
  expect save(grown(2, Weather {})) fails io.Error { reason: :full, .. }
  expect io.list_names(".").is_empty()
}
