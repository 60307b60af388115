import system { FakeDisk }
import tasks
import ./helpers/crystals { grown, tints_of }
import ./helpers/saves { example_save, put_save }

with Fs, Disk, FileInfo, FileControl = FakeDisk.new()

test "each save gets a name of its own, and leaves other files alone" {
  io.save("snowflake-2.txt", "mine")
  (small, large) = (grown(2, Weather {}), grown(6, Weather {}))
  expect save(small, Weather {}).name == "snowflake-1.txt"
  expect save(large, Weather {}).name == "snowflake-3.txt"

  expect io.read_text("snowflake-1.txt") == save_format.text(small, Weather {})
  expect io.read_text("snowflake-2.txt") == "mine"
  expect io.read_text("snowflake-3.txt") == save_format.text(large, Weather {})
}

test "flakes that are saved at the same time each get a file" {
  crystals = [1, 2, 3].map(reach => grown(reach, Weather {}))
  names = tasks.map(crystals, crystal => save(crystal, Weather {}).name)
  expect names.sorted() == ["snowflake-1.txt", "snowflake-2.txt", "snowflake-3.txt"]
  for at, name in names {
    expect io.read_text("./{name}") == save_format.text(crystals[at], Weather {})
  }
}

test "a folder's name isn't free either" {
  io.make_folders("snowflake-1.txt")
  expect save(grown(2, Weather {}), Weather {}).name == "snowflake-2.txt"
}

test "a full disk is a failure, and leaves no file" {
  Fs.free_bytes = 0
  expect save(grown(2, Weather {}), Weather {}) fails io.Error { reason: :full, .. }
  expect io.list_names(".").is_empty()
}

test "a failure says whether it may have left the flake's file" {
  io.save("snowflake-1.txt", "mine")
  Fs.failing_calls = [each(0..30)]
  _ = save(grown(2, Weather {}), Weather {}) catch e {
    expect e.may_be_partly_done == Fs.files.has("snowflake-2.txt")
    return
  }
}

fn listed() -> Album { list() else panic("the folder has no saves") }

test "a folder with no saves has no album" {
  expect list() is none
  for name in [
    "notes.txt", "snowflake-.txt", "snowflake-x.txt", "snowflake--1.txt", "snowflake-+1.txt",
    "snowflake-1.txt.bak", "snowflake-1", "my-snowflake-1.txt", "snowflake-1 .txt",
  ] {
    io.save("./{name}", example_save)
  }

  expect list() is none
}

test "saves go by the values of their numbers, however long those are" {
  names = ["0", "2", "007", "7", "9", "10", "99999999999999999999", "100000000000000000000"].map(
    number => "snowflake-{number}.txt"
  )

  for name in names { io.save("./{name}", example_save) }
  expect listed().names == names
}

test "an album starts at the highest number, and stops at the ends" {
  crystals = [1, 2, 3].map(reach => grown(reach, Weather {}))
  for crystal in crystals { _ = save(crystal, Weather {}) }

  var album = listed()
  for (step, at) in [(0, 2), (1, 2), (-1, 1), (-1, 0), (-1, 0), (1, 1)] {
    album.turn(step)
    expect album.name() == "snowflake-{at + 1}.txt"
    expect album.flake.map(flake => tints_of(flake.crystal)) == tints_of(crystals[at])
  }
}

test "a file that can't be read keeps its place, and has no flake" {
  for number in 1..=3 { put_save(number) }
  var album = listed()
  match each("removed", "denied", "folder", "not text") {
    "removed" => io.remove("snowflake-2.txt")
    "denied" => Fs.denied = ["snowflake-2.txt"]
    "folder" => {
      io.remove("snowflake-2.txt")
      io.make_folders("snowflake-2.txt")
    }
    else => Fs.files["snowflake-2.txt"] = [0xff, 0xfe]
  }

  album.turn(-1)
  expect album.name() == "snowflake-2.txt" and album.flake is none
  album.turn(-1)
  expect album.name() == "snowflake-1.txt" and album.flake is not none
  expect Fs.open_count() == 0
}
