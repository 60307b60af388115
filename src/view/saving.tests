// Saving with s, and then saves that fail, whether s or looping made them.
import io
import system { FakeDisk, FsError }
import ../app { App, tick_period }
import ../save_format
import ../weather { Weather }
import ../helpers/crystals { tints_of }
import ../helpers/keys { enter, left, right }
import ../helpers/saves { example_save, put_save, read_save }
import ../helpers/screens { read_drawing }
import ../helpers/windows { Window, fully_grown, paused_at, starts_soon, stays_grown }

with Fs, Disk, FileInfo, FileControl = FakeDisk.new()

const fails_in_doubt = "Save in doubt: the system reported an error"
const held_by_doubt = "Save in doubt: press s or n"

test "s saves the whole flake, even from a small window, and says so for a while" {
  var window = Window.new(80, 24)
  _ = window.press("f")
  window.wait(12s)
  on_screen = window.ice_on_screen()
  reach = window.rings()

  _ = window.resize(40, 8)
  expect window.press("s").contains("Saved snowflake-1.txt")
  (drawing, _) = io.read_text("snowflake-1.txt").cut_text("\n\n")
  expect read_drawing(drawing, 2 * reach, reach) == on_screen
  window.wait(5s)
  expect not window.text().contains("Saved")
}

test "s saves the weather and the bands too" {
  var window = Window.new(80, 24)
  _ = window.press(right)
  while window.rings() == 0 { window.wait(tick_period) }
  _ = window.press(" s")
  expect io.read_text("snowflake-1.txt") == example_save
}

test "holding s down saves a flake once" {
  var window = paused_at(6)
  window.hold("s", 2s)
  expect io.list_names(".") == ["snowflake-1.txt"]
  expect window.status_line() == "Already in snowflake-1.txt"
  expect window.status_after("{right}s") == "Saved snowflake-2.txt"
  io.remove("snowflake-2.txt")
  expect window.status_after("s") == "Saved snowflake-2.txt"
  expect window.status_after("a{enter}s") == "Saved snowflake-3.txt"
  expect window.status_after("s") == "Already in snowflake-3.txt"
}

// What can happen to a flake, or to the file that it was last saved to, between two presses of s.
type Meanwhile = nothing | warmer | colder | new_ice | new_speck | opened | deleted | edited

test "s makes a file exactly when the flake's last save doesn't hold what it would write" (
  changes: [Meanwhile; 8],
) {
  put_save(99, save_format.text(App.new(1).flake.crystal, Weather {}))
  var window = Window.new(40, 12), last_name: Text? = none
  for change in changes {
    match change {
      :nothing => {}
      :warmer => _ = window.press(right)
      :colder => _ = window.press(left)
      :new_ice => {
        window.app.is_paused = false
        window.skip_to(window.rings() + 1)
      }
      :new_speck | :opened => {
        _ = window.press(if change is :opened { "a{enter}" } else { "n" })
        last_name = none
      }
      :deleted => if last_name is some(name) { io.remove("./{name}") }
      :edited => if last_name is some(name) { io.append_lines("./{name}", "\n") }
    }

    text = save_format.text(window.crystal(), window.app.weather)
    var files = copy Fs.files
    status = window.status_after("s")
    if last_name is some(name) and files.get(name) is some(held) and held == text.bytes {
      expect status == "Already in {name}"
    } else {
      name = status.strip_prefix("Saved ") else panic("it says {status}")
      expect not files.has(name)
      files[name] = copy text.bytes
      last_name = name
    }

    expect Fs.files == files and window.app.flake.is_saved()
  }
}

test "a save that fails says why, and the flake grows on" {
  var window = Window.new(80, 24)
  Fs.free_bytes = 0
  screen = window.press("s")
  expect screen.contains("Not saved: ") and screen.contains("full")
  window.wait(5s)
  expect window.text().contains("--*--")
}

test "a save that fails says why in half of an 80-column window" {
  var window = Window.new(40, 24)
  Fs.free_bytes = 0
  expect window.press("s").contains("the disk is full")
}

test "a second try that fails is reported too" {
  var window = Window.new(80, 24)
  Fs.free_bytes = 0
  _ = window.press("s")
  window.wait(3900ms)
  _ = window.press("s")
  window.wait(200ms)
  expect window.text().contains("Not saved: ")
}

// What a disk may say to a save, where none is a success.
const disk_answers: List<FsError?> = [none, :full, :denied, :read_only, :missing, :too_many, :other]

type AnswerNumber = Int where 0 <= it < 7
type TicksToNextSave = Int where 0 <= it <= 45
type UsualColumns = Int where 40 <= it <= 80

test "how each save went is shown in full for four seconds, whatever came before" (
  saves: [(AnswerNumber, TicksToNextSave); 4],
  columns: UsualColumns,
) {
  var window = Window.new(columns, 8), saved_count = 0
  for (number, ticks) in saves {
    // With a new weather, there's something new to save.
    _ = window.press(right)
    news = if disk_answers[number] is some(reason) {
      Disk.draft_in_turn.answer_next(:failed(reason))
      "Not saved: {reason}"
    } else {
      saved_count += 1
      "Saved snowflake-{saved_count}.txt"
    }

    _ = window.press("s")
    for tick in 0..=ticks {
      expect window.text().contains(news) == (tick < 40)
      window.wait(tick_period)
    }
  }
}

test "a flake whose save fails stays, and looping tries again every ten seconds" {
  var window = fully_grown("l")
  Fs.free_bytes = 0
  for _ in 0..2 {
    window.expect_to_stay(10s)
    expect window.status_line() == "Not saved: {FsError.full}"
  }

  Fs.free_bytes = 1_000_000
  window.expect_speck_after(10s)
  expect window.status_line() == "Saved snowflake-1.txt"
}

test "wherever a save fails, looping neither loses the flake nor saves it twice" {
  var window = fully_grown("l", 80, 10)
  flake = tints_of(window.crystal())
  Fs.failing_calls = [each(0..20)]
  _ = window.press(each("", "s"))
  window.wait(30s, frame_time: 1s)
  Fs.failing_calls = []

  expect Fs.files.keys().filter(name => name.starts_with("snowflake")) == ["snowflake-1.txt"]
  expect tints_of(read_save(1).crystal) == flake
}

test "a save that fails after its file appears is in doubt, and looping waits for a key or new ice" {
  (rows, rings) = each((10, 4), (24, 11))
  var window = fully_grown("l", 80, rows)
  Fs.syncs_before_failure = 1
  window.wait(10s)
  expect window.status_line() == fails_in_doubt and Fs.files.size == 1
  Fs.syncs_before_failure = none
  window.expect_to_stay(3900ms)
  expect window.status_line() == fails_in_doubt
  window.expect_to_stay(1m)
  expect window.status_line() == held_by_doubt and io.list_names(".") == ["snowflake-1.txt"]

  match each("save", "stop looping first", "start again", "more room") {
    "save" => expect window.status_after("s") == "Saved snowflake-2.txt"
    "stop looping first" => {
      expect window.status_after("l") == stays_grown
      expect window.status_after("ls") == "Saved snowflake-2.txt"
    }
    "start again" => {
      _ = window.press("ny")
      window.skip_to(rings)
    }
    else => {
      _ = window.resize(100, rows + 2)
      window.skip_to(rings + 1)
    }
  }

  _ = window.text()
  window.expect_speck_after(10s)
  expect Fs.files.size == 2
}

test "while every save is in doubt, each s makes a file, and looping makes no more" {
  var window = fully_grown("l", 60, 12)
  Fs.syncs_before_failure = 1
  window.wait(15s)
  expect window.status_line() == held_by_doubt and Fs.files.size == 1
  expect window.status_after(" ") == "Paused" and window.status_after(" ") == held_by_doubt

  for _ in 0..2 {
    Fs.syncs_before_failure = 1
    expect window.status_after("s") == fails_in_doubt
  }

  expect Fs.files.size == 3
  Fs.syncs_before_failure = 1
  window.expect_to_stay(11s)
  expect window.status_line() == held_by_doubt
}

test "wherever a save fails, the line tells the truth about the folder and about looping" {
  set_time_limit(120s)
  var window = fully_grown("l", 80, 10)

  // The first name may be taken, even by this very text, or be one that can't be looked up.
  match each("free", "same text", "folder", "denied") {
    "same text" => {
      text = save_format.text(window.crystal(), window.app.weather)
      Fs.files["snowflake-1.txt"] = text.into_bytes()
    }
    "folder" => Fs.folders["snowflake-1.txt"] = true
    "denied" => Fs.denied = ["snowflake-1.txt"]
    else => {}
  }

  saves_before = Fs.files.count((name, _) => name.starts_with("snowflake"))
  Fs.failing_calls = [each(0..30)]
  if each(true, false) { _ = window.press("s") } else { window.wait(10s, frame_time: 5s) }
  Fs.failing_calls = []

  has_new_file = Fs.files.count((name, _) => name.starts_with("snowflake")) > saves_before
  news = window.status_line()
  if news.starts_with("Saved ") {
    expect has_new_file
    return
  }

  expect news.starts_with(if has_new_file { "Save in doubt: " } else { "Not saved: " })
  window.wait(4s, frame_time: 1s)
  expect window.status_line() == if has_new_file { held_by_doubt } else { starts_soon }
}
