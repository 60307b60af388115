import ./helpers/crystals {
  grow_to, grown_in_every_weather, grown_restlessly, grown_through, ice_of, tints_of,
}
import ./helpers/saves { example_drawing, example_save, parse_save }
import ./helpers/screens { looks_sixfold, read_drawing }
import ./hex { Hex }

test "a flake of one ring is saved as the eleven lines of the example" {
  warmer = Weather { temperature: :crisp }
  var crystal = Crystal.new(Weather {}, 1)
  _ = grow_to(edit crystal, 1, warmer)
  expect text(crystal, warmer) == example_save
}

test "a weather that has no ice isn't in the legend" {
  now = Weather { humidity: :saturated, temperature: :mild }
  expect text(Crystal.new(Weather {}, 1), now) == "*\n\nWeather 100% -2C\na 90% -14C\n\na\n"
}

fn words_for(crystal: Crystal, hex: Hex) -> Text {
  :ice(tint) = crystal.at(hex) else panic("that cell is air")
  "{tint.humidity.percent}% {tint.temperature.celsius}C"
}

// Checks a save's legend and map against the rules, cell by cell over the whole lattice.
fn check_legend_and_map(crystal: Crystal) {
  [drawing, header, map] =
    text(crystal, Weather {}).split_text("\n\n").list() else panic("it doesn't have three parts")
  expect "{drawing}\n" == sketch.text(crystal)

  ice = ice_of(crystal).sorted_by(hex => {
    :ice(tint) = crystal.at(hex) else panic("that cell is air")
    (hex.ring(), tint.humidity.percent, tint.temperature.celsius)
  })

  var legend = Map<Text, Char>()
  rows = map.lines()
  for hex in ice {
    next = Char(u8(if legend.size < 26 { 97 + legend.size } else { 65 + legend.size - 26 }))
    expected = legend.get_or_insert(words_for(crystal, hex), next)
    expect Char(rows[crystal.reach + hex.r][2 * crystal.reach + 2 * hex.q + hex.r]) == expected
  }

  expect header.lines()[1..].join(",") == legend.map((words, mark) => "{mark} {words}").join(",")
  expect map.bytes.count(byte => not byte.is_space()) == ice.size
  expect rows.all(row => not row.ends_with(" "))
}

test "the legend goes by innermost ring, then drier, then colder, and the map follows it" (
  spells: [Weather; 24],
  seed: u64,
) {
  check_legend_and_map(grown_restlessly(spells, seed))
}

test "all 35 weathers get a letter, as far as I" {
  crystal = grown_in_every_weather()
  check_legend_and_map(crystal)
  expect text(crystal, Weather {}).lines().any(line => line.starts_with("I ") and line.has('%'))
}

fn check_round_trip(crystal: Crystal, weather: Weather) {
  saved = parse_save(text(crystal, weather))
  expect tints_of(saved.crystal) == tints_of(crystal)
  expect saved.crystal.reach == crystal.reach and saved.weather == weather
}

test "a flake reads back as it was saved, whatever weather it grew through" (
  bands: [Weather; 4],
  spells: [Weather; 24],
  weather: Weather,
  seed: u64,
) {
  check_round_trip(grown_through(bands, seed), weather)
  check_round_trip(grown_restlessly(spells, seed), weather)
}

test "a speck reads back, and so does a flake with all 35 tints, in any weather" {
  for crystal in [Crystal.new(Weather { humidity: :arid }, 1), grown_in_every_weather()] {
    for weather in all_weathers { check_round_trip(crystal, weather) }
  }
}

test "an older save has 90% and -14°C for its weather and all its ice" (
  bands: [Weather; 4],
  seed: u64,
) {
  crystal = grown_through(bands, seed)
  saved = parse_save(sketch.text(crystal))
  expect ice_of(saved.crystal) == ice_of(crystal)
  expect weather_text(saved.weather) == "90% -14C"
  expect ice_of(crystal).all(hex => words_for(saved.crystal, hex) == "90% -14C")
}

test "a file in neither form, or at odds with itself, is refused" {
  damaged = each(
    "",
    "\n",
    "\n\n\n\n",
    example_save.replace("\n\n b b", "\n\n a b"),
    example_save.trim_suffix(" b b\n"),
    "\n" + example_save,
    " " + example_save,
    example_save + "\nsent from my phone\n",
    byte_order_mark.repeat(2) + example_save,
    example_save.replace("Weather", "{byte_order_mark}Weather"),
    example_save.replace("\n\n", "\n\n\n"),
    example_save.replace("b 90%", "b 95%"),
    example_save.replace("Weather 90% -11C", "Weather 90% -12C"),
    example_save.replace("b 90% -11C\n", ""),
    example_save.replace("b 90% -11C\n", "b 90% -14C\n"),
    example_save.replace("b 90% -11C\n", "b 90% -11C\nc 60% -2C\n"),
    example_save.replace("\n", "\r"),
    example_save.replace("\n", "\r\r\n"),
    example_save.replace("\n", "\t\n"),
    example_save.replace("\n\n b b", "\n\n a b").replace("\n", "\r\n"),
    example_save.trim_suffix(" b b\n").replace("\n", "\r\n"),
    example_save.replace(example_drawing, "*\n"),
    example_save.replace("--*--", "--*-"),
    example_drawing + "\nWeather",
    example_drawing.replace("--*--", "--*"),
    example_drawing.replace("*", " "),
    example_drawing.replace("*", "é"),
  )

  expect parse(damaged, 1) is none
}

test "a flake in pieces is refused, in either form" {
  (drawing, map, is_one_piece) = each(
    (
      [`  \ * /`, ` * \ / *`, `----*----`, ` * / \ *`, `  / * \`].join("\n"),
      ["  a a a", " a a a a", "a a a a a", " a a a a", "  a a a"].join("\n"),
      true,
    ),
    (
      [`  * * *`, ` *     *`, `*   *   *`, ` *     *`, `  * * *`].join("\n"),
      ["  a a a", " a     a", "a   a   a", " a     a", "  a a a"].join("\n"),
      false,
    ),
  )

  contents = each("{drawing}\n", "{drawing}\n\nWeather 90% -14C\na 90% -14C\n\n{map}\n")
  expect (parse(contents, 1) is not none) == is_one_piece
}

const marks = " \n*-/\\abc019%C"

type MarkNumber = Int where 0 <= it < 14
type Damage = change(MarkNumber) | insert(MarkNumber) | remove

test "whatever is done to a save, it's refused or it's the sixfold flake that it shows" (
  spells: [Weather; 3],
  is_older: Bool,
  damages: List<(u8, Damage)>,
) {
  crystal = grown_restlessly(spells, 1)
  var bytes = (if is_older { sketch.text(crystal) } else { text(crystal, Weather {}) }).into_bytes()
  for (place, damage) in damages.first_items(3) {
    at = place % bytes.size
    match damage {
      :change(number) => bytes[at] = marks[number]
      :insert(number) => bytes.insert(at, marks[number])
      :remove => _ = bytes.remove(at)
    }
  }

  contents = bytes.utf8() else panic("the marks are all ASCII")
  saved = parse(contents, 1) else return
  reach = saved.crystal.reach
  shown = read_drawing(contents.cut_text("Weather").0, 2 * reach, reach)
  expect looks_sixfold(shown) and shown.keys() == ice_of(saved.crystal)
}

test "a map with any one cell in another tint is refused" {
  crystal = grown_restlessly(all_weathers[..6], 1)
  good = text(crystal, Weather {})
  map_size = (good.split_text("\n\n").last() else panic("it has no map")).size
  for at in good.size - map_size..good.size {
    if good[at].is_space() { continue }
    other = if good[at] == 'b' { "c" } else { "b" }
    expect parse(good[..at] + other + good[at + 1..], 1) is none
  }
}

type FewTimes = Int where 0 <= it <= 3

// How a line ends. A tool that doesn't know CR LF adds its spaces after the CR.
data LineEnd { spaces: FewTimes, has_cr: Bool, spaces_after: FewTimes }

// What mail and editors may do to a file. Its lines take these ends in turn.
data Wear { has_byte_order_mark: Bool, line_ends: [LineEnd; 5], last_newlines: FewTimes }

fn worn(contents: Str, wear: Wear) -> Text {
  var lines = List<Text>()
  for at, line in (contents.trim_suffix("\n") + "\n".repeat(wear.last_newlines)).split('\n')
      .list() {
    end = wear.line_ends[at % 5]
    cr = if end.has_cr { "\r" } else { "" }
    lines.push("{line}{" ".repeat(end.spaces)}{cr}{" ".repeat(end.spaces_after)}")
  }

  (if wear.has_byte_order_mark { "\u{feff}" } else { "" }) + lines.join("\n")
}

// What s would write of the flake that this text opens as.
fn saved_again(contents: Str) -> Text? {
  parse(contents, 1).map(saved => text(saved.crystal, saved.weather))
}

test "with any wear, a save in either form opens as the untouched file does" (
  spells: [Weather; 8],
  is_speck: Bool,
  weather: Weather,
  wear: Wear,
) {
  crystal = grown_restlessly(if is_speck { spells[..1] } else { spells }, 1)
  for contents in [text(crystal, weather), sketch.text(crystal)] {
    untouched = saved_again(contents) else panic("it was refused")
    expect saved_again(worn(contents, wear)) == untouched
  }
}

test "a save that's cut short opens only if it has lost just blanks, or all but its drawing" (
  spells: [Weather; 5],
  wear: Wear,
) {
  crystal = grown_restlessly(spells, 1)
  whole = worn(text(crystal, Weather {}), wear)
  drawing = whole.cut_text("Weather").0.trim_end()
  for size in 0..whole.size {
    start = whole.first_bytes(size)
    expected = if start.trim_end() == whole.trim_end() {
      text(crystal, Weather {})
    } else if start.trim_end() == drawing {
      saved_again(sketch.text(crystal))
    } else {
      none
    }

    expect saved_again(start) == expected
  }
}
