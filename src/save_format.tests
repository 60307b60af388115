import ./flakes { example_save, grow_to, grown_in_every_weather, grown_restlessly, ice_of }
import ./hex { Hex }

test "a flake of one ring is saved as the eleven lines of the example" {
  warmer = Weather { temperature: :crisp }
  var crystal = Crystal.new(Weather {}, 1)
  _ = grow_to(edit crystal, 1, warmer)
  expect text(crystal, warmer) == example_save
}

test "a weather that has no ice isn't in the legend" {
  now = Weather { humidity: :saturated, temperature: :mild }
  expect text(Crystal.new(Weather {}, 1), now) == "*\n\nWeather 100% -2C\na 90% -14C\n\na\n"
}

fn words_for(crystal: Crystal, hex: Hex) -> Text {
  :ice(tint) = crystal.at(hex) else panic("that cell is air")
  "{tint.humidity.percent}% {tint.temperature.celsius}C"
}

// Checks a save's legend and map against the rules, cell by cell over the whole lattice.
fn check_legend_and_map(crystal: Crystal) {
  [drawing, header, map] =
    text(crystal, Weather {}).split_text("\n\n").list() else panic("it doesn't have three parts")
  expect "{drawing}\n" == sketch.text(crystal)

  ice = ice_of(crystal).sorted_by(hex => {
    :ice(tint) = crystal.at(hex) else panic("that cell is air")
    (hex.ring(), tint.humidity.percent, tint.temperature.celsius)
  })

  var legend = Map<Text, Char>()
  rows = map.lines()
  for hex in ice {
    next = Char(u8(if legend.size < 26 { 97 + legend.size } else { 65 + legend.size - 26 }))
    expected = legend.get_or_insert(words_for(crystal, hex), next)
    expect Char(rows[crystal.reach + hex.r][2 * crystal.reach + 2 * hex.q + hex.r]) == expected
  }

  expect header.lines()[1..].join(",") == legend.map((words, mark) => "{mark} {words}").join(",")
  expect map.bytes.count(byte => not byte.is_space()) == ice.size
  expect rows.all(row => not row.ends_with(" "))
}

test "the legend goes by innermost ring, then drier, then colder, and the map follows it" (
  spells: [Weather; 24],
  seed: u64,
) {
  check_legend_and_map(grown_restlessly(spells, seed))
}

test "all 35 weathers get a letter, as far as I" {
  crystal = grown_in_every_weather()
  check_legend_and_map(crystal)
  expect text(crystal, Weather {}).lines().any(line => line.starts_with("I ") and line.has('%'))
}
