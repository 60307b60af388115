import ./flakes { grow_to, grown, ice_of }
import ./weather { Humidity, Temperature }

// The number of loose ends: icy cells that touch just one other.
fn branch_count(crystal: Crystal) -> Int {
  ice_of(crystal).count(hex => hex.neighbors().count(other => crystal.is_ice(other)) == 1)
}

fn vapor_at(crystal: Crystal, q: Int) -> Int {
  :air(vapor, _) = crystal.at(Hex { q, r: q }) else panic("that cell is ice")
  vapor
}

test "a crystal begins as one speck" {
  expect ice_of(Crystal.new(Weather {}, 1)) == [Hex { q: 0, r: 0 }]
}

test "damp air makes more branches than dry air, at every temperature" {
  temperature = each(Temperature.all)
  seed: u64 = each(1, 2, 3)
  reach = each(11, 20)
  dry = branch_count(grown(reach, Weather { humidity: :arid, temperature }, seed))
  damp = branch_count(grown(reach, Weather { humidity: :saturated, temperature }, seed))
  expect damp >= dry + 12 and damp >= 2 * dry
}

test "mild, dry air makes a broad plate" {
  // A whole hexagon of this size has 397 cells.
  expect ice_of(grown(11, Weather { humidity: :arid, temperature: :mild })).size > 300
}

test "bitter, dry air makes six thin arms" {
  expect ice_of(grown(11, Weather { humidity: :arid, temperature: :bitter })).size == 1 + 6 * 11
}

test "a ring takes about a hundred steps in any weather" {
  weather = Weather { humidity: each(Humidity.all), temperature: each(Temperature.all) }
  var crystal = Crystal.new(weather, 1)
  expect 70 * 15 <= grow_to(edit crystal, 15, weather) <= 130 * 15
}

test "the vapor thins toward the ice" {
  crystal = grown(11, Weather {})
  expect vapor_at(crystal, 4) < vapor_at(crystal, 6) < vapor_at(crystal, 8)
}

test "two flakes differ, even in the same weather" {
  expect ice_of(grown(15, Weather {}, 1)) != ice_of(grown(15, Weather {}, 2))
}

test "it keeps growing through any changes, and its reach is its outermost ice" (
  spells: [Weather; 6],
  seed: u64,
) {
  var crystal = Crystal.new(spells[0], seed)
  for at, weather in spells {
    _ = grow_to(edit crystal, 2 * at + 2, weather)
    expect ice_of(crystal).map(hex => hex.ring()).max() == crystal.reach
  }
}
