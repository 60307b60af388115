// Helpers that grow and measure crystals.
import ../crystal { Cell, Crystal }
import ../hex { Hex, Spot }
import ../weather { Weather, all_weathers }

// Grows the crystal until it reaches this ring, and returns the steps that it took.
pub fn grow_to(edit crystal: Crystal, reach: Int, weather: Weather) -> Int {
  var steps = 0
  while crystal.reach < reach {
    _ = crystal.step(weather)
    steps += 1
    expect steps <= 300 * reach
  }

  steps
}

pub fn grown(reach: Int, weather: Weather, seed: u64 = 1) -> Crystal {
  var crystal = Crystal.new(weather, seed)
  _ = grow_to(edit crystal, reach, weather)
  crystal
}

// A flake that has grown three rings in each kind of weather.
pub fn grown_through(spells: [Weather; 4], seed: u64) -> Crystal {
  var crystal = Crystal.new(spells[0], seed)
  for at, weather in spells { _ = grow_to(edit crystal, 3 * at + 3, weather) }
  crystal
}

// A flake whose weather changed each time that anything froze, so that a ring has several tints.
pub fn grown_restlessly(spells: [Weather], seed: u64) -> Crystal {
  var crystal = Crystal.new(spells[0], seed)
  for weather in spells[1..] {
    while not crystal.step(weather) {}
  }

  crystal
}

pub fn grown_in_every_weather() -> Crystal { grown_restlessly(all_weathers.reversed(), 1) }

// Every icy cell. This looks some way past the reach, so that it doesn't depend on that being
// right.
pub fn ice_of(crystal: Crystal) -> List<Hex> {
  bound = crystal.reach + 3
  var ice = List<Hex>()
  for r in -bound..=bound {
    for q in -bound..=bound {
      if crystal.is_ice(Hex { q, r }) { ice.push(Hex { q, r }) }
    }
  }

  ice
}

// Every icy cell, with the weather that it froze in.
pub fn tints_of(crystal: Crystal) -> List<(Hex, Cell)> {
  ice_of(crystal).map(hex => (hex, crystal.at(hex)))
}

// A twelfth of the ice and of the air beside it, where even one more step would show.
pub fn cells_of(crystal: Crystal) -> List<Cell> {
  var cells = List<Cell>()
  for ring in 0..=crystal.reach + 1 {
    for side in 0..=ring / 2 { cells.push(crystal.at(Spot { ring, side }.hex())) }
  }

  cells
}
