// Helpers that grow and measure crystals.
import ./crystal { Crystal }
import ./hex { Hex }
import ./weather { Weather }

// Grows the crystal until it reaches this ring, and returns the steps that it took.
pub fn grow_to(edit crystal: Crystal, reach: Int, weather: Weather) -> Int {
  var steps = 0
  while crystal.reach < reach {
    crystal.step(weather)
    steps += 1
    expect steps <= 300 * reach
  }

  steps
}

pub fn grown(reach: Int, weather: Weather, seed: u64 = 1) -> Crystal {
  var crystal = Crystal.new(weather, seed)
  _ = grow_to(edit crystal, reach, weather)
  crystal
}

// Every icy cell. This looks some way past the reach, so that it doesn't depend on that being
// right.
pub fn ice_of(crystal: Crystal) -> List<Hex> {
  bound = crystal.reach + 3
  var ice = List<Hex>()
  for r in -bound..=bound {
    for q in -bound..=bound {
      if crystal.is_ice(Hex { q, r }) { ice.push(Hex { q, r }) }
    }
  }

  ice
}
