import ./weather { Nudge }
import ./helpers/crystals { cells_of, ice_of }

type TicksLeftAlone = Int where 0 <= it <= 600

test "a hurry takes ordinary steps, and ends with the first ice" (
  ticks: TicksLeftAlone,
  nudge: Nudge,
  seed: u64,
) {
  var flake = Flake.speck(Weather {}, seed)
  for _ in 0..ticks { flake.grow(Weather {}, 11, is_fast: false) }
  weather = Weather {}.nudged(nudge)
  flake.owe_band()
  var expected = flake.crystal
  ice_count = ice_of(expected).size
  while ice_of(expected).size == ice_count { _ = expected.step(weather) }

  // With so little room, a tick takes one step at most unless it hurries.
  flake.work = 0
  flake.hurry_band()
  flake.grow(weather, flake.crystal.reach + 2, is_fast: false)
  expect cells_of(flake.crystal) == cells_of(expected)

  var left_alone = Flake { crystal: expected, work: flake.work }
  for _ in 0..50 {
    flake.grow(weather, 11, is_fast: false)
    left_alone.grow(weather, 11, is_fast: false)
  }

  expect cells_of(flake.crystal) == cells_of(left_alone.crystal)
}
