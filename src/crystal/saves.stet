// What only saves need: the weathers for a legend, and a crystal that's made from a file's ice.
part of crystal

// The weathers that have ice, in order of the innermost ring that each has some in. On a tie the
// drier comes first, and then the colder.
pub fn Crystal.weathers(self) -> List<Weather> {
  claim every hex: Hex {
    if @at(hex) is :ice(tint) { result.has(tint) }
  }

  var weathers = List<Weather>()
  for ring, cells in @rings {
    invariant every spot: Spot {
      if spot.ring < ring and @at_spot(spot) is :ice(tint) { weathers.has(tint) }
    }

    spec before = weathers
    for at, weather in all_weathers {
      invariant every tint: Weather {
        if before.has(tint) or (all_weathers[..at].has(tint) and cells.has(:ice(tint))) {
          weathers.has(tint)
        }
      }

      if cells.has(:ice(weather)) { weathers.push_unique(weather) }
    }

    prove every tint: Weather { all_weathers.has(tint) }
  }

  weathers
}

// A crystal in still air, with ice of these tints at these spots. It's none unless that ice is in
// one piece, which includes the center.
pub fn Crystal.from_ice(ice: Map<Spot, Weather>, weather: Weather, seed: u64) -> Crystal? {
  claim if result is some(crystal) {
    every spot: Spot {
      match crystal.at_spot(spot) {
        :ice(tint) => ice.get(spot) == tint
        :air(vapor, frost) => not ice.has(spot) and vapor == crystal.open_air and frost == 0
      }
    }
  }

  claim if result is some(crystal) { crystal.open_air == weather.humidity.percent * one_percent }

  if not is_one_piece(ice) { return none }
  reach = (try ice.keys().max_by(spot => spot.ring)).ring
  prove every spot: Spot {
    if ice.has(spot) { spot.ring <= reach }
  }

  (rings, open_air) = in_still_air(reach, weather, spot => ice.get(spot))

  // One piece can't skip a ring, but it's far easier to check that than to prove it.
  if not rings[..=reach].all(cells => cells.any(cell => cell is :ice(_))) {
    panic("a ring has no ice")
  }

  Crystal { rings, reach, open_air, rng: random.new(seed) }
}

// Whether all the ice is joined to the center. If one of a spot's cells is, then they all are.
fn is_one_piece(ice: Map<Spot, Weather>) -> Bool {
  var joined = Set<Spot>(), to_visit: List<Spot> = [center.spot()]
  while to_visit.pop() is some(spot) {
    if ice.has(spot) and joined.add(spot) {
      for neighbor in spot.hex().neighbors() { to_visit.push(neighbor.spot()) }
    }
  }

  joined.size == ice.size
}
