// A crystal and the vapor around it. Only a twelfth of the lattice is stored, and every cell is
// looked up by its Spot, so there's no way to write down a lopsided flake. This file has how it
// grows, and its parts have what saves need and what the claims mean.
import random
import ./growth {
  Site, Vapor, frost_gain, frost_to_freeze, more_vapor_never_slows_growth, one_percent,
}
import ./hex { Hex, Spot, center }
import ./weather { Weather, all_weathers }

part crystal/saves, crystal/proofs

// The vapor is followed for this many rings, counting from the outermost ice. Open air lies beyond.
const margin = 7

// The share of a cell's vapor that each icy neighbor draws out of it in a step.
const uptake_percent = 2

// Gusts make the open air thicker and thinner by turns, so that no two flakes are alike.
const steps_per_gust = 140
type GustPercent = Int where 75 <= it <= 125

// The most that the open air's vapor changes in a step.
const glide = 2 * one_percent

pub type Frost = Int where 0 <= it < frost_to_freeze

// Ice remembers the weather that it froze in.
pub type Cell = air(vapor: Vapor, frost: Frost) | ice(Weather)

pub type Crystal {
  rings: List<List<Cell>>,       // by a Spot's ring, and then by its side
  pub readonly reach: Size = 0,  // the outermost ring that has ice
  pub readonly open_air: Vapor,
  gust: GustPercent = 100,
  steps: Size = 0,
  rng: random.Rng,
}
  claim @rings.size <= @reach + margin
  claim every ring in 0..@rings.size { @rings[ring].size == ring / 2 + 1 }

  // `reach` is the outermost ring of ice: there's none beyond it, and some in every ring up to it.
  claim @reach < @rings.size
  claim every ring in 0..@rings.size { has_ice(@rings[ring]) == (ring <= @reach) }

// A speck of ice in still air.
pub fn Crystal.new(weather: Weather, seed: u64) -> Crystal {
  (rings, open_air) = in_still_air(0, weather, spot => if spot.ring == 0 { weather } else { none })
  Crystal { rings, open_air, rng: random.new(seed) }
}

// The rings of a crystal of this reach, and the open air, before any vapor has moved. `tint_at`
// says where there's ice.
fn in_still_air(
  reach: Size,
  weather: Weather,
  tint_at: fn(Spot) -> Weather?,
) -> (List<List<Cell>>, Vapor) {
  open_air = weather.humidity.percent * one_percent
  rings = List.filled_by(reach + margin, ring => {
    List.filled_by(ring / 2 + 1, side => {
      if tint_at(Spot { ring, side }) is some(tint) {
        Cell.ice(tint)
      } else {
        Cell.air(open_air, 0)
      }
    })
  })

  (rings, open_air)
}

pub fn fresh_seed() -> u64 { u64(Random.below(Int.max_value())) }

pub fn Crystal.at(self, hex: Hex) -> Cell { @at_spot(hex.spot()) }

pub fn Crystal.is_ice(self, hex: Hex) -> Bool { @at(hex) is :ice(_) }

fn Crystal.at_spot(self, spot: Spot) -> Cell {
  if spot.ring < @rings.size { @rings[spot.ring][spot.side] } else { :air(@open_air, 0) }
}

// Lets the vapor spread and freeze for one step. Returns whether any cell froze.
pub fn Crystal.step(edit self, weather: Weather) -> Bool {
  claim keeps_ice(old self, self)
  claim result == gains_ice(old self, self)
  claim result or @reach == old @reach

  // New ice has the current weather's tint, and forms only where there was both ice and vapor.
  claim every spot: Spot {
    if @at_spot(spot) is :ice(tint) and (old self).at_spot(spot) is not :ice(_) {
      tint == weather and (old self).could_freeze(spot)
    }
  }

  // Each cell gains frost, and freezes, by the vapor that reaches it, the ice and the weather.
  claim every spot: Spot {
    if spot.ring < @rings.size and (old self).site(spot.hex()) returns site {
      frost_of(@at_spot(spot)) == (old self).frost_due(spot, site, weather)
    }
  }

  claim every spot: Spot {
    if spot.ring < @rings.size { (old self).accounts_for_vapor(spot, @at_spot(spot)) }
  }

  rings = List.filled_by(@reach + margin, ring => {
    List.filled_by(ring / 2 + 1, side => @next_cell(Spot { ring, side }, weather))
  })

  has_frozen = @lacks_ice_of(rings)
  @rings = rings
  if @rings[@reach + 1].any(cell => cell is :ice(_)) { @reach += 1 }
  @blow(weather)
  has_frozen
}

// What a cell will be after one more step.
fn Crystal.next_cell(self, spot: Spot, weather: Weather) -> Cell {
  claim if @at_spot(spot) is :ice(_) { result == @at_spot(spot) }
  claim if result is :ice(tint) and @at_spot(spot) is not :ice(_) {
    tint == weather and @could_freeze(spot)
  }

  claim frost_of(result) == @frost_due(spot, @site(spot.hex()), weather)
  claim @accounts_for_vapor(spot, result)

  cell = @at_spot(spot)
  :air(vapor, frost) = cell else return cell
  hex = spot.hex()
  around = hex.neighbors().map(neighbor => @at(neighbor))

  // Vapor evens out among a cell and its neighbors, and can't pass through ice.
  arriving: Vapor =
    (vapor + around.sum(other => if other is :air(theirs, _) { theirs } else { vapor })) / 7
  icy_count = around.count(other => other is :ice(_))
  prove arriving == @vapor_reaching(spot)
  prove (icy_count > 0) == @touches_ice(spot)
  if icy_count == 0 { return :air(arriving, 0) }

  gathered = frost + frost_gain(@site(hex), arriving, weather)
  if gathered >= frost_to_freeze { return :ice(weather) }
  :air(arriving * (100 - uptake_percent * icy_count) / 100, max(gathered, 0))
}

// The shape of the ice beside a cell that touches some.
fn Crystal.site(self, hex: Hex) -> Site {
  icy = hex.neighbors().map(neighbor => @is_ice(neighbor))
  var pieces = 0
  for at in 0..6 {
    if icy[at] and not icy[(at + 1) % 6] { pieces += 1 }
  }

  icy_count = icy.count(is_icy => is_icy)
  match @roots(hex) {
    [_] if hex.spot().side == 0 => :spine
    _ if pieces > 1 => :gap
    _ if icy_count >= 3 => :notch
    [] => :lee
    [_] if icy_count == 2 => :flank
    [root] if @is_ice(root.behind(hex)) => :tip
    [_] => :fork
    else => :face
  }
}

// The icy neighbors that are nearer to the center. There are two at most.
pub fn Crystal.roots(self, hex: Hex) -> List<Hex> {
  hex.neighbors().filter(neighbor => neighbor.ring() < hex.ring() and @is_ice(neighbor))
}

// Whether these rings have ice somewhere that the crystal doesn't.
fn Crystal.lacks_ice_of(self, rings: [List<Cell>]) -> Bool {
  for ring, cells in rings {
    for side, cell in cells {
      if cell is :ice(_) and @at_spot(Spot { ring, side }) is not :ice(_) { return true }
    }
  }

  false
}

// Moves the open air's vapor toward what the humidity and the gust call for.
fn Crystal.blow(edit self, weather: Weather) {
  if @steps % steps_per_gust == 0 { @gust = @rng.between(75, 125) }
  @steps += 1

  goal = weather.humidity.percent * one_percent * @gust / 100
  @open_air = goal.clamp(@open_air - glide, @open_air + glide)
}
