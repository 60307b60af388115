// A crystal and the vapor around it. Only a twelfth of the lattice is stored, and every cell is
// looked up by its Spot, so there's no way to write down a lopsided flake.
import random
import ./growth {
  Site, Vapor, frost_gain, frost_to_freeze, more_vapor_never_slows_growth, one_percent,
}
import ./hex { Hex, Spot, center }
import ./weather { Weather, all_weathers }

// The vapor is followed for this many rings, counting from the outermost ice. Open air lies beyond.
const margin = 7

// The share of a cell's vapor that each icy neighbor draws out of it in a step.
const uptake_percent = 2

// Gusts make the open air thicker and thinner by turns, so that no two flakes are alike.
const steps_per_gust = 140
type GustPercent = Int where 75 <= it <= 125

// The most that the open air's vapor changes in a step.
const glide = 2 * one_percent

pub type Frost = Int where 0 <= it < frost_to_freeze

// Ice remembers the weather that it froze in.
pub type Cell = air(vapor: Vapor, frost: Frost) | ice(Weather)

pub type Crystal {
  rings: List<List<Cell>>,       // by a Spot's ring, and then by its side
  pub readonly reach: Size = 0,  // the outermost ring that has ice
  pub readonly open_air: Vapor,
  gust: GustPercent = 100,
  steps: Size = 0,
  rng: random.Rng,
}
  claim @rings.size <= @reach + margin
  claim every ring in 0..@rings.size { @rings[ring].size == ring / 2 + 1 }

  // `reach` is the outermost ring of ice: there's none beyond it, and some in every ring up to it.
  claim @reach < @rings.size
  claim every ring in 0..@rings.size { has_ice(@rings[ring]) == (ring <= @reach) }

spec fn has_ice(ring: [Cell]) -> Bool { ring.any(cell => cell is :ice(_)) }

pub fn fresh_seed() -> u64 { u64(Random.below(Int.max_value())) }

// A speck of ice in still air.
pub fn Crystal.new(weather: Weather, seed: u64) -> Crystal {
  (rings, open_air) = in_still_air(0, weather, spot => if spot.ring == 0 { weather } else { none })
  Crystal { rings, open_air, rng: random.new(seed) }
}

// The rings of a crystal of this reach, and the open air, before any vapor has moved. `tint_at`
// says where there's ice.
fn in_still_air(
  reach: Size,
  weather: Weather,
  tint_at: fn(Spot) -> Weather?,
) -> (List<List<Cell>>, Vapor) {
  open_air = weather.humidity.percent * one_percent
  rings = List.filled_by(reach + margin, ring => {
    List.filled_by(ring / 2 + 1, side => {
      if tint_at(Spot { ring, side }) is some(tint) {
        Cell.ice(tint)
      } else {
        Cell.air(open_air, 0)
      }
    })
  })

  (rings, open_air)
}

// A crystal in still air, with ice of these tints at these spots. It's none unless that ice is in
// one piece, which includes the center.
pub fn Crystal.from_ice(ice: Map<Spot, Weather>, weather: Weather, seed: u64) -> Crystal? {
  claim if result is some(crystal) {
    every spot: Spot {
      match crystal.at_spot(spot) {
        :ice(tint) => ice.get(spot) == tint
        :air(vapor, frost) => not ice.has(spot) and vapor == crystal.open_air and frost == 0
      }
    }
  }

  claim if result is some(crystal) { crystal.open_air == weather.humidity.percent * one_percent }

  if not is_one_piece(ice) { return none }
  reach = (try ice.keys().max_by(spot => spot.ring)).ring
  prove every spot: Spot {
    if ice.has(spot) { spot.ring <= reach }
  }

  (rings, open_air) = in_still_air(reach, weather, spot => ice.get(spot))

  // One piece can't skip a ring, but it's far easier to check that than to prove it.
  if not rings[..=reach].all(cells => cells.any(cell => cell is :ice(_))) {
    panic("a ring has no ice")
  }

  Crystal { rings, reach, open_air, rng: random.new(seed) }
}

// Whether all the ice is joined to the center. If one of a spot's cells is, then they all are.
fn is_one_piece(ice: Map<Spot, Weather>) -> Bool {
  var joined = Set<Spot>(), to_visit: List<Spot> = [center.spot()]
  while to_visit.pop() is some(spot) {
    if ice.has(spot) and joined.add(spot) {
      for neighbor in spot.hex().neighbors() { to_visit.push(neighbor.spot()) }
    }
  }

  joined.size == ice.size
}

pub fn Crystal.at(self, hex: Hex) -> Cell { @at_spot(hex.spot()) }

pub fn Crystal.is_ice(self, hex: Hex) -> Bool { @at(hex) is :ice(_) }

fn Crystal.at_spot(self, spot: Spot) -> Cell {
  if spot.ring < @rings.size { @rings[spot.ring][spot.side] } else { :air(@open_air, 0) }
}

// The weathers that have ice, in order of the innermost ring that each has some in. On a tie the
// drier comes first, and then the colder.
pub fn Crystal.weathers(self) -> List<Weather> {
  claim every hex: Hex {
    if @at(hex) is :ice(tint) { result.has(tint) }
  }

  var weathers = List<Weather>()
  for ring, cells in @rings {
    invariant every spot: Spot {
      if spot.ring < ring and @at_spot(spot) is :ice(tint) { weathers.has(tint) }
    }

    spec before = weathers
    for at, weather in all_weathers {
      invariant every tint: Weather {
        if before.has(tint) or (all_weathers[..at].has(tint) and cells.has(:ice(tint))) {
          weathers.has(tint)
        }
      }

      if cells.has(:ice(weather)) { weathers.push_unique(weather) }
    }

    prove every tint: Weather { all_weathers.has(tint) }
  }

  weathers
}

pub proof fn is_sixfold(crystal: Crystal, hex: Hex) {
  claim crystal.at(hex.turned()) == crystal.at(hex)
  claim crystal.at(hex.mirrored()) == crystal.at(hex)
}

// The same rule for `reach`, in terms of the cells that other modules can see.
pub proof fn reach_is_the_outermost_ice(crystal: Crystal) {
  claim every hex: Hex {
    if crystal.is_ice(hex) returns true { hex.ring() <= crystal.reach }
  }

  claim any hex: Hex { hex.ring() == crystal.reach and crystal.is_ice(hex) }

  if crystal.rings[crystal.reach].find_where(cell => cell is :ice(_)) is some(side) {
    outermost = Spot { ring: crystal.reach, side }.hex()
    prove outermost.ring() == crystal.reach and crystal.is_ice(outermost)
  }
}

// Whether all the earlier crystal's ice is still there, with the same tints.
pub spec fn keeps_ice(earlier: Crystal, later: Crystal) -> Bool {
  every spot: Spot {
    if earlier.at_spot(spot) is :ice(_) { later.at_spot(spot) == earlier.at_spot(spot) }
  }
}

// Whether all the ice that only the later crystal has is in this weather's tint.
pub spec fn new_ice_records(earlier: Crystal, later: Crystal, weather: Weather) -> Bool {
  every spot: Spot {
    if later.at_spot(spot) is :ice(tint) and earlier.at_spot(spot) is not :ice(_) {
      tint == weather
    }
  }
}

// Whether the later crystal has ice where the earlier one had none.
pub spec fn gains_ice(earlier: Crystal, later: Crystal) -> Bool {
  any spot: Spot {
    later.at_spot(spot) is :ice(_) and earlier.at_spot(spot) is not :ice(_)
  }
}

// Whether a cell touches ice, and has vapor in it or beside it.
spec fn Crystal.could_freeze(self, spot: Spot) -> Bool {
  neighbors = spot.hex().neighbors()
  neighbors.any(neighbor => @is_ice(neighbor))
    and (has_vapor(@at_spot(spot)) or neighbors.any(neighbor => has_vapor(@at(neighbor))))
}

spec fn has_vapor(cell: Cell) -> Bool { cell is :air(vapor, _) and vapor > 0 }

// The vapor that reaches a cell of air in a step. It's the average over the cell and its six
// neighbors, where an icy one gives back what the cell sent it.
spec fn Crystal.vapor_reaching(self, spot: Spot) -> Int {
  claim 0 <= result <= 150 * one_percent

  :air(own, _) = @at_spot(spot) else return 0
  (own + spot.hex().neighbors().sum(neighbor => @vapor_from(neighbor, own))) / 7
}

spec fn Crystal.vapor_from(self, neighbor: Hex, own: Int) -> Int {
  if @at(neighbor) is :air(theirs, _) { theirs } else { own }
}

spec fn Crystal.touches_ice(self, spot: Spot) -> Bool {
  spot.hex().neighbors().any(neighbor => @is_ice(neighbor))
}

// A cell's frost, where ice counts as having all that it takes.
spec fn frost_of(cell: Cell) -> Int {
  if cell is :air(_, frost) { frost } else { frost_to_freeze }
}

// The frost that a cell is due after a step. It freezes exactly when that comes to
// `frost_to_freeze`.
spec fn Crystal.frost_due(self, spot: Spot, site: Site, weather: Weather) -> Int {
  :air(_, frost) = @at_spot(spot) else return frost_to_freeze
  if not @touches_ice(spot) { return 0 }
  gain = frost_gain(site, @vapor_reaching(spot), weather)
  max(0, min(frost + gain, frost_to_freeze))
}

// Whether `after` keeps all the vapor that reached this spot, unless ice soaked some of it up.
spec fn Crystal.accounts_for_vapor(self, spot: Spot, after: Cell) -> Bool {
  :air(left, _) = after else return true
  reaching = @vapor_reaching(spot)
  if @touches_ice(spot) and reaching > 0 { left < reaching } else { left == reaching }
}

// Lets the vapor spread and freeze for one step. Returns whether any cell froze.
pub fn Crystal.step(edit self, weather: Weather) -> Bool {
  claim keeps_ice(old self, self)
  claim result == gains_ice(old self, self)
  claim result or @reach == old @reach

  // New ice has the current weather's tint, and forms only where there was both ice and vapor.
  claim every spot: Spot {
    if @at_spot(spot) is :ice(tint) and (old self).at_spot(spot) is not :ice(_) {
      tint == weather and (old self).could_freeze(spot)
    }
  }

  // Each cell gains frost, and freezes, by the vapor that reaches it, the ice and the weather.
  claim every spot: Spot {
    if spot.ring < @rings.size and (old self).site(spot.hex()) returns site {
      frost_of(@at_spot(spot)) == (old self).frost_due(spot, site, weather)
    }
  }

  claim every spot: Spot {
    if spot.ring < @rings.size { (old self).accounts_for_vapor(spot, @at_spot(spot)) }
  }

  rings = List.filled_by(@reach + margin, ring => {
    List.filled_by(ring / 2 + 1, side => @next_cell(Spot { ring, side }, weather))
  })

  has_frozen = @lacks_ice_of(rings)
  @rings = rings
  if @rings[@reach + 1].any(cell => cell is :ice(_)) { @reach += 1 }
  @blow(weather)
  has_frozen
}

// Whether these rings have ice somewhere that the crystal doesn't.
fn Crystal.lacks_ice_of(self, rings: [List<Cell>]) -> Bool {
  for ring, cells in rings {
    for side, cell in cells {
      if cell is :ice(_) and @at_spot(Spot { ring, side }) is not :ice(_) { return true }
    }
  }

  false
}

// Whether the second cell is the same as the first, but for having as much vapor and frost or more.
spec fn is_no_drier(less: Cell, more: Cell) -> Bool {
  :air(vapor, frost) = less else return more is :ice(_)
  more is :air(more_vapor, more_frost) and more_vapor >= vapor and more_frost >= frost
}

// Take a cell in two crystals, with the same ice around it. The one with more vapor there has as
// much frost after a step, so if the other freezes, it does too. Nothing farther off has any say.
pub proof fn more_vapor_never_slows_a_step(
  less: Crystal,
  more: Crystal,
  spot: Spot,
  weather: Weather,
) {
  spec hex = spot.hex()

  require spot.ring < less.rings.size
  require is_no_drier(less.at_spot(spot), more.at_spot(spot))
  require every near in hex.neighbors() { is_no_drier(less.at(near), more.at(near)) }
  require every near in hex.neighbors() {
    less.is_ice(near.behind(hex)) == more.is_ice(near.behind(hex))
  }

  claim less.frost_due(spot, less.site(hex), weather)
    <= more.frost_due(spot, more.site(hex), weather)

  prove less.touches_ice(spot) == more.touches_ice(spot)
  prove less.vapor_reaching(spot) <= more.vapor_reaching(spot)
  prove less.roots(hex) == more.roots(hex)
  prove less.site(hex) == more.site(hex)
  more_vapor_never_slows_growth(
    less.site(hex),
    less.vapor_reaching(spot),
    more.vapor_reaching(spot),
    weather,
  )
}

// Moves the open air's vapor toward what the humidity and the gust call for.
fn Crystal.blow(edit self, weather: Weather) {
  if @steps % steps_per_gust == 0 { @gust = @rng.between(75, 125) }
  @steps += 1

  goal = weather.humidity.percent * one_percent * @gust / 100
  @open_air = goal.clamp(@open_air - glide, @open_air + glide)
}

// What a cell will be after one more step.
fn Crystal.next_cell(self, spot: Spot, weather: Weather) -> Cell {
  claim if @at_spot(spot) is :ice(_) { result == @at_spot(spot) }
  claim if result is :ice(tint) and @at_spot(spot) is not :ice(_) {
    tint == weather and @could_freeze(spot)
  }

  claim frost_of(result) == @frost_due(spot, @site(spot.hex()), weather)
  claim @accounts_for_vapor(spot, result)

  cell = @at_spot(spot)
  :air(vapor, frost) = cell else return cell
  hex = spot.hex()
  around = hex.neighbors().map(neighbor => @at(neighbor))

  // Vapor evens out among a cell and its neighbors, and can't pass through ice.
  arriving: Vapor =
    (vapor + around.sum(other => if other is :air(theirs, _) { theirs } else { vapor })) / 7
  icy_count = around.count(other => other is :ice(_))
  prove arriving == @vapor_reaching(spot)
  prove (icy_count > 0) == @touches_ice(spot)
  if icy_count == 0 { return :air(arriving, 0) }

  gathered = frost + frost_gain(@site(hex), arriving, weather)
  if gathered >= frost_to_freeze { return :ice(weather) }
  :air(arriving * (100 - uptake_percent * icy_count) / 100, max(gathered, 0))
}

// The shape of the ice beside a cell that touches some.
fn Crystal.site(self, hex: Hex) -> Site {
  icy = hex.neighbors().map(neighbor => @is_ice(neighbor))
  var pieces = 0
  for at in 0..6 {
    if icy[at] and not icy[(at + 1) % 6] { pieces += 1 }
  }

  icy_count = icy.count(is_icy => is_icy)
  match @roots(hex) {
    [_] if hex.spot().side == 0 => :spine
    _ if pieces > 1 => :gap
    _ if icy_count >= 3 => :notch
    [] => :lee
    [_] if icy_count == 2 => :flank
    [root] if @is_ice(root.behind(hex)) => :tip
    [_] => :fork
    else => :face
  }
}

// The icy neighbors that are nearer to the center. There are two at most.
pub fn Crystal.roots(self, hex: Hex) -> List<Hex> {
  hex.neighbors().filter(neighbor => neighbor.ring() < hex.ring() and @is_ice(neighbor))
}
