// The terms that the claims about a crystal use, and the proofs that stand by themselves. Some
// terms work out again what the code does. Keep them apart from it, or one slip would change both.
part of crystal

spec fn has_ice(ring: [Cell]) -> Bool { ring.any(cell => cell is :ice(_)) }

// Whether all the earlier crystal's ice is still there, with the same tints.
pub spec fn keeps_ice(earlier: Crystal, later: Crystal) -> Bool {
  every spot: Spot {
    if earlier.at_spot(spot) is :ice(_) { later.at_spot(spot) == earlier.at_spot(spot) }
  }
}

// Whether all the ice that only the later crystal has is in this weather's tint.
pub spec fn new_ice_records(earlier: Crystal, later: Crystal, weather: Weather) -> Bool {
  every spot: Spot {
    if later.at_spot(spot) is :ice(tint) and earlier.at_spot(spot) is not :ice(_) {
      tint == weather
    }
  }
}

// Whether the later crystal has ice where the earlier one had none.
pub spec fn gains_ice(earlier: Crystal, later: Crystal) -> Bool {
  any spot: Spot {
    later.at_spot(spot) is :ice(_) and earlier.at_spot(spot) is not :ice(_)
  }
}

// Whether a cell touches ice, and has vapor in it or beside it.
spec fn Crystal.could_freeze(self, spot: Spot) -> Bool {
  neighbors = spot.hex().neighbors()
  neighbors.any(neighbor => @is_ice(neighbor))
    and (has_vapor(@at_spot(spot)) or neighbors.any(neighbor => has_vapor(@at(neighbor))))
}

spec fn has_vapor(cell: Cell) -> Bool { cell is :air(vapor, _) and vapor > 0 }

// The vapor that reaches a cell of air in a step. It's the average over the cell and its six
// neighbors, where an icy one gives back what the cell sent it.
spec fn Crystal.vapor_reaching(self, spot: Spot) -> Int {
  claim 0 <= result <= 150 * one_percent

  :air(own, _) = @at_spot(spot) else return 0
  (own + spot.hex().neighbors().sum(neighbor => @vapor_from(neighbor, own))) / 7
}

spec fn Crystal.vapor_from(self, neighbor: Hex, own: Int) -> Int {
  if @at(neighbor) is :air(theirs, _) { theirs } else { own }
}

spec fn Crystal.touches_ice(self, spot: Spot) -> Bool {
  spot.hex().neighbors().any(neighbor => @is_ice(neighbor))
}

// A cell's frost, where ice counts as having all that it takes.
spec fn frost_of(cell: Cell) -> Int {
  if cell is :air(_, frost) { frost } else { frost_to_freeze }
}

// The frost that a cell is due after a step. It freezes exactly when that comes to
// `frost_to_freeze`.
spec fn Crystal.frost_due(self, spot: Spot, site: Site, weather: Weather) -> Int {
  :air(_, frost) = @at_spot(spot) else return frost_to_freeze
  if not @touches_ice(spot) { return 0 }
  gain = frost_gain(site, @vapor_reaching(spot), weather)
  max(0, min(frost + gain, frost_to_freeze))
}

// Whether `after` keeps all the vapor that reached this spot, unless ice soaked some of it up.
spec fn Crystal.accounts_for_vapor(self, spot: Spot, after: Cell) -> Bool {
  :air(left, _) = after else return true
  reaching = @vapor_reaching(spot)
  if @touches_ice(spot) and reaching > 0 { left < reaching } else { left == reaching }
}

pub proof fn is_sixfold(crystal: Crystal, hex: Hex) {
  claim crystal.at(hex.turned()) == crystal.at(hex)
  claim crystal.at(hex.mirrored()) == crystal.at(hex)
}

// The same rule for `reach`, in terms of the cells that other modules can see.
pub proof fn reach_is_the_outermost_ice(crystal: Crystal) {
  claim every hex: Hex {
    if crystal.is_ice(hex) returns true { hex.ring() <= crystal.reach }
  }

  claim any hex: Hex { hex.ring() == crystal.reach and crystal.is_ice(hex) }

  if crystal.rings[crystal.reach].find_where(cell => cell is :ice(_)) is some(side) {
    outermost = Spot { ring: crystal.reach, side }.hex()
    prove outermost.ring() == crystal.reach and crystal.is_ice(outermost)
  }
}

// Whether the second cell is the same as the first, but for having as much vapor and frost or more.
spec fn is_no_drier(less: Cell, more: Cell) -> Bool {
  :air(vapor, frost) = less else return more is :ice(_)
  more is :air(more_vapor, more_frost) and more_vapor >= vapor and more_frost >= frost
}

// Take a cell in two crystals, with the same ice around it. The one with more vapor there has as
// much frost after a step, so if the other freezes, it does too. Nothing farther off has any say.
pub proof fn more_vapor_never_slows_a_step(
  less: Crystal,
  more: Crystal,
  spot: Spot,
  weather: Weather,
) {
  spec hex = spot.hex()

  require spot.ring < less.rings.size
  require is_no_drier(less.at_spot(spot), more.at_spot(spot))
  require every near in hex.neighbors() { is_no_drier(less.at(near), more.at(near)) }
  require every near in hex.neighbors() {
    less.is_ice(near.behind(hex)) == more.is_ice(near.behind(hex))
  }

  claim less.frost_due(spot, less.site(hex), weather)
    <= more.frost_due(spot, more.site(hex), weather)

  prove less.touches_ice(spot) == more.touches_ice(spot)
  prove less.vapor_reaching(spot) <= more.vapor_reaching(spot)
  prove less.roots(hex) == more.roots(hex)
  prove less.site(hex) == more.site(hex)
  more_vapor_never_slows_growth(
    less.site(hex),
    less.vapor_reaching(spot),
    more.vapor_reaching(spot),
    weather,
  )
}
