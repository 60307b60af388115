import ./helpers/crystals { grow_to, grown, grown_restlessly, ice_of }
import ./weather { Humidity, Temperature }

// The number of loose ends: icy cells that touch just one other.
fn branch_count(crystal: Crystal) -> Int {
  ice_of(crystal).count(hex => hex.neighbors().count(other => crystal.is_ice(other)) == 1)
}

fn vapor_at(crystal: Crystal, q: Int) -> Int {
  :air(vapor, _) = crystal.at(Hex { q, r: q }) else panic("that cell is ice")
  vapor
}

// A crystal with six arms of this length, and with ice at these rings and sides too.
fn with_ice(reach: Size, others: [(Int, Int)]) -> Crystal {
  rings = List.filled_by(reach + margin, ring => {
    List.filled_by(ring / 2 + 1, side => {
      is_ice = (side == 0 and ring <= reach) or others.has((ring, side))
      if is_ice { Cell.ice(Weather {}) } else { Cell.air(0, 0) }
    })
  })

  Crystal { rings, reach, open_air: 0, rng: random.new(1) }
}

// The site at this ring and side, beside arms that are eight cells long.
fn site_at(ring: Int, side: Int, others: [(Int, Int)]) -> Site {
  with_ice(8, others).site(Spot { ring, side }.hex())
}

// The proofs take a cell's site as given, so each kind is checked here.
test site_at {
  9, 0, []               => :spine
  9, 1, []               => :fork
  6, 1, []               => :flank
  7, 2, [(6, 1)]         => :tip
  7, 3, [(6, 1), (6, 2)] => :fork
  8, 3, [(6, 1), (7, 2)] => :tip
  8, 2, [(6, 1), (7, 2)] => :fork
  7, 2, [(6, 1), (6, 2)] => :face
  7, 1, [(6, 1)]         => :notch
  2, 1, []               => :notch
  6, 2, [(6, 1)]         => :lee
  6, 2, [(6, 1), (6, 3)] => :gap
}

test "a crystal begins as one speck" {
  expect ice_of(Crystal.new(Weather {}, 1)) == [Hex { q: 0, r: 0 }]
}

test "damp air makes more branches than dry air, at every temperature" {
  temperature = each(Temperature.all)
  seed: u64 = each(1, 2, 3)
  reach = each(11, 20)
  dry = branch_count(grown(reach, Weather { humidity: :arid, temperature }, seed))
  damp = branch_count(grown(reach, Weather { humidity: :saturated, temperature }, seed))
  expect damp >= dry + 12 and damp >= 2 * dry
}

// The cells of ice that form thin lines off the arms. Unlike `branch_count`, this sees branches
// whose ends have met.
fn side_branch_length(crystal: Crystal) -> Int {
  ice_of(crystal).count(hex => {
    is_thin = hex.neighbors().count(other => crystal.is_ice(other)) <= 3
    hex.spot().side > 0 and crystal.roots(hex).size == 1 and is_thin
  })
}

test "from four rings on, the dampest air has side branches and the driest has none" {
  temperature = each(Temperature.all)
  seed: u64 = each(1, 2, 3)
  dry = Weather { humidity: :arid, temperature }
  damp = Weather { humidity: :saturated, temperature }
  var bare = Crystal.new(dry, seed), branched = Crystal.new(damp, seed)
  for reach in 4..=11 {
    _ = grow_to(edit bare, reach, dry)
    _ = grow_to(edit branched, reach, damp)
    expect side_branch_length(bare) == 0 and side_branch_length(branched) >= 12
  }
}

// A lull can starve one flake's buds, so this is the average of three.
fn usual_branch_count(weather: Weather) -> Int {
  [1, 2, 3].sum(seed => branch_count(grown(20, weather, u64(seed)))) / 3
}

// One more branch on each side of all six arms.
const visibly_more = 12

// The six arms, with three branches on each side.
const feathery = 6 + 3 * visibly_more

// Mild air fills in between the branches, so there it takes damper air to show them.
table driest_for_ferns(temperature: Temperature) -> Humidity {
  :bitter or :frigid or :cold or :crisp => :fair
  :chilly or :cool                      => :damp
  :mild                                 => :saturated
}

test "damper air makes more branches, at every setting of the weather" {
  set_time_limit(120s)
  temperature = each(Temperature.all)
  counts = Humidity.all.map(humidity => usual_branch_count(Weather { humidity, temperature }))
  (arid, dry) = (counts[Int(Humidity.arid)], counts[Int(Humidity.dry)])
  expect arid <= 6
  if temperature is :bitter | :frigid { expect dry >= arid + visibly_more }

  for at, humidity in Humidity.all {
    count = counts[at]
    expect counts[..at].all(drier => drier < count + visibly_more)
    if at >= Int(driest_for_ferns(temperature)) {
      expect count >= feathery and count >= dry + visibly_more
    }

    // The status line's hint is true as well.
    match Weather { humidity, temperature }.habit() {
      "feathery branches" => expect count >= feathery
      "thin arms that may branch" => expect 6 < count < feathery
      "thin arms" => expect count == 6
      else => {}
    }
  }
}

// The seeds are fixed because the words are only a hint: at 80%, lulls leave a rare flake bare.
test "where the status line promises branches, eight flakes in a row have them at 80x24" {
  weather = each(all_weathers)
  if not weather.habit().contains("branches") { return }
  for seed in 1..=8 { expect side_branch_length(grown(11, weather, u64(seed))) > 0 }
}

test "a nudge changes the branching of a flake that's already growing" {
  (arid, damp) = (Weather { humidity: :arid }, Weather { humidity: each(:fair, :damp, :saturated) })
  var dampened = grown(8, arid), dried = grown(8, damp)
  _ = grow_to(edit dampened, 20, damp)
  _ = grow_to(edit dried, 20, arid)
  expect branch_count(dampened) >= branch_count(grown(20, arid)) + 2 * visibly_more
  expect branch_count(dried) <= branch_count(grown(20, damp)) - 2 * visibly_more
}

test "mild, dry air makes a broad plate" {
  // A whole hexagon of this size has 397 cells.
  expect ice_of(grown(11, Weather { humidity: :arid, temperature: :mild })).size > 300
}

test "bitter, dry air makes six thin arms" {
  expect ice_of(grown(11, Weather { humidity: :arid, temperature: :bitter })).size == 1 + 6 * 11
}

test "a ring takes about a hundred steps in any weather" {
  weather = each(all_weathers)
  var crystal = Crystal.new(weather, 1)
  expect 70 * 15 <= grow_to(edit crystal, 15, weather) <= 130 * 15
}

test "the vapor thins toward the ice" {
  crystal = grown(11, Weather {})
  expect vapor_at(crystal, 4) < vapor_at(crystal, 6) < vapor_at(crystal, 8)
}

test "the open air follows a nudge, give or take a gust" {
  (before, after) = (each(Humidity.all), each(Humidity.all))
  var crystal = Crystal.new(Weather { humidity: before }, 1)
  for step in 0..300 {
    _ = crystal.step(Weather { humidity: after })
    share = crystal.open_air / (after.percent * 100)
    expect step < 40 or 75 <= share <= 125
  }
}

test "two flakes differ, even in the same weather" {
  expect ice_of(grown(15, Weather {}, 1)) != ice_of(grown(15, Weather {}, 2))
}

test "it keeps growing through any changes, and its reach is its outermost ice" (
  spells: [Weather; 6],
  seed: u64,
) {
  var crystal = Crystal.new(spells[0], seed)
  for at, weather in spells {
    _ = grow_to(edit crystal, 2 * at + 2, weather)
    expect ice_of(crystal).map(hex => hex.ring()).max() == crystal.reach
  }
}

test "a crystal that's made from another's ice has the same tints, in still air" (
  spells: [Weather; 24],
  weather: Weather,
  seed: u64,
) {
  original = grown_restlessly(spells, seed)
  var ice = Map<Spot, Weather>()
  for hex in ice_of(original) {
    if original.at(hex) is :ice(tint) { ice[hex.spot()] = tint }
  }

  made = Crystal.from_ice(ice, weather, seed) else panic("a grown flake is in one piece")
  expect made.reach == original.reach
  still_air = Cell.air(weather.humidity.percent * 10_000, 0)
  for q in -30..=30 {
    for r in -30..=30 {
      hex = Hex { q, r }
      expect made.at(hex) == if original.is_ice(hex) { original.at(hex) } else { still_air }
    }
  }
}

// Whether these cells are all joined to the center, going over the whole lattice.
fn is_joined_to_center(cells: [Hex]) -> Bool {
  var joined = cells.filter(hex => hex == center)
  while cells.first_where(
    hex => not joined.has(hex) and hex.neighbors().any(near => joined.has(near))
  ) is some(next) {
    joined.push(next)
  }

  joined.size > 0 and joined.size == cells.size
}

test "every sixfold shape of up to four rings is a crystal just if it's joined to the center" {
  lattice = List.filled_by(81, at => Hex { q: at % 9 - 4, r: at / 9 - 4 })
  spots = Set.of(lattice.filter(hex => hex.ring() <= 4).map(hex => hex.spot())).keys()
  for choice in 0..1 << spots.size {
    var ice = Map<Spot, Weather>()
    for at, spot in spots {
      if ((choice >> at) & 1) == 1 { ice[spot] = Weather {} }
    }

    cells = lattice.filter(hex => ice.has(hex.spot()))
    made = Crystal.from_ice(ice, Weather {}, 1)
    expect made.map(crystal => ice_of(crystal))
      == if is_joined_to_center(cells) { cells } else { none }
  }
}
