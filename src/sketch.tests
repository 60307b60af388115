import ./helpers/crystals { grown, grown_through, ice_of }
import ./helpers/screens { looks_sixfold, read_drawing }

test "a speck is one star" { expect text(Crystal.new(Weather {}, 1)) == "*\n" }

test "thin arms are six lines" {
  expect text(grown(2, Weather { humidity: :arid, temperature: :bitter })).lines()
    == [`  \   /`, `   \ /`, `----*----`, `   / \`, `  /   \`]
}

test "the drawing has all the ice and nothing else, and is sixfold" (
  spells: [Weather; 4],
  seed: u64,
) {
  crystal = grown_through(spells, seed)
  cells = read_drawing(text(crystal), 2 * crystal.reach, crystal.reach)
  expect cells.keys() == ice_of(crystal)
  expect looks_sixfold(cells)
}
