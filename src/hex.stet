// The hexagonal lattice, and its symmetry about the center.

// A cell, in axial coordinates: `q` counts east, and `r` counts southeast.
pub data Hex { q: Int, r: Int }

// A place in one twelfth of the lattice: `ring` steps from the center, and `side` steps around that
// ring from the nearest arm. All the cells that turn or mirror onto each other share one Spot.
pub data Spot { ring: Int, side: Int } where 0 <= side <= ring / 2 and ring >= 0

pub const center = Hex { q: 0, r: 0 }

// The third coordinate. The three add up to 0, and a turn or a mirror only swaps and negates them.
fn Hex.s(self) -> Int { -@q - @r }

// The number of steps from the center.
pub fn Hex.ring(self) -> Int { max(@q.abs(), max(@r.abs(), @s().abs())) }

pub fn Hex.spot(self) -> Spot {
  Spot { ring: @ring(), side: min(@q.abs(), min(@r.abs(), @s().abs())) }
}

// The spot's cell that lies on the east arm or just south of it.
pub fn Spot.hex(self) -> Hex {
  claim result.spot() == self

  Hex { q: @ring - @side, r: @side }
}

// The six cells that touch this one, clockwise from the east.
pub fn Hex.neighbors(self) -> [Hex; 6] {
  [
    Hex { q: @q + 1, r: @r },
    Hex { q: @q, r: @r + 1 },
    Hex { q: @q - 1, r: @r + 1 },
    Hex { q: @q - 1, r: @r },
    Hex { q: @q, r: @r - 1 },
    Hex { q: @q + 1, r: @r - 1 },
  ]
}

// The next cell on the straight line from a neighbor through this one.
pub fn Hex.behind(self, neighbor: Hex) -> Hex {
  Hex { q: 2 * @q - neighbor.q, r: 2 * @r - neighbor.r }
}

// This cell, turned a sixth of a circle clockwise about the center.
pub fn Hex.turned(self) -> Hex { Hex { q: -@r, r: @q + @r } }

// This cell, mirrored from north to south.
pub fn Hex.mirrored(self) -> Hex { Hex { q: @q + @r, r: -@r } }

pub proof fn symmetric_cells_share_a_spot(hex: Hex) {
  claim hex.turned().spot() == hex.spot()
  claim hex.mirrored().spot() == hex.spot()
}

// Stretching the lattice by the ratio `to / from` turns each cell into a patch. This returns the
// patch's outer corner, or the cell that's `inset` steps from there along its diagonal.
//
// Only the two smaller coordinates are stretched, so the rounding treats every arm alike, and a
// straight branch stays straight.
pub fn Hex.stretched(self, from: Size, to: Size, inset: Size) -> Hex {
  require from > 0

  // What was beyond the ring `from` ends up beyond the ring `to`.
  claim if inset == 0 and to >= from and @ring() > from { result.ring() > to }

  q = stretch(@q, from, to, inset)
  r = stretch(@r, from, to, inset)
  s = stretch(@s(), from, to, inset)

  // A cell's ring is the sum of its two smaller coordinates, whichever pair those are.
  prove if inset == 0 and to >= from {
    (if @q.abs() + @r.abs() > from { q.abs() + r.abs() > to })
      and (if @q.abs() + @s().abs() > from { q.abs() + s.abs() > to })
      and (if @r.abs() + @s().abs() > from { r.abs() + s.abs() > to })
  } by {
    // The same reason holds for each pair.
    sum_is_beyond(@q.abs(), @r.abs(), q.abs(), r.abs(), from, to)
    sum_is_beyond(@q.abs(), @s().abs(), q.abs(), s.abs(), from, to)
    sum_is_beyond(@r.abs(), @s().abs(), r.abs(), s.abs(), from, to)
  }

  if @q.abs() == @ring() { return Hex { q: -r - s, r } }
  if @r.abs() == @ring() { return Hex { q, r: -q - s } }
  Hex { q, r }
}

fn stretch(coordinate: Int, from: Size, to: Size, inset: Size) -> Int {
  require from > 0
  claim if to >= from { result.sign() == coordinate.sign() }
  claim if inset == 0 { result.abs() * from >= coordinate.abs() * to }

  if coordinate == 0 { return 0 }
  nearest = ((coordinate.abs() - 1) * to).ceil_div(from) + 1
  farthest = (coordinate.abs() * to).ceil_div(from)
  distance = max(farthest - inset, nearest)
  if coordinate < 0 { -distance } else { distance }
}

// If two distances are each stretched by `to / from` or more, then so is their sum.
proof fn sum_is_beyond(a: Int, b: Int, new_a: Int, new_b: Int, from: Int, to: Int) {
  require 0 < from <= to, new_a * from >= a * to, new_b * from >= b * to
  claim if a + b > from { new_a + new_b > to }
}

pub proof fn stretching_keeps_symmetry(hex: Hex, from: Size, to: Size, inset: Size) {
  require from > 0
  claim hex.turned().stretched(from, to, inset) == hex.stretched(from, to, inset).turned()
  claim hex.mirrored().stretched(from, to, inset) == hex.stretched(from, to, inset).mirrored()
}
