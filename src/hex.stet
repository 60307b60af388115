// The hexagonal lattice, and its symmetry about the center.

// A cell, in axial coordinates: `q` counts east, and `r` counts southeast.
pub data Hex { q: Int, r: Int }

// A place in one twelfth of the lattice: `ring` steps from the center, and `side` steps around that
// ring from the nearest arm. All the cells that turn or mirror onto each other share one Spot.
pub data Spot { ring: Int, side: Int } where 0 <= side <= ring / 2 and ring >= 0

pub const center = Hex { q: 0, r: 0 }

// The third coordinate. The three add up to 0, and a turn or a mirror only swaps and negates them.
fn Hex.s(self) -> Int { -@q - @r }

// The number of steps from the center.
pub fn Hex.ring(self) -> Int { max(@q.abs(), max(@r.abs(), @s().abs())) }

pub fn Hex.spot(self) -> Spot {
  Spot { ring: @ring(), side: min(@q.abs(), min(@r.abs(), @s().abs())) }
}

// The spot's cell that lies on the east arm or just south of it.
pub fn Spot.hex(self) -> Hex {
  claim result.spot() == self

  Hex { q: @ring - @side, r: @side }
}

// The six cells that touch this one, clockwise from the east.
pub fn Hex.neighbors(self) -> [Hex; 6] {
  [
    Hex { q: @q + 1, r: @r },
    Hex { q: @q, r: @r + 1 },
    Hex { q: @q - 1, r: @r + 1 },
    Hex { q: @q - 1, r: @r },
    Hex { q: @q, r: @r - 1 },
    Hex { q: @q + 1, r: @r - 1 },
  ]
}

// This cell, turned a sixth of a circle clockwise about the center.
pub fn Hex.turned(self) -> Hex { Hex { q: -@r, r: @q + @r } }

// This cell, mirrored from north to south.
pub fn Hex.mirrored(self) -> Hex { Hex { q: @q + @r, r: -@r } }

pub proof fn symmetric_cells_share_a_spot(hex: Hex) {
  claim hex.turned().spot() == hex.spot()
  claim hex.mirrored().spot() == hex.spot()
}

// This cell, moved outward by the ratio `to / from`. Only the two smaller coordinates are scaled,
// so the rounding treats every arm alike, and a straight branch stays straight.
pub fn Hex.stretched(self, from: Size, to: Size) -> Hex {
  require from > 0

  (q, r, s) = (stretch(@q, from, to), stretch(@r, from, to), stretch(@s(), from, to))
  if @q.abs() == @ring() { return Hex { q: -r - s, r } }
  if @r.abs() == @ring() { return Hex { q, r: -q - s } }
  Hex { q, r }
}

// Rounds away from 0.
fn stretch(coordinate: Int, from: Size, to: Size) -> Int {
  require from > 0

  distance = (coordinate.abs() * to).ceil_div(from)
  if coordinate < 0 { -distance } else { distance }
}

pub proof fn stretching_keeps_symmetry(hex: Hex, from: Size, to: Size) {
  require from > 0
  claim hex.turned().stretched(from, to) == hex.stretched(from, to).turned()
  claim hex.mirrored().stretched(from, to) == hex.stretched(from, to).mirrored()
}
