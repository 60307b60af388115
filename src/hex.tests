test "a turn takes each of the center's neighbors to the next" {
  at = each(0..6)
  expect center.neighbors()[at].turned() == center.neighbors()[(at + 1) % 6]
}

test "a mirror swaps southeast with northeast, and leaves east alone" {
  expect Hex { q: 0, r: 3 }.mirrored() == Hex { q: 3, r: -3 }
  expect Hex { q: 3, r: 0 }.mirrored() == Hex { q: 3, r: 0 }
}

test "only turns and mirror images share a spot" (q: i8, r: i8) {
  hex = Hex { q, r }
  var image = hex.spot().hex(), is_found = false
  for _ in 0..6 {
    if image == hex or image.mirrored() == hex { is_found = true }
    image = image.turned()
  }

  expect is_found
}

test "neighbors touch each other" (q: i8, r: i8) {
  hex = Hex { q, r }
  expect hex.neighbors().all(other => other.neighbors().has(hex))
}
