// Tests that try each weather rely on this.
expect Set.of(all_weathers).size == 35

test "a random other weather can be any of the other 34, and never the same" {
  weather = each(all_weathers)
  picked = Set.of(List.filled_by(1000, _ => weather.random_other()))
  expect picked.size == 34 and not picked.has(weather)
}
