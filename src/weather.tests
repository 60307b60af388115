test "a random other weather can be any of the other 34, and never the same" {
  weather = all_weathers[each(0..35)]
  picked = Set.of(List.filled_by(1000, _ => weather.random_other()))
  expect picked.size == 34 and not picked.has(weather)
}
