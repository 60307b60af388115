import ./weather { Humidity, Temperature, all_weathers }

// The frost that's gained where this percentage of the open air's vapor arrives.
fn gain_at(site: Site, percent: Int, humidity: Humidity, temperature: Temperature) -> Int {
  frost_gain(site, percent * humidity.percent * 100, Weather { humidity, temperature })
}

test "in the cold, a branch buds in damp air and not in arid air" {
  expect gain_at(:flank, 50, :damp, :bitter) > 0
  expect gain_at(:flank, 50, :arid, :bitter) < 0
}

test "a notch fills in mild air and stays open in the cold" {
  expect gain_at(:notch, 20, :dry, :mild) > 0
  expect gain_at(:notch, 20, :dry, :bitter) < 0
}

test "a sheltered hollow doesn't fill in any weather" {
  weather = each(all_weathers)
  expect gain_at(:notch, 2, weather.humidity, weather.temperature) < 0
}
