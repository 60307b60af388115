fn distance(a: Rgb, b: Rgb) -> Int {
  (Int(a.red) - b.red).abs() + (Int(a.green) - b.green).abs() + (Int(a.blue) - b.blue).abs()
}

test "one nudge changes the tint by enough to see" {
  a = Weather { humidity: each(Humidity.all), temperature: each(Temperature.all) }
  if Humidity.all.get(Int(a.humidity) + 1) is some(humidity) {
    expect distance(tint(a), tint(Weather { ..a, humidity })) >= 60
  }

  if Temperature.all.get(Int(a.temperature) + 1) is some(temperature) {
    expect distance(tint(a), tint(Weather { ..a, temperature })) >= 60
  }
}
