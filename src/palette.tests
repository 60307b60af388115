import colors { ColorSupport }
import ./weather { all_weathers }

fn distance(a: Rgb, b: Rgb) -> Int {
  (Int(a.red) - b.red).abs() + (Int(a.green) - b.green).abs() + (Int(a.blue) - b.blue).abs()
}

// What a terminal with these colors is sent for this weather's tint.
fn as_sent(weather: Weather, support: ColorSupport) -> Text {
  run = tui.Run { text: "*", style: tui.Style { color: tint(weather).color() } }
  tui.format_runs([run], support)
}

test "one nudge changes the tint on a terminal with 256 or 16 colors too" {
  support: ColorSupport = each(:ansi256, :ansi16)
  weather = each(all_weathers)
  nudged = weather.nudged(each(:damper, :warmer))
  expect nudged == weather or as_sent(nudged, support) != as_sent(weather, support)
}

test "one nudge changes the tint by enough to see" {
  a = each(all_weathers)
  if Humidity.all.get(Int(a.humidity) + 1) is some(humidity) {
    expect distance(tint(a), tint(Weather { ..a, humidity })) >= 60
  }

  if Temperature.all.get(Int(a.temperature) + 1) is some(temperature) {
    expect distance(tint(a), tint(Weather { ..a, temperature })) >= 60
  }
}
