// The colors of the sky and the ice.
import extra/tui
import ./weather { Humidity, Temperature, Weather }

pub data Rgb { red: u8, green: u8, blue: u8 }

pub type Percent = Int where 0 <= it <= 100

fn rgb(red: u8, green: u8, blue: u8) -> Rgb { Rgb { red, green, blue } }

pub const night = rgb(6, 9, 20)
pub const mist = rgb(84, 104, 140)
pub const white = rgb(250, 252, 255)

pub fn Rgb.color(self) -> tui.Color { :rgb(@red, @green, @blue) }

// The color that's this far along the way to another.
pub fn Rgb.toward(self, other: Rgb, percent: Percent) -> Rgb {
  rgb(
    mix(@red, other.red, percent),
    mix(@green, other.green, percent),
    mix(@blue, other.blue, percent),
  )
}

fn mix(from: u8, to: u8, percent: Percent) -> u8 {
  u8((Int(from) * (100 - percent) + Int(to) * percent) / 100)
}

table hue(temperature: Temperature) -> Rgb {
  :bitter => rgb(205, 110, 255)
  :frigid => rgb(115, 125, 255)
  :cold   => rgb(50, 175, 255)
  :crisp  => rgb(20, 240, 235)
  :chilly => rgb(100, 245, 140)
  :cool   => rgb(255, 210, 70)
  :mild   => rgb(255, 115, 150)
}

table richness(humidity: Humidity) -> Percent {
  :arid      => 28
  :dry       => 46
  :fair      => 64
  :damp      => 82
  :saturated => 100
}

// The temperature picks the hue, and damp air deepens it. Every other setting is also a little
// darker, so that even one nudge leaves a band that can be seen.
pub fn tint(weather: Weather) -> Rgb {
  bright = white.toward(hue(weather.temperature), richness(weather.humidity))
  is_dark = (Int(weather.humidity) + Int(weather.temperature)) % 2 == 0
  if is_dark { bright.toward(night, 24) } else { bright }
}

pub proof fn each_weather_has_its_own_tint(a: Weather, b: Weather) {
  claim if a != b { tint(a) != tint(b) }
}
