// What a terminal sends for the keys that aren't plain characters.
import ../weather { Humidity, Temperature, Weather }

pub const up = "\x1b[A"
pub const down = "\x1b[B"
pub const right = "\x1b[C"
pub const left = "\x1b[D"
pub const enter = "\r"
pub const ctrl_c = "\x03"
pub const ctrl_l = "\x0c"

// The arrow keys that set this weather, by way of the driest and coldest.
pub fn keys_for(weather: Weather) -> Text {
  to_the_corner = down.repeat(Humidity.all.size) + left.repeat(Temperature.all.size)
  to_the_corner + up.repeat(Int(weather.humidity)) + right.repeat(Int(weather.temperature))
}
