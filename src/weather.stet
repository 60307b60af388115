// The weather, and what it does to growing ice.

// - `filling` is how readily hollows fill in, as a percentage. The temperature has a say too.
// - `lengthening` is how fast side branches grow, as a percentage. The six arms grow at 85.
// - `budding` is how fast new branches start where the vapor is rich.
pub table Humidity | percent: Int | filling: Int | lengthening: Int | budding: Int {
  arid             | 60           | 100          | 50               | 0
  dry              | 70           | 80           | 64               | 5
  fair             | 80           | 55           | 82               | 7
  damp             | 90           | 36           | 90               | 8
  saturated        | 100          | 22           | 96               | 8
}

// Mild air fills hollows in, which makes plates, and cold air leaves them open.
pub table Temperature | celsius: Int | filling: Int {
  bitter              | -20          | 14
  frigid              | -17          | 24
  cold                | -14          | 34
  crisp               | -11          | 50
  chilly              | -8           | 72
  cool                | -5           | 100
  mild                | -2           | 130
}

pub data Weather { humidity: Humidity = :damp, temperature: Temperature = :cold }

// Every kind of weather. The drier come first, and among those the colder.
pub const all_weathers: List<Weather> = Humidity.all.flat_map(
  humidity => Temperature.all.map(temperature => Weather { humidity, temperature })
)

pub type Nudge = damper | drier | warmer | colder

// The weather one setting further on. At the end of a scale, it stays as it is.
pub fn Weather.nudged(self, nudge: Nudge) -> Weather {
  match nudge {
    :damper => Weather { ..self, humidity: Humidity.all.get(Int(@humidity) + 1) else @humidity }
    :drier => Weather { ..self, humidity: Humidity.all.get(Int(@humidity) - 1) else @humidity }
    :warmer => Weather {
      ..self,
      temperature: Temperature.all.get(Int(@temperature) + 1) else @temperature,
    }
    :colder => Weather {
      ..self,
      temperature: Temperature.all.get(Int(@temperature) - 1) else @temperature,
    }
  }
}

// Any weather but this one, picked at random.
pub fn Weather.random_other(self) -> Weather {
  claim result != self

  others = all_weathers.filter(other => other != self)
  others[Random.below(others.size)]
}

// Roughly what this weather grows, as a hint for the watcher.
pub fn Weather.habit(self) -> Str {
  filling = @humidity.filling * @temperature.filling / 100
  if filling >= 65 { return "broad plates" }
  if filling >= 35 { return "wide petals" }
  match @humidity {
    :arid => "thin arms"
    :dry => "thin arms that may branch"
    :fair | :damp | :saturated => "feathery branches"
  }
}
