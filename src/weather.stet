// The weather, and what it does to growing ice.

// - `filling` is how readily hollows fill in, as a percentage. The temperature has a say too.
// - `lengthening` is how fast side branches grow, as a percentage. The six arms grow at 85.
// - `budding` is how fast new branches start, wherever the vapor is above `bud_percent`.
pub table Humidity | percent: Int | filling: Int | lengthening: Int | budding: Int
    | bud_percent: Int {
  arid      | 60  | 100 | 50 | 0 | 34
  dry       | 70  | 80  | 64 | 5 | 35
  fair      | 80  | 60  | 76 | 6 | 37
  damp      | 90  | 42  | 83 | 7 | 40
  saturated | 100 | 28  | 87 | 8 | 42
}

// Mild air fills hollows in, which makes plates, and cold air leaves them open.
pub table Temperature | celsius: Int | filling: Int {
  bitter              | -20          | 14
  frigid              | -17          | 24
  cold                | -14          | 34
  crisp               | -11          | 50
  chilly              | -8           | 72
  cool                | -5           | 100
  mild                | -2           | 130
}

pub data Weather { humidity: Humidity = :damp, temperature: Temperature = :cold }
