// The weather, and what it does to growing ice.

// - `filling` is how readily hollows fill in, as a percentage. The temperature has a say too.
// - `lengthening` is how fast side branches grow, as a percentage. The six arms grow at 85.
// - `budding` is how fast new branches start where the vapor is rich.
pub table Humidity | percent: Int | filling: Int | lengthening: Int | budding: Int {
  arid             | 60           | 100          | 50               | 0
  dry              | 70           | 80           | 64               | 5
  fair             | 80           | 55           | 82               | 7
  damp             | 90           | 36           | 90               | 8
  saturated        | 100          | 22           | 96               | 8
}

// Mild air fills hollows in, which makes plates, and cold air leaves them open.
pub table Temperature | celsius: Int | filling: Int {
  bitter              | -20          | 14
  frigid              | -17          | 24
  cold                | -14          | 34
  crisp               | -11          | 50
  chilly              | -8           | 72
  cool                | -5           | 100
  mild                | -2           | 130
}

pub data Weather { humidity: Humidity = :damp, temperature: Temperature = :cold }
