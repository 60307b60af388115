// The growth rule: how much frost a cell gathers, from the vapor that reaches it, the shape of the
// ice beside it and the weather. The numbers were chosen by eye.
import ./weather { Weather }

// An amount of vapor or frost, in millionths of what a cell of saturated air holds.
pub const one_percent = 10_000

// Gusts carry more than saturated air does.
pub type Vapor = Int where 0 <= it <= 150 * one_percent

// A cell freezes once it has gathered this much.
pub const frost_to_freeze = 6000 * one_percent

// Frost evaporates this fast. So a sheltered hollow never fills, and old branches keep their shape.
const evaporation = 7 * one_percent

// A branch starts on the vapor above this level, but can use only so much of it. If buds outran the
// arms, they'd clump together.
const bud_level = 35 * one_percent
const most_surplus = 13 * one_percent

// The shape of the ice beside a cell. `filling` and `budding` are the percentages of those two
// kinds of growth that such a place gets.
pub table Site | filling: Int | budding: Int {
  spine        | 0            | 0    // straight ahead of one of the six arms
  tip          | 55           | 0    // straight ahead of a side branch
  fork         | 40           | 50   // at an angle from the end of an arm or a branch
  flank        | 70           | 100  // along the side of an arm or a branch
  face         | 80           | 0    // on the flat outer edge of a plate
  notch        | 200          | 0    // in a corner of three or more icy cells
  lee          | 80           | 0    // behind ice that's no nearer to the center
  gap          | 60           | 0    // between two separate pieces of ice
}

// The frost that a cell gains in one step. It's negative if more evaporates than settles.
pub fn frost_gain(site: Site, vapor: Vapor, weather: Weather) -> Int {
  // Nothing grows without vapor.
  claim if vapor == 0 { result <= 0 }

  // The six arms grow on any vapor at all, in any weather.
  claim if site is :spine and vapor >= 2 { result > 0 }

  humidity = weather.humidity

  // Measuring vapor against the open air keeps the pace about the same in any weather.
  exposure = vapor * 100 / humidity.percent
  if site is :spine { return exposure * 85 / 100 }

  filling = weather.temperature.filling * humidity.filling * site.filling / 10_000
  stickiness = if site is :tip { max(filling, humidity.lengthening) } else { filling }
  surplus = (vapor - bud_level).clamp(0, most_surplus)
  exposure * stickiness / 100 + surplus * humidity.budding * site.budding / 100 - evaporation
}

pub proof fn more_vapor_never_slows_growth(site: Site, less: Vapor, more: Vapor, weather: Weather) {
  require less <= more
  claim frost_gain(site, less, weather) <= frost_gain(site, more, weather)
}

// In any weather but the driest, rich vapor starts a side branch wherever there's a place for one.
pub proof fn rich_vapor_starts_a_branch(site: Site, vapor: Vapor, weather: Weather) {
  require site is :fork | :flank, vapor >= 40 * one_percent, weather.humidity is not :arid
  claim frost_gain(site, vapor, weather) > 0
}
