// Decides what weather is alike enough to merge, whether it's from other hours or other camps.
import ./weather { Limits, Weather, worst_of }

// How far apart merged figures may be, in km/h of wind. A tenth of a centimeter of snow counts as
// 1 km/h, and a degree as `degree_weight`.
pub type Tolerance = Size

const degree_weight = 3

// No two figures are further apart than this.
pub const widest_tolerance = 999

// The range of some merged weather. Each figure in `mildest` and `worst` may be from another hour.
pub data Spread { mildest: Weather, worst: Weather }

pub fn Spread.of(weather: Weather) -> Spread { Spread { mildest: weather, worst: weather } }

pub fn Spread.join(self, other: Spread) -> Spread {
  Spread {
    mildest: Weather {
      wind: min(@mildest.wind, other.mildest.wind),
      temperature: max(@mildest.temperature, other.mildest.temperature),
      snow: min(@mildest.snow, other.mildest.snow),
    },
    worst: worst_of(@worst, other.worst),
  }
}

// No tolerance, however wide, lets a spread straddle a limit.
pub fn Spread.can_merge(self, limits: Limits, tolerance: Tolerance) -> Bool {
  limits.hazards(@mildest) == limits.hazards(@worst)
    and 0 <= @worst.wind - @mildest.wind <= tolerance
    and 0 <= (@mildest.temperature - @worst.temperature) * degree_weight <= tolerance
    and 0 <= @worst.snow.units - @mildest.snow.units <= tolerance
}

// The narrowest tolerance that the spread is within.
pub fn Spread.width(self) -> Tolerance {
  degrees = @mildest.temperature - @worst.temperature
  max(
    @worst.wind - @mildest.wind,
    max(degrees * degree_weight, @worst.snow.units - @mildest.snow.units),
  )
}

pub spec fn Spread.holds(self, weather: Weather) -> Bool {
  never_understates(@worst, weather) and never_understates(weather, @mildest)
}

// What a climber who reads `shown` may rely on, for an hour whose forecast is `actual`.
pub spec fn stands_for(shown: Weather, actual: Weather, limits: Limits, tolerance: Int) -> Bool {
  never_understates(shown, actual)
    and is_on_same_sides(shown, actual, limits)
    and overstates_at_most(shown, actual, tolerance)
}

pub spec fn never_understates(shown: Weather, actual: Weather) -> Bool {
  shown.wind >= actual.wind
    and shown.temperature <= actual.temperature
    and shown.snow >= actual.snow
}

pub spec fn is_on_same_sides(shown: Weather, actual: Weather, limits: Limits) -> Bool {
  (shown.wind > limits.max_wind) == (actual.wind > limits.max_wind)
    and (shown.temperature < limits.min_temperature)
      == (actual.temperature < limits.min_temperature)
    and (shown.snow > limits.max_snow) == (actual.snow > limits.max_snow)
}

pub spec fn overstates_at_most(shown: Weather, actual: Weather, tolerance: Int) -> Bool {
  shown.wind - actual.wind <= tolerance
    and (actual.temperature - shown.temperature) * 3 <= tolerance
    and shown.snow.units - actual.snow.units <= tolerance
}
