// An hour's weather, and the team's limits on it.
//
// Figures are kept as a message shows them, and the limits are in the same steps. So rounding a
// figure toward worse weather never moves it across a limit.

pub type Centimeters = Decimal(1)

// These ranges hold any weather on Earth. They keep out kelvins, and marks such as -9999 that stand
// for a missing figure.
pub type Wind = Int where 0 <= it <= 999               // in km/h
pub type Temperature = Int where -99 <= it <= 60       // in degrees Celsius
pub type Snowfall = Centimeters where 0 <= it <= 99.9  // in an hour

pub data Weather { wind: Wind, temperature: Temperature, snow: Snowfall }

// Takes the worse of each figure.
pub fn worst_of(one: Weather, other: Weather) -> Weather {
  Weather {
    wind: max(one.wind, other.wind),
    temperature: min(one.temperature, other.temperature),
    snow: max(one.snow, other.snow),
  }
}

// The worst weather that the team accepts at one camp. A figure that equals its limit is inside it.
pub data Limits { max_wind: Wind, min_temperature: Temperature, max_snow: Snowfall }

// Which limits some weather is beyond.
pub data Hazards { wind: Bool, cold: Bool, snow: Bool }

pub fn Limits.hazards(self, weather: Weather) -> Hazards {
  Hazards {
    wind: weather.wind > @max_wind,
    cold: weather.temperature < @min_temperature,
    snow: weather.snow > @max_snow,
  }
}

// Each of these says that a figure is the first step at or past a number, toward worse weather.
pub spec fn is_wind_for(wind: Wind, number: F64) -> Bool { F64(wind - 1) < number <= F64(wind) }

pub spec fn is_temperature_for(temperature: Temperature, number: F64) -> Bool {
  F64(temperature) <= number < F64(temperature + 1)
}

pub spec fn is_snowfall_for(snow: Snowfall, number: F64) -> Bool {
  F64(snow.units - 1) / 10.0 < number <= F64(snow.units) / 10.0
}

// An hour that's only just beyond a limit isn't rounded to inside it, nor the other way.
pub proof fn rounding_crosses_no_limit(
  limits: Limits,
  rounded: Weather,
  wind: F64,
  temperature: F64,
  snow: F64,
) {
  require is_wind_for(rounded.wind, wind)
  require is_temperature_for(rounded.temperature, temperature)
  require is_snowfall_for(rounded.snow, snow)
  claim limits.hazards(rounded).wind == (wind > F64(limits.max_wind))
  claim limits.hazards(rounded).cold == (temperature < F64(limits.min_temperature))
  claim limits.hazards(rounded).snow == (snow > F64(limits.max_snow.units) / 10.0)
}

pub fn read_wind(text: Str) -> Wind? {
  claim (result is not none) == (text.to_float() is some(number) and 0.0 <= number <= 999.0)
  claim if result is some(wind) {
    text.to_float() is some(number) and is_wind_for(wind, number)
  }

  number = try text.to_float()
  if not (0.0 <= number <= 999.0) { return none }
  first_step(0, 999, wind => number <= F64(wind))
}

pub fn read_temperature(text: Str) -> Temperature? {
  claim (result is not none) == (text.to_float() is some(number) and -99.0 <= number <= 60.0)
  claim if result is some(temperature) {
    text.to_float() is some(number) and is_temperature_for(temperature, number)
  }

  number = try text.to_float()
  if not (-99.0 <= number <= 60.0) { return none }
  first_step(-98, 61, warmer => number < F64(warmer)) - 1
}

pub fn read_snowfall(text: Str) -> Snowfall? {
  claim (result is not none) == (text.to_float() is some(number) and 0.0 <= number <= 99.9)
  claim if result is some(snow) {
    text.to_float() is some(number) and is_snowfall_for(snow, number)
  }

  number = try text.to_float()
  if not (0.0 <= number <= 99.9) { return none }
  Centimeters.units(first_step(0, 999, tenths => number <= F64(tenths) / 10.0))
}

type Step = Int where -999 <= it <= 999

// Finds the step where `has_passed` becomes true, by halving the range. Rounding with this takes
// only comparisons, which the prover follows exactly, as it doesn't `ceil` or `from_float`.
fn first_step(lowest: Step, highest: Step, has_passed: fn(Int) -> Bool) -> Int {
  proved require lowest <= highest and not has_passed(lowest - 1) and has_passed(highest)
  claim lowest <= result <= highest and not has_passed(result - 1) and has_passed(result)

  var before = lowest - 1, passed = highest
  while passed - before > 1 {
    invariant lowest - 1 <= before < passed <= highest

    // The step stays between these two.
    invariant not has_passed(before) and has_passed(passed)

    middle = (before + passed) / 2
    if has_passed(middle) { passed = middle } else { before = middle }
  }

  passed
}
