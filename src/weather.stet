// An hour's weather, and the team's limits on it.
//
// Figures are kept as a message shows them, and the limits are in the same steps. So rounding a
// figure toward worse weather never moves it across a limit.

pub type Centimeters = Decimal(1)

// These ranges hold any weather on Earth. They keep out kelvins, and marks such as -9999 that stand
// for a missing figure.
pub type Wind = Int where 0 <= it <= 999               // in km/h
pub type Temperature = Int where -99 <= it <= 99       // in degrees Celsius
pub type Snowfall = Centimeters where 0 <= it <= 99.9  // in an hour

pub data Weather { wind: Wind, temperature: Temperature, snow: Snowfall }

// The worst weather that the team accepts. A figure that equals its limit is inside it.
pub data Limits { max_wind: Wind, min_temperature: Temperature, max_snow: Snowfall }

// Which limits some weather is beyond.
pub data Hazards { wind: Bool, cold: Bool, snow: Bool }

pub fn Limits.hazards(self, weather: Weather) -> Hazards {
  Hazards {
    wind: weather.wind > @max_wind,
    cold: weather.temperature < @min_temperature,
    snow: weather.snow > @max_snow,
  }
}

pub fn read_wind(text: Str) -> Wind? {
  number = try text.to_float()
  if number < 0.0 { return none }
  Wind.of(try number.ceil().to_int())
}

pub fn read_temperature(text: Str) -> Temperature? {
  number = try text.to_float()
  Temperature.of(try number.floor().to_int())
}

pub fn read_snowfall(text: Str) -> Snowfall? {
  number = try text.to_float()
  if number < 0.0 { return none }
  Snowfall.of(try Centimeters.from_float(number, :ceiling))
}
