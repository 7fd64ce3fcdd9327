// What the adviser has chosen for a run: the team's limits, and the room in its messages.
import ./days { is_summit }
import ./weather { Limits, Snowfall, Temperature, Wind }

pub data Settings { limits: TeamLimits, max_chars: Int, wanted_messages: Int }

// The limits for all of a day's camps. The summit has `summit_wind` in place of `max_wind`.
pub data TeamLimits {
  max_wind: Wind,
  summit_wind: Wind,
  min_temperature: Temperature,
  max_snow: Snowfall,
} where summit_wind <= max_wind

pub fn TeamLimits.below_summit(self) -> Limits {
  Limits { max_wind: @max_wind, min_temperature: @min_temperature, max_snow: @max_snow }
}

// `camp` counts from the summit down.
pub fn TeamLimits.at(self, camp: Size) -> Limits {
  Limits { ..@below_summit(), max_wind: if is_summit(camp) { @summit_wind } else { @max_wind } }
}
