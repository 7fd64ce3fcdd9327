// Decides whether a push may go, from the forecast hours that it meets.
import ./settings { TeamLimits }
import ./spreads { never_understates }
import ./weather { Hazards, Weather, Wind, worst_of }

// One forecast hour of a push, at the camp where the team is.
pub data HourMet { weather: Weather, is_at_summit: Bool }

// `no` has the limits that are crossed, and `go` has the worst of each figure.
pub type Verdict = no(Hazards) | unknown | go(Weather)

// In `hours`, one that has no forecast is none.
pub spec fn Verdict.is_right_for(self, hours: [HourMet?], limits: TeamLimits) -> Bool {
  is_windy = any hour in hours {
    hour is some(met)
      and met.weather.wind > (if met.is_at_summit { limits.summit_wind } else { limits.max_wind })
  }

  is_cold = any hour in hours {
    hour is some(met) and met.weather.temperature < limits.min_temperature
  }

  is_snowy = any hour in hours { hour is some(met) and met.weather.snow > limits.max_snow }
  is_beyond = is_windy or is_cold or is_snowy
  has_gap = any hour in hours { hour is none }
  match self {
    :no(marks) => is_beyond and marks == Hazards { wind: is_windy, cold: is_cold, snow: is_snowy }
    :unknown => not is_beyond and has_gap
    :go(worst) => not is_beyond and not has_gap and is_worst_of(worst, hours)
  }
}

spec fn is_worst_of(worst: Weather, hours: [HourMet?]) -> Bool {
  (every hour in hours {
    if hour is some(met) { never_understates(worst, met.weather) }
  })
    and (any hour in hours { hour is some(met) and met.weather.wind == worst.wind })
    and (any hour in hours {
      hour is some(met) and met.weather.temperature == worst.temperature
    })
    and (any hour in hours { hour is some(met) and met.weather.snow == worst.snow })
}

// All that a verdict needs to know of some hours, so that they needn't be kept.
pub data Exposure {
  worst: Weather?,
  wind_at_summit: Wind,  // the strongest, or 0 if none of the hours is at the summit
  has_gap: Bool,
}

pub spec fn Exposure.sums_up(self, hours: [HourMet?]) -> Bool {
  @has_gap == (any hour in hours { hour is none })
    and (every hour in hours {
      if hour is some(met) and met.is_at_summit { met.weather.wind <= @wind_at_summit }
    })
    and (@wind_at_summit == 0 or any hour in hours {
      hour is some(met) and met.is_at_summit and met.weather.wind == @wind_at_summit
    })
    and if @worst is some(worst) {
      is_worst_of(worst, hours)
    } else {
      every hour in hours { hour is none }
    }
}

pub fn Exposure.of(hours: [HourMet?]) -> Exposure {
  claim result.sums_up(hours)

  var exposure = Exposure { worst: none, wind_at_summit: 0, has_gap: false }
  for hour in hours {
    wind_at_summit: Wind = if hour is some(met) and met.is_at_summit { met.weather.wind } else { 0 }
    exposure =
      exposure.join(Exposure { worst: hour?.weather, wind_at_summit, has_gap: hour is none })
  }

  exposure
}

pub fn Exposure.join(self, other: Exposure) -> Exposure {
  worst: Weather? = if @worst is some(one) and other.worst is some(another) {
    worst_of(one, another)
  } else {
    @worst else other.worst
  }

  Exposure {
    worst,
    wind_at_summit: max(@wind_at_summit, other.wind_at_summit),
    has_gap: @has_gap or other.has_gap,
  }
}

// The hours before midnight and those after it can be summed up apart.
pub proof fn join_sums_up(one: Exposure, earlier: [HourMet?], other: Exposure, later: [HourMet?]) {
  require one.sums_up(earlier), other.sums_up(later)
  claim one.join(other).sums_up(earlier + later)
}

pub proof fn verdict_is_right(exposure: Exposure, hours: [HourMet?], limits: TeamLimits) {
  require exposure.sums_up(hours), hours.size > 0
  claim exposure.verdict(limits).is_right_for(hours, limits)
}

pub fn Exposure.verdict(self, limits: TeamLimits) -> Verdict {
  worst = @worst else return :unknown

  // The summit's limits are never looser than the other camps', so those hold in every hour.
  var marks = limits.below_summit().hazards(worst)
  if @wind_at_summit > limits.summit_wind { marks.wind = true }
  if marks.wind or marks.cold or marks.snow { return :no(marks) }
  if @has_gap { :unknown } else { :go(worst) }
}
